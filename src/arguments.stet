// The command line.
import cli
import io
import ./tools { Keys, Tool, Width }
import ./wordings { Template }

// Collects a batch tool's overwrite questions, so that you can decide them together.
pub data Arguments {
  review: cli.File?,  // the folder that keeps the review (default: .seefirst)
  action: Action,
}

pub type Action =
  // run the tool, decline everything and list what it asked
  | collect(tool: Text, arguments: cli.Rest, Collect)
  | list  // show each file, its answer and what settled it

pub data Collect {
  output_folder: cli.File?,  // the folder that the tool writes to, if its questions don't say
  question: List<Template>,  // how its question ends, with {} for the name and * for other text
  yes: Keys = "y",           // what to type to replace one file
  no: Keys = "n",            // what to type to keep one file
  enter: Bool,               // always press Enter, as a tool with a line editor needs
  whole_names: Bool,         // the tool never shortens a name or leaves out its folders
  cut_at: Width?,            // the tool cuts names at N characters, and doesn't show that it has
  start_over: Bool,          // discard the decisions of an earlier review
} where yes.lower_ascii() != no.lower_ascii(), "--yes and --no have to differ"

pub Arguments is cli.Cli { review as "--review FOLDER", action as "COMMAND" }

Collect is cli.Cli {
  output_folder as "--in FOLDER",
  question as "--question TEXT",
  yes as "--yes KEYS",
  no as "--no KEYS"
}

pub fn Collect.to_tool(self, program: Text, words: [Text]) -> Tool {
  Tool {
    command: [program] + words,
    folder: io.real_path("."),
    templates: @question,
    yes_keys: @yes,
    no_keys: @no,
    always_needs_enter: @enter,
    output_folder: @output_folder.map(folder => real_folder(folder.path())),
    gives_whole_names: @whole_names,
    cuts_names_at: @cut_at,
  }
}

fn real_folder(path: Path) -> Text {
  if io.stat(path) is some(found) and found.kind != :folder { fail io.error(path, :not_folder) }
  io.real_path(path)
}
