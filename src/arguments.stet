// The command line.
import cli
import io
import settings
import time
import zone { Zone }
import ./conditions { Condition, NamePattern }
import ./disk
import ./names
import ./pictures { Answer }
import ./tools { Keys, Tool, Width }
import ./wordings { Template }

// Collects a batch tool's overwrite questions, so that you can decide them together.
pub data Arguments {
  review: cli.File?,  // the folder that keeps the review (default: .seefirst)
  action: Action,
}

pub type Action =
  // run the tool, decline everything and list what it asked
  | collect(tool: Text, arguments: cli.Rest, Collect)
  | refresh  // collect again, and keep your rules and choices
  | list     // show each file, its answer and what settled it
  // decide every file that matches a pattern, such as 'scan_*.tif'
  | rule(answer: Answer, pattern: NamePattern, Selection)
  | unrule(number: Int)                   // take back a rule
  | choose(answer: Answer, files: Files)  // decide single files, whatever the rules say
  | unchoose(files: Files)                // leave these files to the rules again
  | apply(Apply)                          // run the tool again, and type your decisions
  | undo(files: List<cli.File>, Undo)     // put back the originals of these files
  | discard                               // delete the originals that were kept

pub type Files = List<cli.File> where it.size > 0

pub data Apply {
  no_copies: Bool,  // keep no originals, so that nothing can be undone
}

pub data Undo {
  all: Bool,  // put back every original that was kept
}

pub data Selection {
  numbers: NumberRange?,    // only these numbers of a series, such as 10-40
  larger_than: FileSize?,   // only files over this size, such as 20MB
  smaller_than: FileSize?,  // only files under this size
  before: time.Date?,       // only files last modified before this day, such as 2026-12-01
  since: time.Date?,        // only files last modified on or after this day
}

pub data Collect {
  output_folder: cli.File?,  // the folder that the tool writes to, if its questions don't say
  question: List<Template>,  // how its question ends, with {} for the name and * for other text
  yes: Keys = "y",           // what to type to replace one file
  no: Keys = "n",            // what to type to keep one file
  enter: Bool,               // always press Enter, as a tool with a line editor needs
  whole_names: Bool,         // the tool never shortens a name or leaves out its folders
  cut_at: Width?,            // the tool cuts names at N characters, and doesn't show that it has
  start_over: Bool,          // discard the decisions and originals of an earlier review
} where yes.lower_ascii() != no.lower_ascii(), "--yes and --no have to differ"

pub Arguments is cli.Cli { review as "--review FOLDER", action as "COMMAND" }

Selection is cli.Cli {
  numbers as "--numbers RANGE",
  larger_than as "--larger-than SIZE",
  smaller_than as "--smaller-than SIZE",
  before as "--before DATE",
  since as "--since DATE"
}

Collect is cli.Cli {
  output_folder as "--in FOLDER",
  question as "--question TEXT",
  yes as "--yes KEYS",
  no as "--no KEYS"
}

pub fn Arguments.folder(self) -> Path { @review?.path() else ".seefirst" }

pub fn Collect.to_tool(self, program: Text, words: [Text]) -> Tool {
  folder = io.real_path(".")
  output_folder = @output_folder.map(given => required_folder(given.path()))
  as_given = @output_folder.map(given => disk.tidy_folder(names.join(folder, given.text())))
  Tool {
    command: [program] + words,
    folder,
    templates: @question,
    yes_keys: @yes,
    no_keys: @no,
    always_needs_enter: @enter,
    output_folder,
    output_route: if as_given == output_folder { none } else { as_given },
    gives_whole_names: @whole_names,
    cuts_names_at: @cut_at,
  }
}

// Returns the folder's real path. Fails, saying why, if there's no folder at `path`.
fn required_folder(path: Path) -> Text {
  if io.stat(path) is some(found) and found.kind != :folder { fail io.error(path, :not_folder) }
  io.real_path(path)
}

// A date begins at midnight in the zone `local`.
pub fn Selection.conditions(self, pattern: NamePattern, local: Zone) -> List<Condition> {
  var all: List<Condition> = [:named(pattern)]
  if @numbers is some(range) { all.push(:numbered(range.first, range.last)) }
  if @larger_than is some(size) { all.push(:larger_than(size.bytes)) }
  if @smaller_than is some(size) { all.push(:smaller_than(size.bytes)) }
  if @before is some(date) { all.push(:modified_before(local.start_of_day(date))) }
  if @since is some(date) { all.push(:modified_since(local.start_of_day(date))) }
  all
}

pub data NumberRange { first: Int, last: Int }

NumberRange is Shown, FromText {
  misfit = "has to be a number, or a range such as 10-40"

  fn text(self) -> Text { "{@first}-{@last}" }

  fn read(text: Str) -> NumberRange? {
    (from, to) = text.cut('-')
    first = try from.to_int()
    last = try (to else from).to_int()
    if first <= last { NumberRange { first, last } } else { none }
  }
}

pub data FileSize { bytes: Int }

FileSize is Shown, FromText {
  misfit = "has to be a size, such as 500kB or 20MB"

  fn text(self) -> Text { "{@bytes}" }
  fn read(text: Str) -> FileSize? {
    FileSize { bytes: try settings.SizeBase.decimal.parse_size(text) }
  }
}
