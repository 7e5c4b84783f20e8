// How to run the batch tool, read its questions and answer them. Both passes use the same Tool.
import json { Json }
import ./names { Question, Reach, Reading }
import ./pictures { Answer }
import ./shortening { has_no_mark, looks_like_dos_alias }
import ./wordings { Mention, Template, Wording }

// A line break in these would answer a second question, unseen.
pub type Keys = Text
  where it.size > 0 and it.bytes.all(byte => byte >= ' ' and byte != 0x7f),
    "can't be empty or have control characters"

pub type Width = Int where it > 0
pub type CommandLine = List<Text> where it.size > 0

pub data Tool {
  command: CommandLine,
  folder: Text,                    // where it starts
  templates: List<Template> = [],  // with none, the built-in questions are recognized
  yes_keys: Keys = "y",
  no_keys: Keys = "n",
  always_needs_enter: Bool = false,
  output_folder: Text? = none,  // where its files are, if the owner has said
  output_route: Text? = none,   // the path that she gave for it, if that has a link in it
  gives_whole_names: Bool = false,
  cuts_names_at: Width? = none,  // in characters, for a tool that doesn't mark the cut
}

pub Tool is Json { output_route as "output_alias" }

pub fn Tool.wordings(self) -> List<Wording> {
  if @templates.is_empty() { return wordings.built_in() }
  @templates.map(template => Wording { template })
}

pub fn Tool.keys_for(self, answer: Answer) -> Text {
  match answer {
    :yes => @yes_keys
    :no => @no_keys
  }
}

// The folder that the list's names start from.
pub fn Tool.base_folder(self) -> Text { @output_folder else @folder }

// `working_folder` is that of the process that asked, or none if the system won't say.
pub fn Tool.question_about(self, mention: Mention, working_folder: Text?) -> Question {
  // The folder is known just when the tool's own words, or else the owner's, say where it is.
  // A path from the working folder says so only if that can be seen.
  spec is_seen = working_folder is not none
  spec tool_says = mention.name.starts_with("/") or (mention.is_whole_path and is_seen)
  spec owner_says = @output_folder is not none or (@gives_whole_names and is_seen)
  claim result.is_folder_guessed() == not (tool_says or owner_says)

  // A path such as cp's starts where the asking process is. Any other name starts from the folder
  // that she gave, or from that process's if she gave none.
  spec is_tools_path = mention.is_whole_path and tool_says
  claim if is_tools_path or @output_folder is none {
    working_folder is none or result.folder == working_folder
  } else {
    result.folder == @output_folder
      and result.folder_route == @output_route
      and result.reach is :exact | :below
  }

  // The name is the one that was shown, with a mark where it may have been cut.
  spec may_be_cut =
    not is_tools_path and @cuts_names_at is some(width) and mention.name.size >= width
  claim result.name == if may_be_cut { mention.name + "…" } else { mention.name }

  // A name that may be shortened is never taken for a whole path. It's whole only if the tool or
  // the owner vouches for that, or if it starts at / and has no mark in it.
  spec is_vouched_for = is_tools_path or (@gives_whole_names and not may_be_cut)
  claim if result.whole_path() is not none {
    is_vouched_for
      or (not may_be_cut and mention.name.starts_with("/") and has_no_mark(mention.name))
  }

  // Every other reading of the question is kept, and placed in the same way.
  claim result.rivals.size == mention.longer_names.size
  claim every at, name in mention.longer_names {
    rival = @place(Mention { name, is_whole_path: mention.is_whole_path }, working_folder)
    result.rivals[at] == Reading { name: rival.name, reach: rival.reach }
  }

  // A DOS alias is noticed in any reading that isn't a whole path, going by the name as it was
  // shown.
  claim result.may_be_dos_alias
    == ((looks_like_dos_alias(mention.name) and result.reach != :exact)
      or any at, name in mention.longer_names {
        looks_like_dos_alias(name) and result.rivals[at].reach != :exact
      })

  claim if looks_like_dos_alias(mention.name) { result.may_be_dos_alias or is_vouched_for }

  prove shortening.leading_mark((mention.name + "…")[mention.name.size..]) > 0

  rivals = mention.longer_names.map(name => {
    rival = @place(Mention { name, is_whole_path: mention.is_whole_path }, working_folder)
    Reading { name: rival.name, reach: rival.reach }
  })

  may_be_dos_alias = ([mention.name] + mention.longer_names).any(name => {
    reading = @place(Mention { name, is_whole_path: mention.is_whole_path }, working_folder)
    reading.reach != :exact and looks_like_dos_alias(name)
  })

  Question { ..@place(mention, working_folder), rivals, may_be_dos_alias }
}

// Says where one reading of a name leads.
fn Tool.place(self, mention: Mention, working_folder: Text?) -> Question {
  name = mention.name
  start: Text = working_folder else @folder
  can_follow = name.starts_with("/")
    or (working_folder is not none and (mention.is_whole_path or @gives_whole_names))
  if mention.is_whole_path and can_follow { return Question { name, folder: start, reach: :exact } }

  folder: Text = @output_folder else start
  reach: Reach = if @output_folder is not none {
    :below
  } else if can_follow {
    :around
  } else {
    :unknown
  }

  question = Question { name, folder, reach, folder_route: @output_route }

  // Some tools count bytes, and a name has at least as many of those as it has characters.
  if @cuts_names_at is some(width) and name.size >= width {
    return Question { ..question, name: "{name}…" }
  }

  // A path such as cp's never starts from the output folder, so there it has to be searched for.
  is_exact = @gives_whole_names and reach != :unknown and not mention.is_whole_path
  if is_exact { Question { ..question, reach: :exact } } else { question }
}

test "the owner's options say where a name leads" {
  tool = Tool { command: ["export"], folder: "/start" }
  loose = Mention { name: "a.tif", is_whole_path: false }
  plain = Question { name: "a.tif", folder: "/now", reach: :unknown }
  expect tool.question_about(loose, "/now") == plain
  expect Tool { ..tool, gives_whole_names: true }.question_about(loose, "/now").reach == :exact
  expect Tool { ..tool, cuts_names_at: 6 }.question_about(loose, "/now") == plain
  expect Tool { ..tool, cuts_names_at: 5 }.question_about(loose, "/now").name == "a.tif…"
  expect Tool { ..tool, cuts_names_at: 5 }.question_about(loose, "/now").reach == :unknown
  expect tool.question_about(Mention { ..loose, name: "/a.tif" }, "/now").reach == :around

  confined = Tool { ..tool, output_folder: "/out" }
  expect confined.question_about(loose, "/now")
    == Question { ..plain, folder: "/out", reach: :below }
  expect confined.question_about(Mention { ..loose, is_whole_path: true }, "/now")
    == Question { ..plain, reach: :exact }
}

test "with no working folder to go by, only the output folder places a relative path" {
  tool = Tool { command: ["export"], folder: "/start", gives_whole_names: each(false, true) }
  path = Mention { name: "out/a.tif", is_whole_path: true }
  expect tool.question_about(path, none).reach == :unknown
  expect tool.question_about(Mention { ..path, name: "/out/a.tif" }, none).reach == :exact
  expect Tool { ..tool, output_folder: "/out" }.question_about(path, none)
    == Question { name: "out/a.tif", folder: "/out", reach: :below }
}
