// Which files a name in a question could stand for. Wherever there's a doubt, this takes in more
// files and not fewer, since an extra one can only cause a no.
import ./shortening { Pattern }

// How much is known about where a name leads from its question's folder.
pub type Reach =
  | exact    // it's a whole path
  | below    // it may be shortened or lack folders, and the file is somewhere below the folder
  | around   // the same, except that a name which starts with / or ../ leads out of the folder
  | unknown  // the file could be anywhere

pub data Question {
  name: Text,
  folder: Text,  // absolute
  reach: Reach,
  folder_alias: Text? = none,  // another path to the folder, through a link
  rivals: List<Reading> = [],  // other ways to read the same words, each with a longer name
}

pub data Reading { name: Text, reach: Reach }

// Why a question can't be tied to one file.
pub type Doubt =
  | ambiguous(count: Int, examples: List<Text>)
  | repeated
  | not_found
  | too_short
  | not_plain_file
  | unreadable(Text)
  | no_folder
  | two_readings(longer_name: Text)

// A search of the tree at `root`, for the files that a name fits.
pub type Search {
  pub readonly root: Text,
  pattern: Pattern,
  starts: List<Text>,  // what may come before a file's path from the root, in the tool's eyes
}

pub fn join(folder: Str, name: Str) -> Text {
  if name.starts_with("/") { name } else { "{folder.trim_suffix("/")}/{name}" }
}

// Returns the path from `folder`, or the whole path if it isn't below that.
pub fn relative(path: Str, folder: Str) -> Text { path.trim_prefix("{folder.trim_suffix("/")}/") }

// Takes the steps . and .. out of an absolute path, going only by its spelling.
pub fn tidy(path: Str) -> Text {
  var steps = List<Str>()
  for step in path.split('/') {
    match step {
      "" | "." => {}
      ".." => _ = steps.pop()
      else => steps.push(step)
    }
  }

  "/" + steps.join("/")
}

// Whether a name says which folder it starts from.
fn is_anchored(name: Str) -> Bool { ["/", "./", "../"].any(start => name.starts_with(start)) }

// Takes any /, ./ and ../ off the start of a name.
fn unanchored(name: Str) -> Str {
  var rest = name
  while rest.cut('/') is ("" | "." | "..", some(after)) { rest = after }
  rest
}

// Returns none if so little of a path is left that the whole machine would have to be searched.
pub fn Question.search(self) -> Search? {
  shown = @name[..shortening.find_mark(@name)]
  if is_anchored(shown) and @reach != :below and shown.find_last('/') is some(slash) {
    if slash == 0 { return none }
    root = join(@folder, @name[..slash])
    return Search { root, pattern: Pattern(@name[slash..]), starts: ["/"] }
  }

  var starts: List<Text> = [@folder]
  if @folder_alias is some(alias) { starts.push(alias) }
  Search { root: @folder, pattern: Pattern("/{unanchored(@name)}"), starts }
}

// Returns the path that the name spells out in full, if it does.
pub fn Question.whole_path(self) -> Text? {
  is_whole = @reach == :exact
    or (@reach == :around and is_anchored(@name) and shortening.find_mark(@name) == @name.size)
  if is_whole { join(@folder, @name) } else { none }
}

pub fn Question.read_as(self, reading: Reading) -> Question {
  Question { ..self, name: reading.name, reach: reading.reach, rivals: [] }
}

// Whether neither the tool nor the owner has said where the file is.
pub fn Question.is_folder_guessed(self) -> Bool { @reach == :unknown }

// `file` is a path from the root.
pub fn Search.fits(self, file: Str) -> Bool {
  @starts.any(start => @pattern.matches(join(start, file)))
}

// Returns the one file that the name fits, of those below the root.
pub fn Search.only_match(self, files: [Text]) -> Text {
  claim succeeds == (files.count(file => @fits(file)) == 1)
  claim if succeeds { files.has(result) and @fits(result) }

  // A name that could mean two files is never taken for one of them.
  claim if succeeds {
    every file in files {
      if @fits(file) { file == result }
    }
  }

  matches = files.filter(file => @fits(file))
  match matches {
    [] => fail Doubt.not_found
    [only] => only
    else => fail Doubt.ambiguous(matches.size, copy matches.sorted().first_items(3))
  }
}
