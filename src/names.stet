// Which files a name in a question could stand for. Wherever there's a doubt, this takes in more
// files and not fewer, since an extra one can only cause a no.
import json { Json }
import unicode
import ./shortening { Pattern, has_no_mark, is_short_for, is_short_for_end }

// How much is known about where a name leads from its question's folder.
pub type Reach =
  | exact    // it's a whole path
  | below    // it may be shortened or lack folders, and the file is somewhere below the folder
  | around   // the same, except that a name which starts with / or ../ leads out of the folder
  | unknown  // the file could be anywhere

pub data Question {
  name: Text,
  folder: Text,  // absolute
  reach: Reach,
  folder_route: Text? = none,      // the owner's path to it, if that has a link in it
  rivals: List<Reading> = [],      // other ways to read the same words, each with a longer name
  is_out_of_turn: Bool = false,    // its answer may go to an earlier question
  may_be_dos_alias: Bool = false,  // the name may stand for a file that it doesn't fit
}

pub Question is Json { folder_route as "folder_alias" }

pub data Reading { name: Text, reach: Reach }

// Why a question can't be tied to one file.
pub type Doubt =
  | ambiguous(count: Int, examples: List<Text>)
  | repeated
  | not_found
  | too_short
  | not_plain_file
  | unreadable(Text)
  | no_folder
  | two_readings(longer_name: Text)
  | relinked(folder: Text)
  | out_of_turn
  | dos_alias

// A search of the tree at `root`, for the files that a name fits.
pub type Search {
  pub readonly root: Text,
  pattern: Pattern,
  starts: List<Text>,  // what may come before a file's path from the root, in the tool's eyes
}

pub spec fn joined(folder: [u8], name: [u8]) -> [u8] {
  if name.starts_with("/") { return name }
  if folder.ends_with("/") { folder + name } else { folder + "/" + name }
}

pub fn join(folder: Str, name: Str) -> Text {
  claim result == joined(folder, name)

  if name.starts_with("/") { name } else { "{folder.trim_suffix("/")}/{name}" }
}

// Returns the path from `folder`, or the whole path if it isn't below that.
pub fn relative(path: Str, folder: Str) -> Text { path.trim_prefix("{folder.trim_suffix("/")}/") }

// Returns the folder that an absolute path is in.
pub fn parent(path: Str) -> Text {
  folder = path.cut_last('/').0
  if folder.is_empty() { "/" } else { folder }
}

// Takes the steps . and .. out of an absolute path, going only by its spelling.
pub fn tidy(path: Str) -> Text {
  var steps = List<Str>()
  for step in path.split('/') {
    match step {
      "" | "." => {}
      ".." => _ = steps.pop()
      else => steps.push(step)
    }
  }

  "/" + steps.join("/")
}

// Whether a name says which folder it starts from.
fn is_anchored(name: Str) -> Bool { ["/", "./", "../"].any(start => name.starts_with(start)) }

// The size of the /, ./ or ../ that a name begins with, or 0.
spec fn leading_anchor(name: [u8]) -> Int {
  if name.starts_with("/") { return 1 }
  if name.starts_with("./") { return 2 }
  if name.starts_with("../") { 3 } else { 0 }
}

spec fn without_anchors(name: [u8]) -> [u8] {
  decreases name.size

  if leading_anchor(name) == 0 { name } else { without_anchors(name[leading_anchor(name)..]) }
}

fn unanchored(name: Str) -> Str {
  claim result == without_anchors(name)

  var rest = name
  while rest.cut('/') is ("" | "." | "..", some(after)) {
    invariant without_anchors(rest) == without_anchors(name)

    rest = after
  }

  rest
}

// Whether the name says for itself where it starts. Otherwise its file is below the folder.
pub spec fn Question.leads_out(self) -> Bool { @reach != :below and leading_anchor(@name) > 0 }

// The folders that the name spells out before its first mark.
spec fn Question.shown_folders(self) -> [u8] {
  shown = @name.bytes[..shortening.first_mark(@name)]
  shown[..shown.find_last('/') else 0]
}

// Whether the name could be short for the path of `file` in `folder`, or for that path without some
// of its first folders.
spec fn Question.could_end(self, folder: [u8], file: [u8]) -> Bool {
  is_short_for_end("/" + without_anchors(@name), joined(folder, file))
}

// Whether a tool could have shown this name for `file`, which is a path from the search's root.
pub spec fn Question.could_mean(self, file: [u8]) -> Bool {
  if @leads_out() {
    return is_short_for(@name, @shown_folders() + joined("/", file))
  }

  @could_end(@folder, file) or (@folder_route is some(route) and @could_end(route, file))
}

pub spec fn Question.root(self) -> [u8] {
  if @leads_out() { joined(@folder, @shown_folders()) } else { @folder.bytes }
}

// Whether `path` is that of one of the files below the root, and the name could mean no other.
pub spec fn Question.singles_out(self, path: [u8], files: [Text]) -> Bool {
  any file in files {
    path == joined(@root(), file) and every other in files {
      if @could_mean(other) { other == file }
    }
  }
}

// Returns none if so little of a path is left that the whole machine would have to be searched.
pub fn Question.search(self) -> Search? {
  claim (result is none) == (@leads_out() and @shown_folders().size == 0)
  claim if result is some(search) { search.root == @root() }

  // The search takes in every file that the name could mean.
  claim if result is some(search) {
    every file: Text {
      if @could_mean(file) { search.takes_in(file) }
    }
  }

  // For a name with no mark in it, it takes in no others.
  claim if result is some(search)
      and not @leads_out()
      and has_no_mark("/" + without_anchors(@name)) {
    every file: Text {
      if search.takes_in(file) { @could_mean(file) }
    }
  }

  shown = @name[..shortening.find_mark(@name)]
  if is_anchored(shown) and @reach != :below and shown.find_last('/') is some(slash) {
    if slash == 0 { return none }
    root = join(@folder, @name[..slash])
    pattern = Pattern(@name[slash..])
    prove every file: Text {
      if @could_mean(file) { pattern.accepts(joined("/", file)) }
    } by {
      shortening.start_is_shown(@name, @shown_folders() + joined("/", file), slash)
      shortening.accepts_what_it_could_mean(pattern, @name[slash..], joined("/", file))
    }

    return Search { root, pattern, starts: ["/"] }
  }

  var starts: List<Text> = [@folder]
  if @folder_route is some(route) { starts.push(route) }
  ending = "/{unanchored(@name)}"
  pattern = Pattern(ending)
  prove every file: Text {
    every start in starts {
      if @could_end(start, file) {
        pattern.accepts(joined(start, file))
      } else {
        not has_no_mark(ending) or not pattern.accepts(joined(start, file))
      }
    }
  } by {
    shortening.accepts_what_it_could_mean(pattern, ending, joined(start, file))
  }

  Search { root: @folder, pattern, starts }
}

// Returns the path that the name spells out in full, if it does.
pub fn Question.whole_path(self) -> Text? {
  // A name with a mark in it is only whole if that's known, and so is one that may lack folders.
  claim (result is not none)
    == (@reach == :exact or (@reach == :around and @leads_out() and has_no_mark(@name)))
  claim if result is some(path) { path == joined(@folder, @name) }

  is_whole = @reach == :exact
    or (@reach == :around and is_anchored(@name) and shortening.find_mark(@name) == @name.size)
  if is_whole { join(@folder, @name) } else { none }
}

pub fn Question.read_as(self, reading: Reading) -> Question {
  Question { ..self, name: reading.name, reach: reading.reach, rivals: [] }
}

// How a Text's stand-in for a byte that isn't UTF-8 begins.
const stray_byte: [u8] = [0xf4, 0x8f]

// The same question, without what no listed path would have: detours, and parts of letters.
pub fn Question.as_listed(self) -> Question {
  claim result == Question { ..self, name: result.name }
  claim result == self
    or @name.bytes.contains(stray_byte)
    or @name.contains("//")
    or @name.contains("/./")
    or @name.contains("/../")

  var name = copy @name
  if name.bytes.contains(stray_byte) { name = shortening.without_cut_letters(name) }
  while name.contains("//") or name.contains("/./") {
    name = name.replace("//", "/").replace("/./", "/")
  }

  // After a link, .. could lead anywhere, so only what follows it is known.
  if @reach == :below and name.cut_last_text("/../").1 is some(rest) { name = copy rest }
  Question { ..self, name }
}

// The same question, for files whose names have been through `unicode.name_key`.
pub fn Question.ignoring_case(self) -> Question {
  Question {
    ..self,
    name: unicode.name_key(@name),
    folder: unicode.name_key(@folder),
    folder_route: @folder_route.map(route => unicode.name_key(route)),
  }
}

// Whether neither the tool nor the owner has said where the file is.
pub fn Question.is_folder_guessed(self) -> Bool { @reach == :unknown }

// Whether it reads the same as the earlier question, and isn't known to come from another folder.
pub fn Question.repeats(self, earlier: Question) -> Bool {
  @name == earlier.name
    and @rivals.map(rival => copy rival.name) == earlier.rivals.map(rival => copy rival.name)
    and (@folder == earlier.folder or @is_folder_guessed())
}

pub spec fn Search.takes_in(self, file: [u8]) -> Bool {
  any start in @starts { @pattern.accepts(joined(start, file)) }
}

// `file` is a path from the root.
pub fn Search.fits(self, file: Str) -> Bool {
  claim result == @takes_in(file)

  @starts.any(start => @pattern.matches(join(start, file)))
}

// Returns the one file that the name fits, of those below the root.
pub fn Search.only_match(self, files: [Text]) -> Text {
  claim succeeds == (files.count(file => @fits(file)) == 1)
  claim if succeeds { files.has(result) and @fits(result) }

  // A name that could mean two files is never taken for one of them.
  claim if succeeds {
    every file in files {
      if @fits(file) { file == result }
    }
  }

  matches = files.filter(file => @fits(file))
  match matches {
    [] => fail Doubt.not_found
    [only] => only
    else => fail ambiguity(matches)
  }
}

pub fn ambiguity(files: [Text]) -> Doubt {
  :ambiguous(files.size, copy files.sorted().first_items(3))
}
