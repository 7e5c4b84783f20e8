// Recognizes an overwrite question, and picks the file's name out of it.
import ./quoting

const name_mark = `{}`
const reversing_words: List<Text> = ["not", "cannot", "don't", "don’t", "never", "skip"]

// The end of a question. {} stands for the file's name, * for any other text that varies, and \n
// for a line break. Case doesn't matter.
pub type Template = Text
  where is_template(it),
    "needs one \{} for the file's name, with some fixed text between it and any *"

// How a tool writes a name.
pub type Spelling =
  | shell_quoted  // a whole path, quoted for a shell
  | bare          // a whole path, just as it is
  | unknown       // it may be in quotes, be shortened or lack its folders

pub data Wording { template: Template, spelling: Spelling = :unknown, is_built_in: Bool = false }

// A file's name as a question gave it. In "profile 1.tif already exists", "file " may be the
// question's own word or part of the name, and so may quotes. `longer_names` has those readings.
pub data Mention { name: Text, is_whole_path: Bool, longer_names: List<Text> = [] }

fn is_template(text: Str) -> Bool {
  text.count(name_mark) == 1
    and text.trim() != name_mark
    and not text.contains(`*{}`)
    and not text.contains(`{}*`)
}

// Each of these has to be a question where yes means "replace it" and no means "leave it".
pub fn built_in() -> List<Wording> {
  var wordings: List<Wording> = [
    Wording { template: `cp: overwrite {}?`, spelling: :shell_quoted },
    Wording { template: `cp: unwritable {} (mode *); try anyway?`, spelling: :shell_quoted },
    Wording { template: `cp: replace {}, overriding mode *?`, spelling: :shell_quoted },
    Wording { template: `mv: overwrite {}?`, spelling: :shell_quoted },
    Wording { template: `mv: replace {}, overriding mode *?`, spelling: :shell_quoted },
    Wording {
      template: `gzip: {} already exists; do you wish to overwrite (y or n)?`,
      spelling: :bare,
    },
    Wording { template: `replace {}? [y]es, [n]o, [A]ll, [N]one, [r]ename:`, spelling: :bare },
  ]

  for verb in ["overwrite", "replace"] {
    for question in [
      "file \{} already exists. {verb}?",
      "\{} already exists. {verb}?",
      "{verb} \{}?",
    ] {
      for keys in ["[y/n]", "(y/n)", "[y/n]:", "(y/n):"] {
        wordings.push(Wording { template: "{question} {keys}" })
      }
    }
  }

  wordings.map(wording => Wording { ..wording, is_built_in: true })
}

// These leave out what a Transcript does.
fn Wording.lines(self) -> List<Str> {
  @template.split_text(`\n`).map(line => line.trim_end()).filter(line => not line.is_empty())
}

// The fixed text that the question ends with, in lower case. It's empty if there's none.
pub fn Wording.ending(self) -> Text {
  last_line = @lines().last() else panic("a Template has a name's mark")
  (whole, after) = last_line.replace(name_mark, "*").cut_last('*')
  (after else whole).lower_ascii()
}

// Returns how many lines the longest of these questions takes.
pub fn max_lines(wordings: [Wording]) -> Size {
  wordings.map(wording => wording.lines().size).max() else 1
}

// Returns the file that the last of these lines asks about, if it's a question that can be
// answered.
pub fn recognize(wordings: [Wording], lines: [Text]) -> Mention? {
  mention = try mention_in(wordings, lines)
  if wordings.any(wording => wording.is_reversed_in(lines)) { none } else { mention }
}

// Whether this is a built-in wording, and comes directly after a word that may swap its yes and no.
fn Wording.is_reversed_in(self, lines: [Text]) -> Bool {
  lead = @template.cut_text(name_mark).0
  if not @is_built_in or lead.is_empty() or @name_in(lines) is none { return false }

  lowered = lines[lines.size - 1].lower_ascii()
  var rest = lowered[..]
  while rest.cut_text(lead) is (before, some(after)) {
    if ends_in_reversing_word(before.trim_end()) { return true }

    // In a known tool's question, what follows is plainly the file's name.
    if @spelling != :unknown { break }
    rest = after
  }

  false
}

fn ends_in_reversing_word(text: Str) -> Bool {
  reversing_words.any(
    word => text.strip_suffix(word) is some(front) and front.bytes.last() is not some('a'..='z')
  )
}

// Like `recognize`, but takes a reversed question too.
pub fn mention_in(wordings: [Wording], lines: [Text]) -> Mention? {
  for wording in wordings {
    shown = wording.name_in(lines) else continue
    path: Text? = match wording.spelling {
      :shell_quoted => quoting.shell_unquote(shown)
      :bare => shown
      :unknown => none
    }

    if path is some(name) and wording.begins_a_word_in(lines[lines.size - 1]) {
      return Mention { name, is_whole_path: true }
    }

    return loose_mention(path else quoting.strip_quotes(shown), wordings, lines)
  }

  none
}

// A question from /bin/cp is cp's, but one from photocp isn't.
fn Wording.begins_a_word_in(self, line: Str) -> Bool {
  lowered = line.lower_ascii()
  lead = lowered.cut_text(@template.cut_text(name_mark).0).0
  lead.bytes.last() is not some('a'..='z' | '0'..='9' | '-' | '_')
}

fn loose_mention(name: Str, wordings: [Wording], lines: [Text]) -> Mention {
  var longer_names = List<Text>()
  for shown in wordings.filter_map(wording => wording.name_in(lines)) {
    _ = longer_names.push_unique(quoting.strip_quotes(shown))
    _ = longer_names.push_unique(shown)
  }

  longer_names.retain(other => not name.contains(other))

  // A slash after the question's own words plainly begins a path.
  if name.starts_with("/") { longer_names.retain(other => other.starts_with("/")) }
  Mention { name, is_whole_path: false, longer_names }
}

fn Wording.name_in(self, lines: [Text]) -> Text? {
  template = @lines()
  find_name(template.join("\n"), lines.last_items(template.size).join("\n"))
}

// The template is matched inward from both ends, so the name is as long as it can be. A name that
// contains some of the question's own words then isn't mistaken for a shorter one.
fn find_name(template: Str, asked: Str) -> Text? {
  pattern = template.lower_ascii()
  (before, some(after)) = pattern.cut_text(name_mark) else panic("a Template has a name's mark")
  lowered = asked.lower_ascii()
  var rest = lowered[..]
  for piece in before.split('*') {
    if not piece.is_empty() { rest = try rest.cut_text(piece).1 }
  }

  start = asked.size - rest.size
  pieces = after.split('*').list()
  rest = try rest.strip_suffix(pieces[pieces.size - 1])
  for piece in reverse pieces[..pieces.size - 1] {
    if piece.is_empty() { continue }
    (front, some(_)) = rest.cut_last_text(piece) else return none
    rest = front
  }

  if rest.is_empty() { none } else { asked[start..start + rest.size] }
}
