// Matches a name that a tool may have shortened against the end of a path.
part proofs/shortening

import system

// What a tool may put in place of the part of a name that it leaves out.
const marks: List<Text> = ["…", "...", "~"]

// The size of the mark that `name` begins with, or 0.
pub spec fn leading_mark(name: [u8]) -> Int {
  if name.starts_with("…") or name.starts_with("...") {
    3
  } else if name.starts_with("~") {
    1
  } else {
    0
  }
}

pub spec fn has_no_mark(name: [u8]) -> Bool {
  every at in 0..name.size { leading_mark(name[at..]) == 0 }
}

// Whether a tool could show `whole` as `name`. Each byte of the name is either the next one of
// `whole`, or begins a mark that stands for any number of them.
pub spec fn is_short_for(name: [u8], whole: [u8]) -> Bool {
  decreases name.size

  if name.size == 0 { return whole.size == 0 }
  mark = leading_mark(name)
  (whole.size > 0 and name[0] == whole[0] and is_short_for(name[1..], whole[1..]))
    or (mark > 0 and any hidden in 0..=whole.size { is_short_for(name[mark..], whole[hidden..]) })
}

// Whether the name could be short for some ending of the path.
pub spec fn is_short_for_end(name: [u8], path: [u8]) -> Bool {
  any start in 0..=path.size { is_short_for(name, path[start..]) }
}

// The parts of a name that lie between its marks.
pub type Pattern { parts: List<List<u8>> } where parts.size > 0

pub fn Pattern.new(name: [u8]) -> Pattern {
  claim result.is_made_from(name)

  var parts = List<List<u8>>(), rest = name
  loop {
    invariant parts + parts_of(rest) == parts_of(name)

    at = find_mark(rest)
    parts.push(copy rest[..at])
    if at == rest.size { return Pattern { parts } }

    // A dot beside a mark may belong to either, as in "gran....tif", so it's left out too.
    rest = rest[at + mark_size(rest[at..])..]
    rest = rest[rest.skip(0, ".")..]
  }
}

pub spec fn Pattern.is_made_from(self, name: [u8]) -> Bool { @parts == parts_of(name) }
pub spec fn Pattern.accepts(self, path: [u8]) -> Bool { ends_with_parts(path, @parts) }

pub proof fn accepts_what_it_could_mean(pattern: Pattern, name: [u8], path: [u8]) {
  require pattern.is_made_from(name)

  // No path is missed whose end the name could be short for.
  claim if is_short_for_end(name, path) { pattern.accepts(path) }

  // A name with no mark matches just the paths that end in it.
  claim if has_no_mark(name) { pattern.accepts(path) == path.ends_with(name) }
  claim if has_no_mark(name) { pattern.accepts(path) == is_short_for_end(name, path) }

  prove every start in 0..=path.size {
    if is_short_for(name, path[start..]) { pattern.accepts(path) }
  } by {
    never_missed(name, path, start)
  }
}

pub fn Pattern.matches(self, path: [u8]) -> Bool {
  claim result == @accepts(path)

  var rest = path
  for done in 0..@parts.size - 1 {
    // What's left of the path matches the remaining parts just when the whole matches them all.
    invariant ends_with_parts(rest, @parts[done..]) == ends_with_parts(path, @parts)

    at = rest.find_bytes(@parts[done]) else return false
    rest = rest[at + @parts[done].size..]
  }

  rest.ends_with(@parts[@parts.size - 1])
}

// Returns where the first mark begins, or the name's size if it has none.
pub fn find_mark(name: [u8]) -> Size {
  claim result == first_mark(name)

  var at = 0
  while at < name.size and mark_size(name[at..]) == 0 { at += 1 }

  at
}

// A tool that counts bytes may leave part of a letter beside a mark. This lets the mark stand for
// it.
pub fn without_cut_letters(name: Str) -> Text {
  var whole: Text = name
  for mark in marks {
    pieces = whole.split_text(mark).map(piece => system.raw_name_bytes(piece))
    whole = List
      .filled_by(pieces.size, at => {
        var piece = pieces[at][..]
        while at > 0 and piece is [0x80..=0xbf, ..] { piece = piece[1..] }
        if at < pieces.size - 1 { piece = piece.trim_partial_char() }
        system.decode_file_name(piece)
      })
      .join(mark)
  }

  whole
}

// Whether some part of the name is shaped like WEDDIN~1.TIF. That number only counts the files that
// begin alike, so no Pattern can say which of them it means.
pub fn looks_like_dos_alias(name: Str) -> Bool {
  name.split('/').any(step => is_dos_step(step.char_list()))
}

fn is_dos_step(step: [Char]) -> Bool {
  for stem_size in 1..=min(step.size, 8) {
    tilde = step[..stem_size].find_last_where(letter => letter == '~') else continue
    number = step[tilde + 1..stem_size]
    if not number.is_empty()
        and number.all(letter => letter.is_digit())
        and step[stem_size..] is [] | ['.', _] | ['.', _, _] | ['.', _, _, _] {
      return true
    }
  }

  false
}

fn mark_size(name: [u8]) -> Size {
  claim result == leading_mark(name)

  marks.first_where(mark => name.starts_with(mark))?.size else 0
}
