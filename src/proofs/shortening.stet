// Why a Pattern accepts every path that its name could be short for.
part of shortening

pub spec fn first_mark(name: [u8]) -> Int {
  decreases name.size
  claim 0 <= result <= name.size
  claim every at in 0..result { leading_mark(name[at..]) == 0 }
  claim result == name.size or leading_mark(name[result..]) > 0

  if name.size == 0 or leading_mark(name) > 0 { 0 } else { 1 + first_mark(name[1..]) }
}

spec fn without_dots(name: [u8]) -> [u8] { name[name.skip(0, ".")..] }

spec fn parts_of(name: [u8]) -> [[u8]] {
  decreases name.size
  claim result.size > 0

  at = first_mark(name)
  if at == name.size { return [name] }
  [name[..at]] + parts_of(without_dots(name[at + leading_mark(name[at..])..]))
}

// Each part but the last is taken where it first occurs, which leaves the most room for the rest.
spec fn ends_with_parts(path: [u8], parts: [[u8]]) -> Bool {
  decreases parts.size

  if parts.size == 0 { return false }
  if parts.size == 1 { return path.ends_with(parts[0]) }
  path.find_bytes(parts[0]) is some(at) and ends_with_parts(path[at + parts[0].size..], parts[1..])
}

proof fn longer_path_matches(path: [u8], parts: [[u8]], start: Int) {
  decreases parts.size
  require 0 <= start <= path.size, ends_with_parts(path[start..], parts)
  claim ends_with_parts(path, parts)

  // The first part is found no later than it was, which leaves a longer path for the rest.
  if parts.size > 1
      and path[start..].find_bytes(parts[0]) is some(late)
      and path.find_bytes(parts[0]) is some(early) {
    longer_path_matches(path[early + parts[0].size..], parts[1..], start + late - early)
  }
}

// What comes before the first mark is shown as it is.
pub proof fn start_is_shown(name: [u8], whole: [u8], size: Int) {
  decreases size
  require 0 <= size <= first_mark(name), is_short_for(name, whole)
  claim whole.starts_with(name[..size]) and is_short_for(name[size..], whole[size..])

  if size > 0 { start_is_shown(name[1..], whole[1..], size - 1) }
}

// The first byte is either shown or begins a mark.
proof fn one_step(name: [u8], path: [u8]) {
  require name.size > 0, is_short_for_end(name, path)
  claim is_short_for_end(name[1..], path)
    or is_short_for_end(name[leading_mark(name)..], path) and leading_mark(name) > 0

  prove every start in 0..=path.size {
    if is_short_for(name, path[start..]) {
      is_short_for_end(name[1..], path)
        or is_short_for_end(name[leading_mark(name)..], path) and leading_mark(name) > 0
    }
  }
}

// Dropping whole marks, and dots, from the start of a name only makes it fit more.
proof fn dots_dropped(name: [u8], path: [u8]) {
  decreases name.size
  require is_short_for_end(name, path)
  claim is_short_for_end(without_dots(name), path)

  if name.size > 0 and name[0] == '.' {
    one_step(name, path)
    size = if is_short_for_end(name[1..], path) { 1 } else { 3 }
    dots_dropped(name[size..], path)
  }
}

proof fn mark_dropped(name: [u8], path: [u8]) {
  require leading_mark(name) > 0, is_short_for_end(name, path)
  claim is_short_for_end(without_dots(name[leading_mark(name)..]), path)

  if name[0] == '.' {
    dots_dropped(name, path)
  } else {
    // The mark either stands for some bytes, or is itself shown, a byte at a time.
    one_step(name, path)
    if name.starts_with("…") and is_short_for_end(name[1..], path) { one_step(name[1..], path) }

    // Then the dots that follow it go too.
    dots_dropped(name[leading_mark(name)..], path)
  }
}

proof fn never_missed(name: [u8], path: [u8], start: Int) {
  decreases name.size
  require 0 <= start <= path.size
  claim if is_short_for(name, path[start..]) { ends_with_parts(path, parts_of(name)) }

  whole = path[start..]
  at = first_mark(name)
  if is_short_for(name, whole) {
    start_is_shown(name, whole, at)
    if at < name.size {
      rest = without_dots(name[at + leading_mark(name[at..])..])
      mark_dropped(name[at..], whole[at..])
      prove every later in 0..=whole.size - at {
        if is_short_for(rest, whole[at..][later..]) { ends_with_parts(whole[at..], parts_of(rest)) }
      } by {
        never_missed(rest, whole[at..], later)
      }
    }

    longer_path_matches(path, parts_of(name), start)
  }
}
