// Finds the numbered series among file names.
import ./pictures { Numbering }

const digits = ascii_set("0123456789")

// Each run of digits in a file's own name may be its number. One in the extension, as in .cr2,
// isn't.
fn possible_numberings(name: Str) -> List<Numbering> {
  start = name.find_last('/').map(slash => slash + 1) else 0
  end = name[start..].find_last('.').map(dot => start + dot) else name.size
  var found = List<Numbering>(), at = start
  while at < end {
    after = name.skip(at, digits)
    if name.bytes[at..after].to_int() is some(number) {
      found.push(Numbering { series: "{name[..at]}#{name[after..]}", number })
    }

    at = after + 1
  }

  found
}

// Returns each name's place in a series. Where a name has several numbers, as scan_012_600dpi.tif
// does, the one that counts is the one that puts it in the largest series, or else the last.
pub fn numberings(names: [Text]) -> List<Numbering?> {
  possible = names.map(name => possible_numberings(name))
  var sizes = Map<Text, Int>()
  for options in possible {
    for option in options { sizes.increment(option.series) }
  }

  possible.map(options => copy options.sorted_by(option => sizes[option.series]).last())
}
