// The tests that a rule can make of a picture.
import glob
import system { FileTime }
import ./pictures { Picture }

pub type NamePattern = Text where is_pattern(it), "isn't a pattern such as '*.tif'"

pub type Condition =
  | named(NamePattern)
  | numbered(first: Int, last: Int)
  | larger_than(bytes: Int)
  | smaller_than(bytes: Int)
  | modified_before(Moment)
  | modified_since(Moment)

fn is_pattern(text: Str) -> Bool {
  _ = glob.Pattern.read(text, glob.Options {}) catch _ { return false }
  true
}

fn matches_pattern(pattern: NamePattern, name: Str) -> Bool {
  parsed = glob.Pattern.read(pattern, glob.Options {}) catch _ { panic("a NamePattern parses") }
  parsed.matches(name)
}

pub fn Condition.holds_for(self, picture: Picture) -> Bool {
  stamp = picture.fingerprint.stamp
  match self {
    :named(pattern) => matches_pattern(pattern, picture.name)
    :numbered(first, last) => picture.numbering is some(place) and first <= place.number <= last
    :larger_than(bytes) => stamp.size > bytes
    :smaller_than(bytes) => stamp.size < bytes
    :modified_before(moment) => stamp.modified < FileTime.of(moment)
    :modified_since(moment) => stamp.modified >= FileTime.of(moment)
  }
}
