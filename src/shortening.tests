import glob

// A plain version, on a library's wildcards.
fn matches_by_wildcard(name: Str, path: Str) -> Bool {
  var marked: Text = name
  for mark in ["…", "...", "~"] { marked = marked.replace(mark, "\0") }
  while marked.contains("\0.") { marked = marked.replace("\0.", "\0") }
  glob.matches_wildcard("*" + marked.split('\0').map(part => glob.escape(part)).join("*"), path)
}

// Returns every text of up to `size` of these letters.
fn texts_of(letters: List<Text>, size: Int) -> List<Text> {
  if size == 0 { return [""] }
  empty: List<Text> = [""]
  empty + texts_of(letters, size - 1).flat_map(start => letters.map(letter => start + letter))
}

test "a pattern matches what a wildcard would, and nothing more" {
  paths = texts_of(["a", "b", "."], 3)
  for name in texts_of(["a", "b", ".", "...", "…", "~"], 3) {
    pattern = Pattern(name)
    for path in paths {
      expect pattern.matches(path) == matches_by_wildcard(name, path)
    }
  }
}

test "parts can't overlap" {
  expect not Pattern("ab…ba").matches("aba")
  expect Pattern("ab…ba").matches("abba")
}

test looks_like_dos_alias {
  "WEDDIN~1.TIF"   => true
  "weddi~10.t"     => true
  "~1"             => true
  "MÉMÉ_À~1.TÏF"   => true
  "a~b.c~2.tif"    => true
  "/a/holida~1/b"  => true
  "WEDDING~1.TIF"  => false
  "wedding~03.tif" => false
  "WEDDIN~1.TIFF"  => false
  "WEDDIN~1."      => false
  "WEDDIN~.TIF"    => false
  "WED~1A.TIF"     => false
  "~/1950/gran~/1" => false
  ""               => false
}
