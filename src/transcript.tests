fn shown(output: [u8]) -> Text {
  var transcript = Transcript(2)
  _ = transcript.push(output)
  transcript.recent_lines().join("|")
}

test "it keeps the latest lines that aren't blank" {
  expect shown("a\r\nb\r\n\r\nc\r\nReplace? ") == "b|c|Replace?"
}

test "colors, titles and links leave only their text" {
  expect shown("\u{1b}[1;31ma\u{1b}(B\u{1b}[m.tif\u{7}") == "a.tif"
  expect shown("\u{1b}]0;title\u{7}\u{1b}]8;;file:///a\u{1b}\\a\u{1b}]8;;\u{1b}\\") == "a"
}

test "a line that's redrawn shows its last text" {
  expect shown("10%\r20%\rReplace?") == "Replace?"
  expect shown("working\u{1b}[1G\u{1b}[0JReplace? \u{1b}[10G") == "Replace?"
  expect shown("é\u{8}Replace?") == "Replace?"
  expect shown("Replace?\r\u{1b}[K") == ""
  expect shown("Replace?\u{1b}[2K") == ""
}

test "a name that isn't UTF-8 keeps its bytes" {
  name: List<u8> = ['c', 0xe9, '.']
  expect system.raw_name_bytes(shown(name)) == name
}

test "an answered question and the echo of its answer are gone" {
  var transcript = Transcript(2)
  _ = transcript.push("first\r\na.tif? ")
  transcript.start_over(echo: "n")
  _ = transcript.push("nnan.tif? ")
  expect transcript.recent_lines() == ["nan.tif?"]
}

test "it doesn't matter where the output is split" (first: List<u8>, second: List<u8>) {
  var whole = Transcript(2), split = Transcript(2)
  early = split.push(first)
  expect early + split.push(second) == whole.push(first + second)
  expect split.recent_lines() == whole.recent_lines()
}

test "what follows an answer reads as it would on a new terminal" (rest: List<u8>) {
  for echo in ["", "n", "keep"] {
    for redraw in ["", "\r", "\r\n", "\u{8}", "\u{1b}[2K", "\u{1b}[G", "\r\u{1b}[K"] {
      output = concat([redraw, echo, rest])
      var transcript = Transcript(2)
      _ = transcript.push("a.tif? ")
      transcript.start_over(echo)
      _ = transcript.push(concat([echo, output]))
      expect transcript.recent_lines().join("|") == shown(output)
    }
  }
}
