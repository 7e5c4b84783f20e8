// An answer is typed at each | in `output`.
fn is_behind_after(output: Str, known: List<Wording> = wordings.built_in()) -> Bool {
  var backlog = Backlog(known)
  for printed in output.split('|') {
    backlog.push(printed)
    backlog.pause()
    backlog.note_answer(echo: "")
  }

  backlog.is_behind
}

test "a question that's drawn again isn't a second one" {
  expect not is_behind_after(
    each(
      "Overwrite a? [y/n] \rOverwrite a? [y/n] |\nOverwrite b? [y/n] ",
      "Overwrite a? [y/n] |\rOverwrite a? [y/n] no\nOverwrite b? [y/n] ",
    )
  )
}

// In these, ^ is the escape character. None of the first moves the cursor back or erases anything,
// even after another. A terminal sends \r before each \n, so a tool's own \r\n comes as \r\r\n.
const onward: List<Text> = [
  "",
  "\n",
  "\r\n",
  "\r\r\n",
  "\r\n\r",
  "\r^[0m\r\n",
  "\t",
  "working\r\n",
  "^[1;31m",
  "^[m^[K",
  "^[J",
  "^[?25l",
  "^[?u",
  "^[>1u",
  "^]0;a\u{8}\u{7}",
  "^(M",
  "^7",
  "^[2C",
  "^[B",
  "^[E",
  "^E",
  "\r\n^[9G",
  "\r\n\u{8}",
  "\r\n^[D",
  "\r\n\r^[K",
  "\r\n^[2K^[1G",
]

const backward: List<Text> = [
  "\r",
  "\r^[K",
  "^[2K",
  "^[1K",
  "^[2K\r\n",
  "\r^[K\r\n",
  "\r \r\n",
  "\r^[1m",
  "\u{8}",
  "^[19D",
  "^[G",
  "^[1G^[0J",
  "^[3G",
  "\r\n^[A",
  "\r\n^[1F",
  "\r\n^M",
  "^[H",
  "^[1;1f",
  "\r\n^[2J",
  "^c",
  "^8",
  "^[u",
]

fn escaped(output: Str) -> Text { output.replace("^", "\u{1b}") }

test "the same question is a second one, unless the tool went back between the two" {
  ask = "Overwrite a? [y/n] "
  for between in backward { expect not is_behind_after(escaped("{ask}{between}{ask}")) }
  for first in onward {
    for second in onward { expect is_behind_after(escaped("{ask}{first}{second}{ask}")) }
  }
}

test "going back counts only between the two, and only for the same name" {
  (ask, back) = ("Overwrite a? [y/n] ", escaped(each(backward)))
  expect is_behind_after("working{back}{ask}\r\n{ask}")
  expect is_behind_after("{ask}\r\n{ask}{back}")
  expect is_behind_after("{ask}{back}{ask}\r\n{ask}")
  expect is_behind_after("{ask}{back}Overwrite b? [y/n] ")
}

test "a move to a given place is only back if the cursor was past it" {
  ask = "Overwrite a? [y/n] "
  expect is_behind_after(escaped("^[5;1H{ask}{each("^[6;1H", "^[5;20H", "^[40G", "^7^8")}{ask}"))
  expect not is_behind_after(
    escaped("^[5;1H^7{ask}{each("^[5;19H", "^[4;40H", "^[19G", "^8")}{ask}")
  )
}

test "a question may be shown once more after its answer, but not twice" {
  ask = "Overwrite a? [y/n] "
  answered = "{ask}|{escaped(each(onward + backward))}{ask}"
  expect not is_behind_after("{answered}{each("", "|", "\r{ask}")}done\r\nOverwrite b? [y/n] ")
  expect is_behind_after("{answered}\r\n{ask}")
}

test "a question with no fixed ending, or of several lines, may be drawn again too" {
  open_ended: List<Wording> = [Wording { template: `Redo {}` }]
  expect is_behind_after("Redo a\r\nRedo a", open_ended)
  expect not is_behind_after(escaped("Redo a{each("\r", "^[6D\r")}Redo a"), open_ended)

  long: List<Wording> = [Wording { template: `Found {}\nRedo?` }]
  expect is_behind_after("Found a\r\nRedo? \r\nFound a\r\nRedo? ", long)
  expect not is_behind_after(escaped("Found a\r\nRedo? \r^[AFound a\r\nRedo? "), long)
}

test "a name with a question mark is one question" {
  expect not is_behind_after("cp: overwrite 'who?.tif'? |\ncp: overwrite 'where?.tif'? ")
}

test "questions in different wordings count together" {
  expect is_behind_after("cp: overwrite 'a'? Overwrite b? [Y/N] |\nOverwrite c? [y/n]")
}

test "a reversed question may be waiting too" {
  expect is_behind_after("Do not overwrite a? [y/n] \nOverwrite b? [y/n] ")
}

test "a question may end in its name, or take several lines" {
  open_ended: List<Wording> = [Wording { template: `Redo {}` }]
  expect is_behind_after("Redo a1\nRedo a2", open_ended)
  expect not is_behind_after("Redo a1|\nRedo a2", open_ended)

  long: List<Wording> = [Wording { template: `Found {}\nRedo?` }]
  expect is_behind_after("Found a\nRedo? Found b\nRedo? ", long)
  expect not is_behind_after("Found a\nFound b\nRedo? ", long)
}

test "a question is noticed at the end of a very long line" {
  expect is_behind_after(".".repeat(50_000) + "Overwrite a? [y/n] Overwrite b? [y/n] ")
}

test "a line break is no move back, at the foot of the screen or after a line that wraps" {
  lead = each("", "\r\n".repeat(50)) + ".".repeat(each(0, 220, 221, 222, 500))
  ask = "Overwrite a? [y/n] "
  for between in onward { expect is_behind_after(escaped("{lead}{ask}{between}{ask}")) }
  expect not is_behind_after("{lead}{ask}\r{ask}")
}
