// An answer is typed at each | in `output`.
fn is_behind_after(output: Str, known: List<Wording> = wordings.built_in()) -> Bool {
  var backlog = Backlog(known)
  for printed in output.split('|') {
    backlog.push(printed)
    backlog.pause()
    backlog.note_answer(echo: "")
  }

  backlog.is_behind
}

test "a question that's drawn again isn't a second one" {
  expect not is_behind_after(
    each(
      "Overwrite a? [y/n] \rOverwrite a? [y/n] |\nOverwrite b? [y/n] ",
      "Overwrite a? [y/n] |\rOverwrite a? [y/n] no\nOverwrite b? [y/n] ",
    )
  )
}

test "a name with a question mark is one question" {
  expect not is_behind_after("cp: overwrite 'who?.tif'? |\ncp: overwrite 'where?.tif'? ")
}

test "questions in different wordings count together" {
  expect is_behind_after("cp: overwrite 'a'? Overwrite b? [Y/N] |\nOverwrite c? [y/n]")
}

test "a question may end in its name, or take several lines" {
  open_ended: List<Wording> = [Wording { template: `Redo {}` }]
  expect is_behind_after("Redo a1\nRedo a2", open_ended)
  expect not is_behind_after("Redo a1|\nRedo a2", open_ended)

  long: List<Wording> = [Wording { template: `Found {}\nRedo?` }]
  expect is_behind_after("Found a\nRedo? Found b\nRedo? ", long)
  expect not is_behind_after("Found a\nFound b\nRedo? ", long)
}

test "a question is noticed at the end of a very long line" {
  expect is_behind_after(".".repeat(50_000) + "Overwrite a? [y/n] Overwrite b? [y/n] ")
}
