import ./samples { picture }

fn sample_rules() -> List<Rule> {
  [
    Rule { number: 1, answer: :yes, conditions: [:named("*.tif")] },
    Rule { number: 2, answer: :no, conditions: [:named("gran*")] },
    Rule { number: 4, answer: :yes, conditions: [:named("scan*"), :larger_than(10)] },
    Rule { number: 5, answer: :no, conditions: [:named("scan*"), :smaller_than(10)] },
  ]
}

test "the verdict names the rules that settled it" {
  expect settle(picture("scan.tif"), sample_rules()) == :ruled(:yes, [1, 4])
  expect settle(picture("gran.jpg"), sample_rules()) == :ruled(:no, [2])
}

test "conflicting rules mean no, whichever came first" {
  rules = if each(true, false) { sample_rules() } else { sample_rules().reversed() }
  verdict = settle(picture("gran.tif"), rules)
  expect verdict == :conflict([1], [2])
  expect verdict.answer() == :no
}

test "an individual choice beats any rule" {
  choice = each(Answer.all)
  chosen = Picture { ..picture(each("scan.tif", "gran.jpg", "gran.tif", "other")), choice }
  expect settle(chosen, sample_rules()).answer() == choice
}

test "a picture that nothing decides is kept" {
  expect settle(picture("other"), sample_rules()) == :undecided
  expect settle(picture("other"), []).answer() == :no
}
