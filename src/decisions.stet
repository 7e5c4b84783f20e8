// How the owner's rules and individual choices settle a picture.
import ./conditions { Condition }
import ./pictures { Answer, Picture }

// A rule with no conditions covers every picture.
pub data Rule { number: Int, answer: Answer, conditions: List<Condition> }

// What settled a picture. The lists hold the numbers of rules.
pub type Verdict =
  | chosen(Answer)
  | ruled(Answer, rules: List<Int>)
  | conflict(yes_rules: List<Int>, no_rules: List<Int>)
  | undecided
  | not_found  // it would get a yes, but the last refresh didn't find it

pub fn Verdict.answer(self) -> Answer {
  match self {
    :chosen(answer) | :ruled(answer, _) => answer
    :conflict(_, _) | :undecided | :not_found => :no
  }
}

pub fn Rule.covers(self, picture: Picture) -> Bool {
  @conditions.all(condition => condition.holds_for(picture))
}

spec fn some_rule_says(answer: Answer, rules: [Rule], picture: Picture) -> Bool {
  any rule in rules { rule.answer == answer and rule.covers(picture) }
}

// Whether the owner wants this picture replaced, in the spec's words.
spec fn is_wanted(picture: Picture, rules: [Rule]) -> Bool {
  match picture.choice {
    some(choice) => choice == :yes
    none => some_rule_says(:yes, rules, picture) and not some_rule_says(:no, rules, picture)
  }
}

pub spec fn is_approved(picture: Picture, rules: [Rule]) -> Bool {
  picture.is_found and is_wanted(picture, rules)
}

// Whether `numbers` are those of just the rules that give this answer for the picture.
spec fn credits(numbers: [Int], answer: Answer, rules: [Rule], picture: Picture) -> Bool {
  (every rule in rules {
    if rule.answer == answer and rule.covers(picture) { numbers.has(rule.number) }
  })
    and (every number in numbers {
      any rule in rules {
        rule.number == number and rule.answer == answer and rule.covers(picture)
      }
    })
}

fn rules_saying(answer: Answer, rules: [Rule], picture: Picture) -> List<Int> {
  claim credits(result, answer, rules, picture)
  claim result.is_empty() == not some_rule_says(answer, rules, picture)

  rules.filter(rule => rule.answer == answer and rule.covers(picture)).map(rule => rule.number)
}

pub fn settle(picture: Picture, rules: [Rule]) -> Verdict {
  claim (result.answer() == :yes) == is_approved(picture, rules)

  // Her decision stands, unless it's a yes for a picture that wasn't found.
  claim result
    == if is_wanted(picture, rules) and not picture.is_found {
      :not_found
    } else {
      decision(picture, rules)
    }

  verdict = decision(picture, rules)
  if verdict.answer() == :yes and not picture.is_found { :not_found } else { verdict }
}

fn decision(picture: Picture, rules: [Rule]) -> Verdict {
  claim (result.answer() == :yes) == is_wanted(picture, rules)

  // An individual choice beats any rule.
  claim if picture.choice is some(choice) {
    result == :chosen(choice)
  } else {
    result is not :chosen(_)
  }

  // Nothing but her own yes replaces a picture that one of her rules protects.
  claim every rule in rules {
    if rule.answer == :no and rule.covers(picture) and picture.choice != :yes {
      result.answer() == :no
    }
  }

  // The verdict names all the rules that settled it, and no others.
  claim if result is :ruled(answer, numbers) {
    credits(numbers, answer, rules, picture) and not numbers.is_empty()
  }

  claim if result is :conflict(yes, no) {
    credits(yes, :yes, rules, picture) and credits(no, :no, rules, picture)
  }

  claim if picture.choice is none {
    (result is :conflict(_, _))
      == (some_rule_says(:yes, rules, picture) and some_rule_says(:no, rules, picture))
  }

  claim if result is :undecided {
    every rule in rules { not rule.covers(picture) }
  }

  if picture.choice is some(choice) { return :chosen(choice) }

  yes_rules = rules_saying(:yes, rules, picture)
  no_rules = rules_saying(:no, rules, picture)
  match (yes_rules.is_empty(), no_rules.is_empty()) {
    (true, true) => :undecided
    (false, true) => :ruled(:yes, yes_rules)
    (true, false) => :ruled(:no, no_rules)
    (false, false) => :conflict(yes_rules, no_rules)
  }
}
