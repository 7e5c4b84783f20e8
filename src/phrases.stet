// The words for reasons, rules and sizes.
must only panic explicitly

import printf
import shlex
import zone { Zone }
import ./conditions { Condition }
import ./decisions { Rule, Verdict }
import ./names { Doubt }

pub const changed = "changed since the first pass"

pub fn size(bytes: Int) -> Text { printf.format_size(bytes, :decimal) }
pub fn file_count(count: Int) -> Text { count.with_noun("file", "files") }

pub fn total_size(sizes: [Int]) -> Text {
  var bytes = 0
  for one in sizes {
    bytes = bytes.checked_add(one) else return "too large to add up"
  }

  size(bytes)
}

// Counts the originals that have these sizes, as in "3 originals (12 B)".
pub fn originals(sizes: [Int]) -> Text {
  "{sizes.size.with_noun("original", "originals")} ({total_size(sizes)})"
}

pub fn for_verdict(verdict: Verdict) -> Text {
  match verdict {
    :chosen(_) => "your choice"
    :ruled(_, rules) => rule_numbers(rules)
    :conflict(yes, no) => "conflict: yes by {rule_numbers(yes)}, no by {rule_numbers(no)}"
    :undecided => "undecided"
    :not_found => "not found by the last refresh"
  }
}

pub fn for_replaced(verdict: Verdict) -> Text { "replaced: {for_verdict(verdict)}" }

fn rule_numbers(numbers: [Int]) -> Text {
  noun = if numbers.size == 1 { "rule" } else { "rules" }
  "{noun} {numbers.map(number => "{number}").join(" and ")}"
}

pub fn for_doubt(doubt: Doubt) -> Text {
  match doubt {
    :ambiguous(count, examples) => {
      more = if count > examples.size { ", …" } else { "" }
      "could be {file_count(count)}: {examples.join(", ")}{more}"
    }
    :repeated => "asked about more than once"
    :not_found => "no such file was found"
    :too_short => "too little of its path is shown; see --in"
    :not_plain_file => "a link, or not a plain file"
    :unreadable(why) => "can't be checked: {why}"
    :no_folder => "the question doesn't say which folder"
    :two_readings(name) => "the question may be about {name}; see --question"
    :relinked(folder) => "{folder} no longer leads to the same folder"
    :out_of_turn => "an earlier question got no answer, and might take this one's"
    :dos_alias => "may be a DOS alias"
  }
}

pub fn for_rule(rule: Rule, local: Zone) -> Text {
  rule.conditions.map(condition => for_condition(condition, local)).join(", ")
}

fn for_condition(condition: Condition, local: Zone) -> Text {
  match condition {
    :named(pattern) => "named {shlex.quote(pattern)}"
    :numbered(first, last) => "numbered {number_range(first, last)}"
    :larger_than(bytes) => "larger than {size(bytes)}"
    :smaller_than(bytes) => "smaller than {size(bytes)}"
    :modified_before(moment) => "modified before {local.format("%Y-%m-%d", moment)}"
    :modified_since(moment) => "modified since {local.format("%Y-%m-%d", moment)}"
  }
}

fn number_range(first: Int, last: Int) -> Text {
  if first == last { "{first}" } else { "{first}-{last}" }
}

// Writes numbers as "1-3, 7", so that a gap in a series stands out.
pub fn number_ranges(numbers: [Int]) -> Text {
  var runs = List<(Int, Int)>()
  for number in numbers.sorted() {
    if edit runs.last() is some(run) and (number <= run.1 or number - 1 == run.1) {
      run.1 = number
    } else {
      runs.push((number, number))
    }
  }

  runs.map(((first, last)) => number_range(first, last)).join(", ")
}

expect number_ranges([7, 2, 1, 3, 3, 9, 10]) == "1-3, 7, 9-10"
