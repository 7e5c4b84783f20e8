// The review: what the first pass found, what the owner has decided, and what has been replaced.
must only panic explicitly

import error
import json { Json }
import ./conditions { Condition }
import ./decisions { Rule }
import ./names { Doubt, Question }
import ./pictures { Answer, Picture }
import ./replacements { Note, Replacement }
import ./tools { Tool }

pub data Review {
  tool: Tool,
  is_complete: Bool = true,  // whether the tool ran to its end
  // Only older reviews set this, if some picture was assumed to be below the tool's folder.
  has_guessed_folder: Bool = false,
  pictures: Map<Text, Picture> = Map(),   // by real path
  unclear: Map<Question, Doubt> = Map(),  // these are always declined
  rules: List<Rule> = [],
  replaced: Map<Text, Replacement> = Map(),  // by real path
  // those that a refresh took off the list, in case they return
  dropped: Map<Text, Picture> = Map(),
}

pub Review is Json { is_saved = true }

pub fn Review.has_decisions(self) -> Bool {
  not @rules.is_empty() or @pictures.any((_, picture) => picture.choice is not none)
}

// Returns the picture as she reviewed it, even if it has since been dropped.
pub spec fn Review.once_listed(self, path: Text) -> Picture? {
  @pictures.get(path) else @dropped.get(path)
}

pub fn Review.has_listed(self, path: Text) -> Bool { @pictures.has(path) or @dropped.has(path) }

pub fn Review.has_original(self, path: Text) -> Bool {
  @replaced.get(path) is some(found) and found.has_original
}

// Returns the paths of the pictures that have a kept original.
pub fn Review.paths_with_originals(self) -> List<Text> {
  @pictures.keys().filter(path => @has_original(path))
}

// Whether a question is declined because nothing says where its file is.
pub fn Review.lacks_folder(self) -> Bool {
  @unclear.any((_, doubt) => doubt == :no_folder)
    or (@has_guessed_folder and not @tool.gives_whole_names)
}

// Returns why the first pass set this question apart, if it did. Older reviews have no rivals.
pub fn Review.doubt_about(self, question: Question) -> Doubt? {
  claim if result is some(doubt) {
    any listed, why in @unclear {
      listed.name == question.name and listed.folder == question.folder and why == doubt
    }
  }

  copy (@unclear.get(question) else @unclear.get(Question { ..question, rivals: [] }))
}

// Whether the two differ only in the owner's decisions.
pub spec fn Review.has_same_findings(self, other: Review) -> Bool {
  identical(self, Review { ..other, pictures: @pictures, rules: @rules })
    and (every path, _ in other.pictures { @pictures.has(path) })
    and every path, picture in @pictures {
      other.pictures.get(path) is some(was) and picture == Picture { ..was, choice: picture.choice }
    }
}

// Taking in a run of notes for a second time changes nothing.
pub fn Review.take_in(edit self, note: Note) {
  // No note changes what the first pass found, or approves a picture.
  claim @has_same_findings(Review { ..old self, replaced: @replaced }) and @rules == old @rules
  claim every path, picture in @pictures {
    (old @pictures).get(path) is some(was)
      and picture.choice
        == if note == Note { path, event: :put_back } { some(Answer.no) } else { was.choice }
  }

  if not @pictures.has(note.path) { return }
  match note.event {
    :expected(replacement, _) | :replaced(replacement) => @replaced[note.path] = replacement
    :not_replaced => _ = @replaced.swap_remove(note.path)
    :put_back => {
      _ = @replaced.swap_remove(note.path)
      @pictures[note.path].choice = :no
    }
  }
}

// Returns the new rule's number.
pub fn Review.add_rule(edit self, answer: Answer, take conditions: List<Condition>) -> Int {
  // A number in the list stands for just one rule.
  claim if succeeds {
    every rule in old @rules { rule.number != result }
  }

  claim if succeeds {
    @rules == old @rules + [Rule { number: result, answer, conditions }]
  }

  claim fails == (any rule in old @rules { rule.number == Int.max_value() })
  claim identical(self, Review { ..old self, rules: @rules })

  number = (@rules.map(rule => rule.number).max() else 0).checked_add(1)
    else fail error.other("there's no number left for another rule")
  @rules.push(Rule { number, answer, conditions })
  number
}

// The other rules keep their numbers.
pub fn Review.remove_rule(edit self, number: Int) {
  claim succeeds == (any rule in old @rules { rule.number == number })
  claim if succeeds {
    any at, rule in old @rules { rule.number == number and @rules == (old @rules).without(at) }
  }

  claim identical(self, Review { ..old self, rules: @rules })

  at = @rules.find_where(rule => rule.number == number)
    else fail error.other("there's no rule {number}")
  _ = @rules.remove(at)
}
