// The review: what the first pass found, and what the owner has decided since.
import json { Json }
import ./decisions { Rule }
import ./names { Doubt, Question }
import ./pictures { Picture }
import ./tools { Tool }

pub data Review {
  tool: Tool,
  is_complete: Bool = true,  // whether the tool ran to its end
  // whether a file was only assumed to be below the tool's folder
  has_guessed_folder: Bool = false,
  pictures: Map<Text, Picture> = Map(),   // by real path
  unclear: Map<Question, Doubt> = Map(),  // these are always declined
  rules: List<Rule> = [],
}

pub Review is Json { is_saved = true }

pub fn Review.has_decisions(self) -> Bool {
  not @rules.is_empty() or @pictures.any((_, picture) => picture.choice is not none)
}
