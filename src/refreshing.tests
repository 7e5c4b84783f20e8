import ./names { Question }
import ./pictures { Answer, Numbering }
import ./replacements { Replacement }
import ./samples { review_of }

test "a picture that isn't asked about stays only for a choice or a kept original" {
  var earlier = review_of(["asked", "chosen", "kept", "discarded", "plain"])
  earlier.pictures["/out/chosen"].choice = each(Answer.all)
  for name in ["asked", "kept", "discarded"] {
    earlier.replaced["/out/{name}"] = Replacement {
      verdict: :ruled(:yes, [1]),
      has_original: name == "kept",
    }
  }

  review = merge(earlier, review_of(["new", "asked"]))
  expect review.pictures.keys() == ["/out/asked", "/out/chosen", "/out/kept", "/out/new"]
  expect review.replaced.keys() == ["/out/asked", "/out/kept"]
  expect review.pictures["/out/chosen"] == earlier.pictures["/out/chosen"]
}

test "a picture that has changed keeps the fingerprint that she reviewed" {
  var found = review_of(["a"])
  found.pictures["/out/a"].fingerprint.sha256 = "retouched"
  expect merge(review_of(["a"]), found) == review_of(["a"])
}

test "what's always declined, and whether the tool finished, go by the new pass" {
  var earlier = Review { ..review_of([]), is_complete: false, has_guessed_folder: true }
  var found = review_of([])
  earlier.unclear[Question { name: "a", folder: "/out", reach: :below }] = :repeated
  found.unclear[Question { name: "b", folder: "/out", reach: :below }] = :not_found
  expect merge(earlier, found) == found
}

test "a new picture forms a series with one that stays, asked about or not" {
  var earlier = review_of(["scan_1_600dpi"])
  earlier.pictures["/out/scan_1_600dpi"].choice = :no
  var asked: List<Text> = ["scan_2_600dpi"]
  if each(false, true) { asked.push("scan_1_600dpi") }
  expect merge(earlier, review_of(asked)).pictures
      .filter_map((_, picture) => copy picture.numbering)
    == [1, 2].map(number => Numbering { series: "scan_#_600dpi", number })
}

test "a picture keeps its number if a rule protects it by that" {
  var earlier = review_of(["roll1_5", "roll1_6"])
  _ = earlier.add_rule(:yes, [])
  _ = earlier.add_rule(:no, [:numbered(5, 5)])
  review = merge(earlier, review_of(["roll1_5", "roll1_6", "roll2_5", "roll3_5"]))
  expect decisions.settle(review.pictures["/out/roll1_5"], review.rules) == :conflict([1], [2])
  expect review.pictures["/out/roll2_5"].numbering == Numbering { series: "roll#_5", number: 2 }
}
