import ./names { Reading }
import ./samples { review_of }

test "a question that an older review set apart still is, though it has rivals now" {
  plain = Question { name: "a", folder: "/out", reach: :below }
  var review = review_of([])
  review.unclear[plain] = :repeated
  expect review.doubt_about(Question {
    ..plain,
    rivals: [Reading { name: "File a", reach: :below }],
  }) == :repeated
}

test "an older review's guesses need advice, unless its names were whole" {
  var review = Review { ..review_of(["a"]), has_guessed_folder: true }
  expect review.lacks_folder()
  review.tool.gives_whole_names = true
  expect not review.lacks_folder()
}

test "the routes of a saved review keep the names that they were saved under" {
  var review = review_of(["a"])
  review.tool.output_route = "/given"
  review.pictures["/out/a"].folder_route = "/taken"
  review.unclear[Question { name: "b", folder: "/out", reach: :below, folder_route: "/asked" }] =
    :not_found

  saved = json.encode(review)
  expect saved.contains(
    each(`"output_alias":"/given"`, `"tools_folder":"/taken"`, `"folder_alias":"/asked"`)
  )
  expect json.decode_saved<Review>(saved) == review
}
