import ./names { Reading }
import ./samples { review_of }

test "a picture is named as it's listed, or by a path" {
  review = review_of(["a.tif", "1950/a.tif"])
  expect review.path_named("a.tif", each(none, some("/out/a.tif"), some("/originals/a.tif")))
    == "/out/a.tif"
  expect review.path_named("../out/a.tif", "/out/a.tif") == "/out/a.tif"
  expect review.path_named("b.tif", "/out/b.tif") fails error.Error { .. }
}

test "a name that means one picture in the list and another from here is refused" {
  expect review_of(["a.tif", "1950/a.tif"])
    .path_named("a.tif", "/out/1950/a.tif") fails error.Error { .. }
}

test "a question that an older review set apart still is, though it has rivals now" {
  plain = Question { name: "a", folder: "/out", reach: :below }
  var review = review_of([])
  review.unclear[plain] = :repeated
  expect review.doubt_about(Question {
    ..plain,
    rivals: [Reading { name: "File a", reach: :below }],
  }) == :repeated
}

test "an older review's guesses need advice, unless its names were whole" {
  var review = Review { ..review_of(["a"]), has_guessed_folder: true }
  expect review.lacks_folder()
  review.tool.gives_whole_names = true
  expect not review.lacks_folder()
}
