// test/choices.py tries these rules among real links.
import ./samples { review_of }

test "a picture is named as it's listed, or by a path" {
  review = review_of(["a.tif", "1950/a.tif"])
  targets: List<Target> = [:missing, :itself("/out/a.tif"), :itself("/originals/a.tif")]
  expect path_named(review, "a.tif", each(targets)) == "/out/a.tif"
  expect path_named(review, "../out/a.tif", :itself("/out/a.tif")) == "/out/a.tif"
  expect path_named(review, "b.tif", :itself("/out/b.tif")) fails error.Error { .. }
}

test "a name that means one picture in the list and another from here is refused" {
  review = review_of(["a.tif", "1950/a.tif"])
  expect path_named(review, "a.tif", :itself("/out/1950/a.tif")) fails error.Error { .. }
}

test "a link to a picture is refused, unless it has that picture's name in the list" {
  review = review_of(["a.tif", "b.tif"])
  expect path_named(review, each("link", "b.tif"), :link_to("/out/a.tif")) fails error.Error { .. }
  expect path_named(review, "a.tif", :link_to("/out/a.tif")) == "/out/a.tif"
}
