import exec { FakeExec, FakeStreams, Scripts }
import io
import system { FakeDisk }
import ./fake_tool { asking, make_files }
import ./first_pass

with Exec, Scripts = FakeExec.new(),
  Net = FakeStreams.new(),
  Fs, Disk, FileInfo, FileControl = FakeDisk.new()

fn collected(shown_names: List<Text>) -> Review {
  Exec.register_once("export", asking(shown_names))
  first_pass.collect(fake_tool.tool()).0
}

fn all_approved(shown_names: List<Text>) -> Review {
  var review = collected(shown_names)
  _ = review.add_rule(:yes, [:named("*")])
  review
}

// Runs the second pass, and returns the letters that the tool got.
fn typed(review: Review, shown_names: List<Text>) -> Text {
  Exec.register_once("export", asking(shown_names))
  expect apply(review).1 == :exited(0)
  Exec.stdin_of(1).replace("\r", "")
}

test "a file is recognized however its name is shortened this time" {
  make_files(["gran_1.tif", "gran_2.tif"])
  expect typed(all_approved(["g…1.tif"]), ["gran…2.tif", "gran_1..."]) == "ny"
}

test "a name that has come to fit a second file is declined" {
  make_files(["a1z"])
  review = all_approved(["a…z"])
  make_files(["more/a2z"])
  expect typed(review, ["a…z", "a1z"]) == "ny"
}

test "a name that fits two files is declined, even if both are approved or one has gone" {
  make_files(["a1z", "a2z"])
  review = all_approved(["a1z", "a2z", "a…z"])
  if each(false, true) { io.remove("/out/a2z") }
  expect typed(review, ["a…z"]) == "n"
}

type Photo = ann | bob | cat | dan
type Step = rule(Answer, Photo?) | choose(Answer, Photo) | retouch(Photo)

// The spec's words, with none of the program's code.
fn deserves_yes(photo: Photo, steps: [Step]) -> Bool {
  if steps.has(:retouch(photo)) { return false }
  for step in reverse steps {
    if step is :choose(answer, chosen) and chosen == photo { return answer == :yes }
  }

  (steps.has(:rule(:yes, photo)) or steps.has(:rule(:yes, none)))
    and not (steps.has(:rule(:no, photo)) or steps.has(:rule(:no, none)))
}

test "what's typed matches a model, in any order of questions" (
  steps: List<Step>,
  order: List<Photo>,
) {
  make_files(["ann", "bob", "cat", "dan"])
  var review = collected(["ann", "bob", "cat"])
  for step in steps {
    match step {
      :rule(answer, photo) => _ = review.add_rule(answer, [:named(photo?.name else "*")])
      :choose(answer, photo) => if photo != :dan {
        review.pictures["/out/{photo.name}"].choice = answer
      }
      :retouch(photo) => io.save("/out/{photo.name}", "new")
    }
  }

  var expected = ""
  for at, photo in order {
    is_yes = photo != :dan and not order[..at].has(photo) and deserves_yes(photo, steps)
    expected += if is_yes { "y" } else { "n" }
  }

  expect typed(review, order.map(photo => "{photo.name}")) == expected
}
