import exec { FakeExec, FakeStreams, Script, ScriptStep, Scripts }
import file_details
import io
import system { FakeDisk, FileTime }
import tasks
import ./fake_tool { asking, collected, make_files }
import ./outcome { Outcome }
import ./replacements { Replacement }
import ./own_files
import ./storage
import ./tools { Tool }

with Exec, Scripts = FakeExec.new(),
  Net = FakeStreams.new(),
  Fs, Disk, FileInfo, FileControl = FakeDisk.new()

fn all_approved(shown_names: List<Text>, tool: Tool = fake_tool.tool()) -> Review {
  var review = collected(shown_names, tool)
  _ = review.add_rule(:yes, [:named("*")])
  review
}

fn applied(review: Review) -> (List<Reply>, Ending) {
  var keeper = Keeper(".", keeps_copies: true)
  apply(review, edit keeper)
}

// Runs the second pass, and returns the letters that the tool got.
fn typed(review: Review, shown_names: List<Text>) -> Text {
  Exec.register_once("export", asking(shown_names))
  expect applied(review).1 == :exited(0)
  Exec.stdin_of(1).replace("\r", "")
}

test "a file is recognized however its name is shortened this time" {
  make_files(["gran_1.tif", "gran_2.tif"])
  expect typed(all_approved(["g…1.tif"]), ["gran…2.tif", "gran_1..."]) == "ny"
}

test "a name that has come to fit a second file is declined" {
  make_files(["a1z"])
  review = all_approved(["a…z"])
  make_files(["more/a2z"])
  expect typed(review, ["a…z", "a1z"]) == "ny"
}

test "a name that fits two files is declined, even if both are approved or one has gone" {
  make_files(["a1z", "a2z"])
  review = all_approved(["a1z", "a2z", "a…z"])
  if each(false, true) { io.remove("/out/a2z") }
  expect typed(review, ["a…z"]) == "n"
}

test "a picture that's already replaced is declined, and isn't missed" {
  make_files(["a", "b", "unasked"])
  var review = all_approved(["a", "b", "unasked"])
  for path in ["/out/a", "/out/unasked"] {
    review.replaced[path] = Replacement { verdict: :chosen(:yes) }
  }

  Exec.register_once("export", asking(["a", "b"]))
  (replies, ending) = applied(review)
  expect replies.map(reply => reply.reason.phrase()) == ["already replaced", "rule 1"]
  expect Exec.stdin_of(1) == "n\ry\r"
  expect Outcome(review, replies, ending, notes: []).is_as_planned()
}

type Change = contents | date | permissions | link | removal | unreadable

test "any one change costs a file its yes, and no other file" {
  make_files(["a", "b"])
  review = all_approved(["a", "b"])
  date = review.pictures["/out/a"].fingerprint.stamp.modified
  match each(Change.all) {
    :contents => {
      io.save("/out/a", "OLD")
      file_details.set_times("/out/a", date, date)
    }
    :date => file_details.set_times("/out/a", FileTime.from_seconds(date.seconds - 1), date)
    :permissions => file_details.chmod("/out/a", 0o444)
    :link => {
      io.rename("/out/a", "/out/moved")
      file_details.make_symlink("/out/moved", "/out/a")
    }
    :removal => io.remove("/out/a")
    :unreadable => Disk.read_at_yielding.answer_next(:failed(:busy))
  }

  expect typed(review, ["a", "b"]) == "ny"
}

test "a disk call that fails never turns a no into a yes" {
  make_files(["changed", "a1z", "b1z"])
  review = all_approved(["changed", "a…z", "b…z"])
  io.save("/out/changed", "OLD")
  make_files(["more/a2z"])
  make_files(["b2z"], "/elsewhere")
  file_details.make_symlink("/elsewhere", "/out/link")

  Fs.failing_calls = [each(0..150)]
  expect typed(review, ["changed", "a…z", "b…z"]) == "nnn"
}

test "whichever change to the disk fails, a yes has a copy that's found after a power cut" {
  make_files(["a"])
  review = all_approved(["a"])
  storage.save(".", review)
  failing = each(0..20)
  Fs.failing_changes = [failing]
  key = typed(review, ["a"])
  if failing == 19 { expect key == "y" }

  Fs.failing_changes = []
  kept = own_files.original(".", "/out/a")
  if key == "n" {
    expect not io.exists(kept)
    return
  }

  Disk.restart(each(0..5))
  io.save("/out/a", "new")
  expect storage.load(".").replaced["/out/a"].has_original
  expect disk.read_fingerprint(kept) == review.pictures["/out/a"].fingerprint
}

test "a picture that's edited while its copy is being kept gets no yes" {
  make_files(["a"])
  review = all_approved(["a"])
  (key, _) = tasks.all(
    () => typed(review, ["a"]),
    () => {
      // Holding the notes stops the pass after it has made the copy.
      _turn = io.open_appender(own_files.notes("."))
      _ = tasks.sleep(1s)
      expect io.read_text(own_files.original(".", "/out/a")) == "old"
      io.save("/out/a", "OLD")
    },
  )

  expect key == "n" and not io.exists(own_files.original(".", "/out/a"))
}

type Photo = ann | bob | cat | dan
type Step = rule(Answer, Photo?) | choose(Answer, Photo) | retouch(Photo)

// The spec's words, with none of the program's code.
fn deserves_yes(photo: Photo, steps: [Step]) -> Bool {
  if steps.has(:retouch(photo)) { return false }
  for step in reverse steps {
    if step is :choose(answer, chosen) and chosen == photo { return answer == :yes }
  }

  (steps.has(:rule(:yes, photo)) or steps.has(:rule(:yes, none)))
    and not (steps.has(:rule(:no, photo)) or steps.has(:rule(:no, none)))
}

test "what's typed matches a model, in any order of questions" (
  steps: List<Step>,
  order: List<Photo>,
) {
  make_files(["ann", "bob", "cat", "dan"])
  var review = collected(["ann", "bob", "cat"])
  for step in steps {
    match step {
      :rule(answer, photo) => _ = review.add_rule(answer, [:named(photo?.name else "*")])
      :choose(answer, photo) => if photo != :dan {
        review.pictures["/out/{photo.name}"].choice = answer
      }
      :retouch(photo) => io.save("/out/{photo.name}", "new")
    }
  }

  var expected = ""
  for at, photo in order {
    is_yes = photo != :dan and not order[..at].has(photo) and deserves_yes(photo, steps)
    expected += if is_yes { "y" } else { "n" }
  }

  expect typed(review, order.map(photo => "{photo.name}")) == expected
}

// The ways that a tool in /out may name /album/1950/NAME.tif.
table Naming         | prefix: Str    | suffix: Str {
  bare               | ""             | ".tif"
  subfolder          | "1950/"        | ".tif"
  here               | "./1950/"      | ".tif"
  parent             | "../1950/"     | ".tif"
  home               | "~/1950/"      | ".tif"
  shortened          | "19…/"         | "..."
  absolute           | "/album/1950/" | ".tif"
  absolute_shortened | "/album/…/"    | ".tif"
}

data Export { photo: Photo, naming: Naming }

test "a yes goes by the file that the tool writes, and never by its namesake" (
  drawn: List<Export>,
  retouched: List<Photo>,
  has_said_where: Bool,
) {
  for folder in ["/album/1950", "/out/1950", "/1950"] {
    make_files(Photo.all.map(photo => "{photo.name}.tif"), folder)
  }

  exports = Map.of(drawn, export => (export.photo, export.naming))
  shown_names: List<Text> =
    exports.map((photo, naming) => "{naming.prefix}{photo.name}{naming.suffix}")
  output_folder: Text? = if has_said_where { "/album" } else { none }
  review = all_approved(shown_names, Tool { ..fake_tool.tool(), output_folder })
  for photo in retouched { io.save("/album/1950/{photo.name}.tif", "retouched") }

  var expected = ""
  for photo, naming in exports {
    is_placed = has_said_where or naming is :absolute | :absolute_shortened
    expected += if is_placed and not retouched.has(photo) { "y" } else { "n" }
  }

  expect typed(review, shown_names) == expected
}

test "an alias gets a yes only as a whole path, though the file that it fits is approved" {
  name = each("WEDDIN~1.TIF", "mémé~12.t", "holida~1/dog.tif", "1950/scan~2")
  make_files([name])
  shown = each("", "./", "/out/") + name
  is_cut = each(false, true)
  tool = Tool {
    ..fake_tool.tool(),
    output_folder: each(none, some("/out")),
    gives_whole_names: each(false, true),
    cuts_names_at: if is_cut { shown.size } else { none },
  }

  // An older review holds the picture, whatever its options were.
  review = Review {
    ..all_approved([name], Tool { ..fake_tool.tool(), gives_whole_names: true }),
    tool,
  }

  // The fake disk has no /proc, so the tool's working folder isn't known.
  is_placed = tool.output_folder is not none or shown.starts_with("/")
  is_whole = tool.gives_whole_names and is_placed and not is_cut
  expect typed(review, [shown]) == if is_whole { "y" } else { "n" }
}

test "an alias in a longer reading doesn't leave its yes to the shorter one" {
  make_files(["1.tif", "holiday_1952/do overwrite 1.tif"])
  review = all_approved(["1.tif"])
  Exec.register_once("export", Script {
    steps: [:stdout("Replace HOLIDA~1/do overwrite 1.tif? [y/n] "), :read_until("\r")],
  })

  expect applied(review).1 == :exited(0)
  expect Exec.stdin_of(1) == "n\r"
}

// What a tool prints before a question.
table Lead | text: Str {
  nothing  | ""
  new_line | "\r\n"
  redraw   | "\r\u{1b}[K"
  log      | "exporting\r\n1\r\n2\r\n"
}

data Turn { photo: Photo, lead: Lead, is_awaited: Bool }

test "a tool that hands out answers in the order of its questions gets no wrong yes" (
  drawn: List<Turn>,
  approved: List<Photo>,
) {
  all_names: List<Text> = Photo.all.map(photo => "{photo.name}")
  make_files(all_names)
  var review = collected(all_names)
  for photo in approved { review.pictures["/out/{photo.name}"].choice = :yes }

  var steps = List<ScriptStep>(), expected = "", is_behind = false
  for photo, turn in Map.of(drawn, each_turn => (each_turn.photo, each_turn)) {
    steps.push(:stdout("{turn.lead.text}Overwrite {photo.name}? [y/n] "))
    if turn.is_awaited {
      steps.push(:read_until("\r"))
      expected += if approved.has(photo) and not is_behind { "y\r" } else { "n\r" }
    } else {
      is_behind = true
    }
  }

  Exec.register_once("export", Script { steps })
  expect applied(review).1 == :exited(0)
  expect Exec.stdin_of(1) == expected
}
