// These tests run the real main on a simulated machine.
import exec { Script }
import tasks
import server/scenarios {
  check_all_or_nothing, check_concurrent, run_command, read_file, start_command, write_file,
}
import ./exports { listed, refusal, succeed, with_collected }
import ./fake_tool { asking }

with scenarios

// Runs a scene in which two scans and gran.jpg have been collected, and nothing is decided.
fn with_scans(scene: fn()) {
  with_collected([("scan_2.tif", "second"), ("gran.jpg", ""), ("scan_1.tif", "one")], printed => {
    expect printed.contains("Series scan_#.tif, numbered 1-2")
    scene()
  })
}

test "the first pass declines everything, and saves the list" {
  with_scans(() => {
    expect Exec.calls == [["export", "--all"]]
    expect Exec.stdin_of(0) == "n\rn\rn\r"
    expect listed("gran.jpg") == "no: undecided"
  })
}

test "the list shows that a file has changed" {
  with_scans(() => {
    write_file("/out/gran.jpg", "retouched")
    expect listed("gran.jpg") == "no: changed since the first pass"
  })
}

test "a tool that fails before it asks anything leaves the earlier review" {
  with_scans(() => {
    Exec.register("broken", Script { code: 3 })
    expect run_command("collect broken").exit_code == 1
    expect listed("gran.jpg") == "no: undecided"
  })
}

test "a file that isn't a review is never replaced" {
  with_scans(() => {
    write_file(".seefirst/review.json", "notes")
    expect refusal("collect --start-over export").contains("isn't a review")
    expect read_file(".seefirst/review.json") == "notes"
  })
}

test "mistakes on the command line are refused" {
  with_scans(() => {
    expect refusal("--review elsewhere list").contains("there's no review in elsewhere")
    expect refusal("--review elsewhere refresh").contains("begin with `seefirst collect`")
    expect refusal("collect --no Y export").contains("have to differ")
    expect refusal("collect --no 'n\ny' export").contains("control characters")
    expect refusal("collect --question Replace? export").contains("for the file's name")
    expect refusal("collect --in /out/gran.jpg export").contains("folder")
    expect Exec.calls.size == 1
  })
}

test "rules and choices settle the list, and can be taken back" {
  with_scans(() => {
    expect succeed("rule yes '*.tif'").ends_with("covers 2 files\n2 to replace, 1 to keep.\n")
    _ = succeed("rule no 'scan_*' --numbers 2")
    expect listed("scan_1.tif") == "yes: rule 1"
    expect listed("scan_2.tif") == "no: conflict: yes by rule 1, no by rule 2"

    _ = succeed("choose yes scan_2.tif /out/gran.jpg")
    _ = succeed("choose no scan_1.tif")
    expect listed("scan_1.tif") == "no: your choice"
    expect listed("scan_2.tif") == "yes: your choice"

    _ = succeed("unchoose scan_1.tif scan_2.tif")
    _ = succeed("unrule 1")
    expect listed("scan_1.tif") == "no: undecided"
    expect listed("scan_2.tif") == "no: rule 2"
    expect listed("gran.jpg") == "yes: your choice"
  })
}

test "a rule can go by size and by date" {
  with_scans(() => {
    expect succeed("rule yes '*' --larger-than 3 --smaller-than 1kB").contains("covers 1 file\n")
    expect listed("scan_2.tif") == "yes: rule 1"
    _ = succeed("rule no '*' --since 9000-01-01")
    _ = succeed("rule yes '*' --before 9000-01-01")
    expect listed("gran.jpg") == "yes: rule 3"
  })
}

test "a decision with a mistake in it changes nothing" {
  with_scans(() => {
    expect refusal("choose yes gran.jpg nobody.jpg").contains(`"nobody.jpg" isn't one of the files`)
    expect refusal("unrule 1").contains("there's no rule 1")
    expect refusal("rule yes '*' --numbers 9-1").contains("10-40")
    expect refusal("rule yes '*' --larger-than big").contains("20MB")
    expect listed("gran.jpg") == "no: undecided"
  })
}

test "collecting again discards decisions only if she says so" {
  with_scans(() => {
    _ = succeed(each("choose yes gran.jpg", "rule yes '*'"))
    expect refusal("collect --in /out export").contains("--start-over")
    expect listed("gran.jpg").starts_with("yes")
    _ = succeed("collect --start-over --in /out export")
    expect listed("gran.jpg") == "no: undecided"
  })
}

test "two decisions at once are both kept" {
  with_scans(() => check_concurrent("rule yes '*'", "choose no gran.jpg", reads: ["list"], busy: [
    "in use",
  ]))
}

test "whatever fails, a decision is saved whole or not at all" {
  with_scans(() => check_all_or_nothing("choose yes gran.jpg scan_1.tif", reads: ["list"]))
}

test "the second pass types her decisions, and reports one that it couldn't" {
  with_scans(() => {
    _ = succeed("rule yes '*.tif'")
    Exec.register_once("export", asking(["scan_1.tif", "scan_2.tif", "gran.jpg"]))
    expect succeed("apply") == "Typed 2 yes and 1 no.\n"
    expect Exec.stdin_of(1) == "y\ry\rn\r"

    write_file("/out/scan_2.tif", "retouched")
    Exec.register_once("export", asking(["scan_2.tif"]))
    again = run_command("apply")
    expect again.exit_code == 1
    expect again.stdout == """
      Approved, but not replaced
        scan_2.tif  changed since the first pass
        scan_1.tif  no question was clearly about it
      Typed 0 yes and 1 no.

      """
  })
}

test "while the tool runs, the review can be read but not changed or run again" {
  with_scans(() => {
    Exec.register_once("export", Script { steps: [:sleep(20s)] })
    running = start_command(each("apply", "refresh"))
    _ = tasks.sleep(1s)
    for command in ["choose yes gran.jpg", "apply", "collect export", "discard", "refresh"] {
      expect refusal(command).contains("in use")
    }

    expect listed("gran.jpg") == "no: undecided"
    expect running.wait_for_exit(1m) == 0
  })
}

test "questions that give no folder are saved as always declined, with one piece of advice" {
  with_scans(() => {
    Exec.register_once("export", asking(["gran.jpg", "./gran.jpg", "../out/scan…"]))
    list = succeed("collect export")
    expect succeed("list") == list
    expect list.count("collect again with --in, or with --whole-names") == 1
    expect list.ends_with("""
      Always declined
        no  gran.jpg      the question doesn't say which folder
        no  ./gran.jpg    the question doesn't say which folder
        no  ../out/scan…  the question doesn't say which folder

      0 to replace, 0 to keep, 3 always declined.

      """)
    expect refusal("choose yes /out/gran.jpg").contains("isn't one of the files")
  })
}

table Photo | file: Str {
  first     | "scan_1.tif"
  second    | "scan_2.tif"
  gran      | "gran.jpg"
}

table Scope | words: Str             | photos: [Photo] {
  all       | "'*'"                  | [:first, :second, :gran]
  scans     | "'*.tif'"              | [:first, :second]
  numbered  | "'*' --numbers 2-9"    | [:second]
  small     | "'*' --smaller-than 4" | [:first, :gran]
}

type Step =
  | rule(Answer, Scope)
  | unrule_oldest
  | choose(Answer, Photo)
  | unchoose(Photo)
  | retouch(Photo)
  | refresh(left_out: Photo?)

type Steps = List<Step> where it.size <= 8

data ModelRule { number: Int, answer: Answer, scope: Scope }

// The spec's words, with none of the program's code.
data Model {
  rules: List<ModelRule> = [],
  choices: Map<Photo, Answer> = Map(),
  retouched: Set<Photo> = Set(),  // since it was first put on the list
  dropped: Set<Photo> = Set(),
  not_found: Photo? = none,  // by the last refresh
}

// Takes the step in the program too.
fn Model.follow(edit self, step: Step) {
  match step {
    :rule(answer, scope) => {
      _ = succeed("rule {answer.name} {scope.words}")
      @rules.push(ModelRule { number: (@rules.last()?.number else 0) + 1, answer, scope })
    }
    :unrule_oldest => if not @rules.is_empty() { _ = succeed("unrule {@rules.remove(0).number}") }
    :choose(_, photo) | :unchoose(photo) if @dropped.has(photo) =>
      _ = refusal("unchoose {photo.file}")
    :choose(answer, photo) => {
      _ = succeed("choose {answer.name} {photo.file}")
      @choices[photo] = answer
    }
    :unchoose(photo) => {
      _ = succeed("unchoose {photo.file}")
      _ = @choices.swap_remove(photo)
    }
    :retouch(photo) => {
      path = "/out/{photo.file}"
      write_file(path, "{read_file(path) else panic("no photo is removed")} retouched")
      @retouched.add(photo)
    }
    :refresh(left_out) => {
      asked = Photo.all.filter(photo => photo != left_out)
      Exec.register_once("export", asking(asked.map(photo => copy photo.file)))
      _ = succeed("refresh")
      expect Exec.stdin_of(Exec.calls.size - 1) == "n\r".repeat(asked.size)
      if left_out is some(photo) and not @choices.has(photo) { @dropped.add(photo) }
      @not_found = left_out
      for photo in asked { _ = @dropped.swap_remove(photo) }
    }
  }
}

fn Model.rules_saying(self, answer: Answer, photo: Photo) -> Text? {
  numbers = @rules
    .filter(rule => rule.answer == answer and rule.scope.photos.has(photo))
    .map(rule => "{rule.number}")
  match numbers {
    [] => none
    [only] => "rule {only}"
    else => "rules {numbers.join(" and ")}"
  }
}

const not_found = "not found by the last refresh"

fn Model.decision(self, photo: Photo) -> (Answer, Text) {
  wish = @wish(photo)
  if wish.0 == :yes and @not_found == photo { (:no, not_found) } else { wish }
}

fn Model.wish(self, photo: Photo) -> (Answer, Text) {
  if @dropped.has(photo) { return (:no, "not in the review") }
  if @choices.get(photo) is some(choice) { return (choice, "your choice") }
  match (@rules_saying(:yes, photo), @rules_saying(:no, photo)) {
    (some(yes), some(no)) => (:no, "conflict: yes by {yes}, no by {no}")
    (some(yes), none) => (:yes, yes)
    (none, some(no)) => (:no, no)
    (none, none) => (:no, "undecided")
  }
}

test "the list and the second pass both agree with a model" (steps: Steps, is_reversed: Bool) {
  check_against_model(steps, is_reversed)
}

// Drawn steps are seldom all about one picture.
test "they agree with it whatever is done to a picture before and after a refresh that misses it" {
  steps: List<Step> = [
    :choose(:yes, :gran),
    :choose(:no, :gran),
    :unchoose(:gran),
    :retouch(:gran),
    :refresh(none),
  ]
  check_against_model([:rule(:yes, :all), each(steps), :refresh(:gran), each(steps)], false)
}

fn check_against_model(steps: List<Step>, is_reversed: Bool) {
  with_scans(() => {
    var model = Model {}
    for step in steps { model.follow(step) }

    order: List<Photo> = if is_reversed { Photo.all.reversed() } else { copy Photo.all }
    var keys = "", shown = "", exit_code = 0
    for photo in order {
      (decided, why) = model.decision(photo)
      is_changed = model.retouched.has(photo)
      changed = "changed since the first pass"
      expect listed(photo.file)
        == if model.dropped.has(photo) {
          "unlisted"
        } else if is_changed and why != not_found {
          "no: {changed}"
        } else {
          "{decided.name}: {why}"
        }

      is_missed = decided == :yes and is_changed
      key = if decided == :yes and not is_changed { "y" } else { "n" }
      keys += "{key}\r"
      shown += "Overwrite {photo.file}? [y/n] {key}  ({if is_missed { changed } else { why[..] }})\n"
      if is_missed { exit_code = 1 }
    }

    expect succeed("list").contains("\n{keys.count("y")} to replace, ")
    Exec.register_once("export", asking(order.map(photo => copy photo.file)))
    applied = run_command("apply")
    expect Exec.stdin_of(Exec.calls.size - 1) == keys
    expect applied.stderr == shown and applied.exit_code == exit_code
  })
}

// `is_late` puts a question before this one that gets no answer.
data Turn { photo: Photo, has_folder: Bool, is_late: Bool }
type Turns = List<Turn> where it.size <= 8

test "just the pictures that are asked about again after their yes are reported" (
  drawn: Turns,
  is_gran_kept: Bool,
) {
  with_scans(() => {
    _ = succeed(if is_gran_kept { "rule yes '*.tif'" } else { "rule yes '*'" })
    var script = asking(Photo.all.map(photo => copy photo.file))
    for turn in drawn {
      if turn.is_late {
        script.steps.push(:stdout("Overwrite other? [y/n] timed out\n"))
      }

      folder = if turn.has_folder { "/out/" } else { "" }
      script.steps.append(asking([folder + turn.photo.file]).steps)
    }

    listed_order: List<Photo> = [:second, :gran, :first]
    expected = listed_order
      .filter(
        photo => drawn.any(turn => turn.photo == photo) and not (photo == :gran and is_gran_kept)
      )
      .map(photo => "{photo.file} asked about again after its yes")

    Exec.register_once("export", script)
    applied = run_command("apply")
    expect applied.exit_code == if expected.is_empty() { 0 } else { 1 }
    rows = applied.stdout.lines().filter(line => line.starts_with("  "))
    expect rows.map(row => row.words().list().join(" ")) == expected
  })
}
