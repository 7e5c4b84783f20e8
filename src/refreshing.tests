import exec { Script }
import server/scenarios {
  check_all_or_nothing, check_concurrent, read_file, run_command, write_file,
}
import ./exports { album, kept_copies, listed, start_export, succeed, with_album }
import ./fake_tool { asking }
import ./names { Question }
import ./own_files
import ./pictures { Answer, Numbering }
import ./replacements { Replacement }
import ./samples { review_of }

with scenarios

test "a picture that isn't asked about stays only for a choice or a kept original" {
  var earlier = review_of(["asked", "chosen", "kept", "discarded", "plain"])
  earlier.pictures["/out/chosen"].choice = each(Answer.all)
  for name in ["asked", "kept", "discarded"] {
    earlier.replaced["/out/{name}"] = Replacement {
      verdict: :ruled(:yes, [1]),
      has_original: name == "kept",
    }
  }

  review = merge(earlier, review_of(["new", "asked"]))
  expect review.pictures.keys() == ["/out/new", "/out/asked", "/out/chosen", "/out/kept"]
  expect review.dropped.keys() == ["/out/discarded", "/out/plain"]
  expect review.replaced == earlier.replaced
  expect review.pictures["/out/chosen"]
    == Picture { ..earlier.pictures["/out/chosen"], is_found: false }
}

test "a picture that has changed keeps the fingerprint that she reviewed" {
  var found = review_of(["a"])
  found.pictures["/out/a"].fingerprint.sha256 = "retouched"
  expect merge(review_of(["a"]), found) == review_of(["a"])
}

test "what's always declined, and whether the tool finished, go by the new pass" {
  var earlier = Review { ..review_of([]), is_complete: false, has_guessed_folder: true }
  var found = review_of([])
  earlier.unclear[Question { name: "a", folder: "/out", reach: :below }] = :repeated
  found.unclear[Question { name: "b", folder: "/out", reach: :below }] = :not_found
  expect merge(earlier, found) == found
}

test "a new picture forms a series with one that stays, asked about or not" {
  var earlier = review_of(["scan_1_600dpi"])
  earlier.pictures["/out/scan_1_600dpi"].choice = :no
  var asked: List<Text> = ["scan_2_600dpi"]
  if each(false, true) { asked.push("scan_1_600dpi") }
  expect merge(earlier, review_of(asked)).pictures
      .filter_map((_, picture) => copy picture.numbering)
    == [2, 1].map(number => Numbering { series: "scan_#_600dpi", number })
}

test "a picture keeps its number if a rule protects it by that" {
  var earlier = review_of(["roll1_5", "roll1_6"])
  _ = earlier.add_rule(:yes, [])
  _ = earlier.add_rule(:no, [:numbered(5, 5)])
  review = merge(earlier, review_of(["roll1_5", "roll1_6", "roll2_5", "roll3_5"]))
  expect decisions.settle(review.pictures["/out/roll1_5"], review.rules) == :conflict([1], [2])
  expect review.pictures["/out/roll2_5"].numbering == Numbering { series: "roll#_5", number: 2 }
}

// The rest run the real main on a simulated machine.
fn refresh(shown_names: List<Text>) -> Text {
  Exec.register_once("export", asking(shown_names))
  succeed("refresh")
}

test "new pictures join the list, and her rules and choices stay" {
  with_album(() => {
    _ = succeed("rule yes '*.tif'")
    _ = succeed("unrule 1")
    _ = succeed("choose no a.tif")
    for name in ["d.tif", "e.jpg"] { write_file("/out/{name}", "old") }
    expect refresh(["e.jpg", "lost.tif", "d.tif", "b.tif"]) == """
      Added
        yes  d.tif  rule 2
        no   e.jpg  undecided
      Dropped
        c.tif
      Rules
        2  yes  named '*.tif'  covers 3 files
      2 to replace, 2 to keep, 1 always declined.

      """
    expect Exec.stdin_of(1) == "n\rn\rn\rn\r"
    expect refresh(["a.tif", "b.tif", "d.tif", "e.jpg"])
      == "Rules\n  2  yes  named '*.tif'  covers 3 files\n2 to replace, 2 to keep.\n"

    Exec.register_once("export", asking(["a.tif", "b.tif", "c.tif", "d.tif", "e.jpg"]))
    _ = succeed("apply")
    expect Exec.stdin_of(3) == "n\ry\rn\ry\rn\r"
  })
}

test "a tool with nothing to ask has everything dropped, by name" {
  with_album(() => {
    _ = succeed("unrule 1")
    _ = refresh(["c.tif"])
    _ = refresh(album.reversed())
    expect refresh([]) == "Dropped\n  a.tif\n  b.tif\n  c.tif\n0 to replace, 0 to keep.\n"
  })
}

test "a picture that she has retouched still gets no" {
  with_album(() => {
    if each(false, true) { _ = succeed("choose yes a.tif") }
    write_file("/out/a.tif", "retouched")
    expect refresh(album)
      == "Rules\n  1  yes  named '*'  covers 3 files\n2 to replace, 1 to keep.\n"
    expect run_command("apply").exit_code == 1 and Exec.stdin_of(2) == "n\ry\ry\r"
  })
}

test "a retouched picture that's dropped and comes back still gets no" {
  with_album(() => {
    write_file("/out/a.tif", "retouched")
    Exec.register_once("export", Script { ..asking(["b.tif", "c.tif"]), code: 3 })
    expect succeed("refresh").starts_with("Dropped\n  a.tif\nRules")
    expect refresh(album).starts_with("Added\n  no  a.tif  changed since the first pass\nRules")
    expect run_command("apply").exit_code == 1 and Exec.stdin_of(3) == "n\ry\ry\r"
  })
}

test "a choice outlasts a question that's always declined, but doesn't answer it" {
  with_album(() => {
    _ = succeed("choose yes a.tif")
    expect refresh(album + ["a.tif", "b.tif"]).starts_with("Dropped\n  b.tif\nRules")
    expect succeed("apply") == "Typed 1 yes and 2 no.\n" and Exec.stdin_of(2) == "n\rn\ry\r"
    expect refresh(album).starts_with("Added\n  yes  b.tif  rule 1\nRules")
    expect listed("a.tif") == "yes: your choice"
  })
}

test "a picture that stays only for her yes is no, until a refresh finds it again" {
  with_album(() => {
    _ = succeed("choose yes a.tif")
    write_file("/out/1950/a.tif", "old")
    refreshed = run_command("refresh")
    expect refreshed.stdout.ends_with("2 to replace, 1 to keep, 1 always declined.\n")
    expect not refreshed.stderr.contains("seefirst:")
    expect listed("a.tif") == "no: not found by the last refresh"
    expect succeed("apply") == "Typed 2 yes and 1 no.\n"

    Exec.register("export", asking(["/out/a.tif"]))
    expect not run_command("refresh").stderr.contains("seefirst:")
    expect listed("a.tif") == "yes: your choice"
  })
}

test "she's told if another series changes a picture's answer" {
  with_album(() => {
    scans: List<Text> = ["scan_1_600dpi", "scan_2_600dpi"]
    for name in scans { write_file("/out/{name}", "old") }
    _ = succeed("rule no '*' --numbers 1")
    expect refresh([scans[0]]).starts_with("Added\n  yes  scan_1_600dpi  rule 1\n")
    Exec.register("export", asking(scans))
    expect run_command("refresh").stderr.ends_with(
      "changes their answers\n  no  scan_1_600dpi  conflict: yes by rule 1, no by rule 2\n"
    )
    expect not run_command("refresh").stderr.contains("seefirst:")
  })
}

test "a tool's error only stops a refresh if it asked nothing" {
  with_album(() => {
    _ = succeed("choose no a.tif")
    before = read_file(".seefirst/review.json")
    Exec.register_once("export", Script { code: 3 })
    failed = run_command("refresh")
    expect failed.exit_code == 1 and failed.stdout == ""
    expect read_file(".seefirst/review.json") == before

    Exec.register_once("export", Script { ..asking(["b.tif"]), code: 3 })
    expect succeed("refresh").starts_with("Dropped\n  c.tif\nRules")
  })
}

// Runs a scene in which a pass has replaced a.tif, and the tool now asks about b.tif and d.tif.
fn after_export(is_killed: Bool, scene: fn()) {
  with_album(() => {
    running = start_export(["a.tif"])
    if is_killed { running.signal(:kill) }
    _ = running.wait_for_exit(1m)
    write_file("/out/d.tif", "old")
    Exec.register("export", asking(["b.tif", "d.tif"]))
    scene()
  })
}

test "an original can still be put back, though its picture is no longer asked about" {
  after_export(is_killed: each(false, true), () => {
    expect succeed("refresh").ends_with("covers 3 files\n2 to replace, 0 to keep, 1 replaced.\n")
    expect listed("a.tif") == "done: replaced: rule 1" and kept_copies() == ["old a.tif"]
    expect succeed("undo --all") == "Put back 1 picture.\n"
    expect read_file("/out/a.tif") == "old a.tif"
  })
}

test "a replaced picture that's dropped is still done when it comes back, until a new collect" {
  after_export(is_killed: false, () => {
    _ = succeed("discard")
    expect succeed("refresh").contains("Dropped\n  a.tif\n")
    expect refresh(["a.tif"]).starts_with("Added\n  done  a.tif  replaced: rule 1\n")
    _ = succeed("refresh")
    _ = succeed("collect --start-over --in /out export")
    expect refresh(["a.tif"]).starts_with("Added\n  no  a.tif  undecided\n")
  })
}

// An error can rightly change the new review: the tool may exit between its questions, and a file
// may be unreadable. So errors are left to the next two tests.
test "a kill or a power cut leaves the old review or the whole new one" {
  set_time_limit(120s)
  after_export(is_killed: each(false, true), () => {
    check_all_or_nothing("refresh", reads: ["list"], except: [:error])
  })
}

test "a failing disk leaves the old review or the whole new one" {
  set_time_limit(120s)
  after_export(is_killed: false, () => {
    Exec.register("export", asking([]))
    check_all_or_nothing("refresh", reads: ["list"])
  })
}

test "whatever fails, a refresh loses no rule, choice or original" {
  set_time_limit(120s)
  with_album(() => {
    _ = succeed("choose no c.tif")
    start_export(["a.tif"]).signal(:kill)
    Exec.register("export", asking(["b.tif", "c.tif"]))
    simulate(() => _ = run_command("refresh"))

    expect succeed("list").contains("1  yes  named '*'") and listed("c.tif") == "no: your choice"
    expect succeed("undo a.tif") == "Put back 1 picture.\n"
    expect read_file("/out/a.tif") == "old a.tif"
  })
}

test "a dropped picture leaves no copy that a killed pass didn't get to note" {
  with_album(() => {
    write_file("{own_files.original(".seefirst", "/out/a.tif")}", "ol")
    _ = refresh(["b.tif"])
    expect kept_copies().is_empty()
  })
}

test "a decision that's made during a refresh isn't lost" {
  set_time_limit(120s)
  after_export(is_killed: false, () => {
    check_concurrent("refresh", "choose no b.tif", reads: ["list"], busy: ["in use"])
  })
}
