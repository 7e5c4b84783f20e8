// These tests run the real main on a simulated machine.
import exec { Script }
import server/scenarios { run_command, read_file, write_file }
import ./fake_tool { asking }

with scenarios

// Runs a scene in which the first pass has been made.
fn with_review(scene: fn()) {
  scenarios.run(
    main,
    autostart: false,
    files: [("/out/scan_1.tif", "one"), ("/out/scan_2.tif", "second"), ("/out/gran.jpg", "")],
    () => {
      Exec.register("export", asking(["scan_2.tif", "gran.jpg", "scan_1.tif"]))
      expect succeed("collect --in /out export --all").contains("Series scan_#.tif, numbered 1-2")
      scene()
    },
  )
}

fn succeed(command: Str) -> Text {
  outcome = run_command(command)
  expect outcome.exit_code == 0
  outcome.stdout
}

fn refusal(command: Str) -> Text {
  outcome = run_command(command)
  expect outcome.exit_code == 2
  outcome.stderr
}

// Returns the answer and the reason that the list gives for a file.
fn listed(name: Str) -> Text {
  list = succeed("list")
  row = copy list.lines().first_where(line => line.words().get(1) == name) else return "unlisted"
  cells = row.trim().split_text("  ")
  "{cells[0]}: {cells[cells.size - 1]}"
}

test "the first pass declines everything, and saves the list" {
  with_review(() => {
    expect Exec.calls == [["export", "--all"]]
    expect Exec.stdin_of(0) == "n\rn\rn\r"
    expect listed("gran.jpg") == "no: undecided"
  })
}

test "the list shows that a file has changed" {
  with_review(() => {
    write_file("/out/gran.jpg", "retouched")
    expect listed("gran.jpg") == "no: changed since the first pass"
  })
}

test "a tool that fails before it asks anything leaves the earlier review" {
  with_review(() => {
    Exec.register("broken", Script { code: 3 })
    expect run_command("collect broken").exit_code == 1
    expect listed("gran.jpg") == "no: undecided"
  })
}

test "a file that isn't a review is never replaced" {
  with_review(() => {
    write_file(".seefirst/review.json", "notes")
    expect refusal("collect --start-over export").contains("isn't a review")
    expect read_file(".seefirst/review.json") == "notes"
  })
}

test "mistakes on the command line are refused" {
  with_review(() => {
    expect refusal("--review elsewhere list").contains("there's no review in elsewhere")
    expect refusal("collect --no Y export").contains("have to differ")
    expect refusal("collect --no 'n\ny' export").contains("control characters")
    expect refusal("collect --question Replace? export").contains("for the file's name")
    expect refusal("collect --in /out/gran.jpg export").contains("folder")
    expect Exec.calls.size == 1
  })
}
