// Scenes for the real main on a simulated machine. Its tool can't write, so the test does that.
import tasks
import server/scenarios {
  CommandResult, HostProcess, main_host, run_command, start_command, write_file,
}
import ./fake_tool { asking }
import ./main

with scenarios

pub const album: List<Text> = ["a.tif", "b.tif", "c.tif"]

// Runs a scene after a first pass that asked about each of these files in /out, in turn. They're
// given by name and contents, and the scene gets what `collect` printed.
pub fn with_collected(files: List<(Text, Text)>, scene: fn(Text)) {
  scenarios.run(main.main, autostart: false, () => {
    for (name, contents) in files { write_file("/out/{name}", contents) }
    Exec.register("export", asking(files.map(((name, _)) => copy name)))
    scene(succeed("collect --in /out export --all"))
  })
}

// Runs a scene in which the album has been collected, and rule 1 approves all of it.
pub fn with_album(scene: fn()) {
  with_collected(album.map(name => (copy name, "old {name}")), _ => {
    _ = succeed("rule yes '*'")
    scene()
  })
}

// Returns a second pass whose tool has had all its answers, and has written these files.
pub fn start_export(written: List<Text>, command: Str = "apply") -> HostProcess {
  var script = asking(album)
  script.steps.push(:sleep(5s))
  Exec.register_once("export", script)
  running = start_command(command)
  _ = tasks.sleep(3s)
  for name in written { write_file("/out/{name}", "exported {name}") }
  running
}

pub fn export(written: List<Text>, command: Str = "apply") -> CommandResult {
  running = start_export(written, command)
  exit_code = running.wait_for_exit(1m) else panic("the tool ends")
  CommandResult { exit_code, stdout: running.stdout(), stderr: running.stderr() }
}

pub fn succeed(command: Str) -> Text {
  outcome = run_command(command)
  expect outcome.exit_code == 0
  outcome.stdout
}

pub fn refusal(command: Str) -> Text {
  outcome = run_command(command)
  expect outcome.exit_code == 2
  outcome.stderr
}

// Returns the answer and the reason that the list gives for a file.
pub fn listed(name: Str) -> Text {
  list = succeed("list")
  row = copy list.lines().first_where(line => line.words().get(1) == name) else return "unlisted"
  cells = row.trim().split_text("  ")
  "{cells[0]}: {cells[cells.size - 1]}"
}

// Returns what the files below this part of the review's folder hold, sorted.
pub fn contents_of(part: Str) -> List<Text> {
  main_host().edit_disk(disk => {
    var found = List<Text>()
    for path, bytes in disk.files {
      if path.contains(".seefirst/{part}/") { found.push(bytes.utf8_lossy()) }
    }

    found.sorted()
  })
}

pub fn kept_copies() -> List<Text> { contents_of("seefirst-originals") }
