// These tests run the real main on a simulated machine, and watch the whole of its disk.
import server/scenarios { main_host, run_command }
import ./exports { start_export, succeed, with_album }

with scenarios

const confined_commands: List<Text> = [
  "collect --in /out export",
  "collect --start-over --in /out export",
  "refresh",
  "list",
  "rule no 'b*'",
  "unrule 1",
  "choose no b.tif",
  "unchoose b.tif",
  "apply",
  "apply --no-copies",
  "discard",
]

// Returns each file's contents, and none for each folder, by path.
fn outside_review() -> Map<Text, Text?> {
  main_host().edit_disk(machine => {
    var found = Map<Text, Text?>()
    for path, _ in machine.folders { found[path] = none }
    for path, bytes in machine.files { found[path] = bytes.utf8_lossy() }
    found.retain((path, _) => path.cut('/').0 != ".seefirst")
    found
  })
}

test "nothing but undo writes outside the review's folder" {
  with_album(() => {
    var expected = outside_review()
    expect expected.keys().sorted() == ["/out", "/out/a.tif", "/out/b.tif", "/out/c.tif", "data"]

    // An earlier pass leaves the command notes and copies to deal with.
    if each(false, true) {
      running = start_export(["a.tif"])
      if each(false, true) { running.signal(:kill) }
      _ = running.wait_for_exit(1m)
      expected["/out/a.tif"] = "exported a.tif"
    }

    _ = run_command(each(confined_commands))
    expect outside_review() == expected
  })
}

test "no command is left out of that test, but for undo" {
  with_album(() => {
    offered = succeed("--help")
      .lines()
      .filter(line => line.starts_with("  "))
      .filter_map(line => line.words().first().map(word => copy word))
    tried = confined_commands.map(command => copy command.cut(' ').0)
    expect offered.filter(word => not word.starts_with("-") and not tried.has(word)) == ["undo"]
  })
}
