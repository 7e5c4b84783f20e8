// These tests run the real main on a simulated machine.
import exec { Script }
import server/scenarios { check_all_or_nothing, main_host, remove_file, run_command, write_file }
import ./exports { export, kept_copies, listed, refusal, start_export, succeed, with_album }
import ./own_files

with scenarios

test "a picture is replaced if it got a yes and the pass left it changed" {
  with_album(() => {
    _ = succeed("choose no c.tif")
    running = start_export(["a.tif", "c.tif"])
    if each(false, true) { remove_file("/out/a.tif") }
    expect running.wait_for_exit(1m) == 0

    write_file("/out/b.tif", "retouched")
    expect succeed("unrule 1") == "0 to replace, 2 to keep, 1 replaced.\n"
    expect listed("a.tif") == "done: replaced: rule 1"
    expect listed("b.tif") == "no: changed since the first pass"
    expect listed("c.tif") == "no: changed since the first pass"
  })
}

type End = interrupted | killed | power_lost

test "an export can be finished, however it ended" {
  with_album(() => {
    running = start_export(["a.tif"])
    match each(End.all) {
      :interrupted => running.signal(:int)
      :killed => running.signal(:kill)
      :power_lost => {
        main_host().power_loss()
        main_host().start()
      }
    }

    _ = running.wait_for_exit(1m)
    if each(false, true) { _ = succeed("choose yes a.tif") }
    expect listed("a.tif") == "done: replaced: rule 1" and listed("b.tif") == "yes: rule 1"

    again = export(["b.tif", "c.tif"])
    expect again.exit_code == 0 and again.stdout.starts_with("Typed 2 yes and 1 no.\n")
    expect again.stderr.contains("a.tif? [y/n] n  (already replaced)")
    expect succeed("list").ends_with("0 to replace, 0 to keep, 3 replaced.\n")
  })
}

test "whatever fails, a later decision doesn't lose what was replaced" {
  with_album(() => {
    _ = export(["a.tif"])
    check_all_or_nothing("choose no b.tif", reads: ["list"])
  })
}

test "a new review has nothing replaced" {
  with_album(() => {
    _ = export(["a.tif"])
    _ = succeed("collect --start-over --in /out export")
    expect listed("a.tif") == "no: undecided"
  })
}

test "just the originals that a pass replaces are kept, and it reports its own" {
  with_album(() => {
    expect export(["a.tif", "b.tif"]).stdout
      == "Typed 3 yes and 0 no.\nKept 2 originals (18 B), for undo.\n"
    expect export([]).stdout == "Typed 1 yes and 2 no.\n"
    expect export(["c.tif"], "apply --no-copies").stdout == "Typed 1 yes and 2 no.\n"
    expect listed("c.tif") == "done: replaced: rule 1"
    expect kept_copies() == ["old a.tif", "old b.tif"]
  })
}

test "the next command drops the copies that a killed pass didn't need" {
  with_album(() => {
    start_export(["a.tif"]).signal(:kill)
    _ = succeed("choose no c.tif")
    expect kept_copies() == ["old a.tif"]
    write_file("/out/b.tif", "retouched")
    expect listed("b.tif") == "no: changed since the first pass"
  })
}

test "a copy that has no note is only dropped if its picture is unchanged" {
  with_album(() => {
    write_file("{own_files.original(".seefirst", "/out/a.tif")}", "ol")
    write_file("{own_files.original(".seefirst", "/out/b.tif")}", "old b.tif")
    write_file("/out/b.tif", "exported")
    _ = succeed("undo --all")
    expect kept_copies() == ["old b.tif"]
  })
}

test "on a full disk a yes takes --no-copies" {
  with_album(() => {
    _ = succeed("choose no b.tif c.tif")
    main_host().edit_disk(disk => disk.free_bytes = 0)
    declined = run_command("apply")
    expect declined.exit_code == 1 and Exec.stdin_of(1) == "n\rn\rn\r"
    expect declined.stdout
      == "Approved, but not replaced\n  a.tif  no copy could be kept\nTyped 0 yes and 3 no.\n"
    expect kept_copies().is_empty()

    unnoted = run_command("apply --no-copies")
    expect Exec.stdin_of(2) == "y\rn\rn\r"
    expect unnoted.exit_code == 1 and unnoted.stderr.contains("can't note what was replaced")
  })
}

test "discard deletes the originals, and their pictures stay done" {
  with_album(() => {
    running = start_export(["a.tif", "b.tif"])
    if each(false, true) { running.signal(:kill) }
    _ = running.wait_for_exit(1m)
    expect succeed("discard") == "Discarded 2 originals (18 B).\n"
    expect kept_copies().is_empty()
    expect listed("a.tif") == "done: replaced: rule 1" and listed("c.tif") == "yes: rule 1"
    expect succeed("discard") == "Discarded 0 originals (0 B).\n"

    _ = succeed("unrule 1")
    _ = succeed("collect --in /out export")
  })
}

test "collect deletes the originals only if she says so, and it saves a review" {
  with_album(() => {
    _ = export(["a.tif"])
    _ = succeed("unrule 1")
    expect refusal("collect --in /out export").contains("--start-over")

    Exec.register("broken", Script { code: 3 })
    expect run_command("collect --start-over broken").exit_code == 1
    main_host().set_disk_fault(:full)
    _ = refusal("collect --start-over --in /out export")
    main_host().set_disk_fault(:ok)
    expect kept_copies() == ["old a.tif"] and listed("a.tif") == "done: replaced: rule 1"

    _ = succeed("collect --start-over --in /out export")
    expect kept_copies().is_empty()
  })
}
