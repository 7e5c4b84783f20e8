// These tests run the real main on a simulated machine.
import tasks
import server/scenarios {
  CommandResult, check_concurrent, main_host, read_file, remove_file, run_command, start_command,
  write_file,
}
import ./exports {
  contents_of, export, kept_copies, listed, refusal, start_export, succeed, with_album,
}

with scenarios

test "a picture that's put back is unchanged and declined, and can be approved again" {
  with_album(() => {
    for _ in 0..2 {
      _ = export(["a.tif"])
      expect succeed("undo a.tif /out/a.tif") == "Put back 1 picture.\n"
      expect read_file("/out/a.tif") == "old a.tif" and listed("a.tif") == "no: your choice"
      expect kept_copies().is_empty()
      _ = succeed("choose yes a.tif")
    }

    expect succeed("undo --all") == "Put back 0 pictures.\n"
    _ = succeed("discard")
    _ = succeed("collect --start-over --in /out export")
    expect contents_of("undone") == ["exported a.tif", "exported a.tif"]
  })
}

test "those that aren't put back are listed once each, by name, and left alone" {
  with_album(() => {
    _ = export(["a.tif", "b.tif"])
    if each(false, true) { _ = export(["c.tif"], "apply --no-copies") }
    write_file("/out/b.tif", "retouched")
    kept: Text = "{own_files.original(".seefirst", "/out/a.tif")}"
    if each(false, true) { remove_file(kept) } else { write_file(kept, "old b.tif") }

    stdout = """
      Not put back
        a.tif  its copy is damaged or missing
        b.tif  changed since it was replaced
        c.tif  no original was kept
      Put back 0 pictures.

      """
    expect run_command("undo c.tif b.tif a.tif b.tif") == CommandResult { exit_code: 1, stdout }
    expect read_file("/out/a.tif") == "exported a.tif" and read_file("/out/b.tif") == "retouched"

    remove_file("/out/b.tif")
    expect succeed("undo b.tif") == "Put back 1 picture.\n"
    expect read_file("/out/b.tif") == "old b.tif" and contents_of("undone").is_empty()
  })
}

test "a mistake or a running pass is refused, and nothing is put back" {
  with_album(() => {
    running = start_export(["a.tif"])
    running.signal(:stop)
    expect refusal("undo --all").contains("in use")
    running.signal(:cont)
    _ = running.wait_for_exit(1m)

    expect refusal("undo a.tif nobody.tif").contains("isn't one of the files")
    expect refusal("undo").contains("either")
    expect refusal("undo --all a.tif").contains("either")
    expect read_file("/out/a.tif") == "exported a.tif" and kept_copies() == ["old a.tif"]
  })
}

test "after a killed pass the original goes back anyway, even if another pass came between" {
  with_album(() => {
    start_export(["a.tif"]).signal(:kill)
    if each(false, true) { _ = export([]) }
    write_file("/out/a.tif", "retouched")
    expect succeed("undo --all") == "Put back 1 picture.\n"
    expect read_file("/out/a.tif") == "old a.tif"
    expect contents_of("undone") == ["retouched"] and kept_copies().is_empty()
  })
}

test "undo takes turns with other commands" {
  with_album(() => {
    _ = export(["a.tif"])
    other = each("undo --all", "discard", "choose yes a.tif")
    check_concurrent("undo --all", other, reads: ["list"], busy: ["in use"])
  })
}

test "whatever fails, undo loses no picture, and another one finishes its work" {
  with_album(() => {
    _ = export(["a.tif", "b.tif"])
    remove_file("/out/b.tif")
    simulate(() => _ = run_command("undo --all"))

    is_back = read_file("/out/a.tif") == "old a.tif"
    expect is_back or read_file("/out/a.tif") == "exported a.tif"
    expect not is_back or contents_of("undone") == ["exported a.tif"]
    expect (read_file("/out/b.tif") else "old b.tif") == "old b.tif"

    _ = succeed("undo --all")
    main_host().power_loss()
    main_host().start()
    for name in ["a.tif", "b.tif"] {
      expect read_file("/out/{name}") == "old {name}" and listed(name) == "no: your choice"
    }

    expect Set.of(contents_of("undone")).keys() == ["exported a.tif"]
  })
}

test "a picture that she saves while undo is copying isn't lost" {
  with_album(() => {
    _ = export(["a.tif"])
    if each(false, true) { remove_file("/out/a.tif") }
    main_host().set_disk_fault(:slow(1s))
    running = start_command("undo --all")
    _ = tasks.sleep(500ms + 1s * each(0..20))
    write_file("/out/a.tif", "retouched")
    _ = running.wait_for_exit(1m)
    expect read_file("/out/a.tif") == "retouched" or contents_of("undone").has("retouched")
  })
}
