#!/usr/bin/env python3
"""Putting originals back, on a real disk."""
import os
import shutil
import signal
from pathlib import Path

from harness import ASK, case, expect_in, make, output_of, replaced, seefirst, signaled


def approve_all(script, *options):
    seefirst("collect", "--start-over", *options, "sh", "-c", ASK + script)
    return output_of("rule", "yes", "*")


def undone():
    files = (path for path in Path(".seefirst/undone").rglob("*") if path.is_file())
    return sorted((path.name, path.read_text()) for path in files)


def state(path):
    found = os.stat(path)
    return Path(path).read_text(), found.st_mtime_ns, found.st_mode


@case
def a_picture_goes_back_after_each_export_unless_it_was_retouched_or_never_replaced():
    for name, contents in zip("abcd", ["aunt\n", "bride\n", "cousin\n", "dog\n"]):
        make("album", [f"{name}.tif"], contents)
    script = "for n in a b c; do ask $n.tif album/$n.tif; done; ask d.tif /dev/null"
    rules = "Rules\n  1  yes  named '*'  covers 4 files\n"
    assert approve_all(script, "--in", ".") == rules + "4 to replace, 0 to keep.\n"
    assert output_of("apply") == "Typed 4 yes and 0 no.\nKept 3 originals (18 B), for undo.\n"

    make("album", ["b.tif"], "retouched\n")
    table = "Not put back\n  album/b.tif  changed since it was replaced\n"
    assert output_of("undo", "album/d.tif", "album/a.tif", "album/b.tif", code=1) == (
        table + "  album/d.tif  no original was kept\nPut back 1 picture.\n"
    )
    assert output_of("apply") == "Typed 1 yes and 3 no.\n"
    chosen = output_of("choose", "yes", "album/a.tif")
    assert chosen == rules + "2 to replace, 0 to keep, 2 replaced.\n"
    assert output_of("apply") == "Typed 2 yes and 2 no.\nKept 1 original (5 B), for undo.\n"
    assert output_of("undo", "--all", code=1) == table + "Put back 2 pictures.\n"


@case
def after_mv_each_original_is_back_exactly_and_each_export_is_kept():
    names = ["a", "1950/a", "x" * 255, "a\nb", os.fsdecode(b"\xe9")]
    make("in", names, "new")
    for number, (name, mode) in enumerate(zip(names, [0o600, 0o666, 0o640, 0o2755, 0o644])):
        make("out", [name], str(number) * number)
        os.chmod(f"out/{name}", mode)
        os.utime(f"out/{name}", ns=(0, 10**18 + number))
    before = [state(f"out/{name}") for name in names]

    approve_all('cd in; find . -type f -exec mv -i {} ../out/{} ";"')
    seefirst("apply")
    assert replaced() == sorted(names) and replaced("in") == []
    assert output_of("undo", "--all") == "Put back 5 pictures.\n"
    assert [state(f"out/{name}") for name in names] == before
    assert undone() == sorted((Path(name).name, "new") for name in names)
    assert len(os.listdir("out")) == 5


@case
def an_edit_is_left_alone_though_its_size_and_date_are_the_same():
    make("out", "a")
    approve_all("ask a out/a", "--in", "out")
    seefirst("apply")
    date = os.stat("out/a").st_mtime_ns
    make("out", "a", "NEW")
    os.utime("out/a", ns=(date, date))
    expect_in(output_of("undo", "a", code=1), "a  changed since it was replaced")
    assert Path("out/a").read_text() == "NEW"


@case
def an_original_goes_back_only_to_its_own_folder():
    make("out", ["1950/a"])
    approve_all("ask a out/1950/a", "--in", "out")
    seefirst("apply")
    os.rename("out/1950", "moved")
    expect_in(output_of("undo", "--all", code=1), "out/1950: no such file or folder")

    os.mkdir("empty")
    for target in ["../moved", "../empty"]:
        os.symlink(target, "out/1950")
        expect_in(output_of("undo", "--all", code=1), "1950/a  changed since it was replaced")
        os.remove("out/1950")

    os.mkdir("out/1950")
    os.symlink("../../moved/a", "out/1950/a")
    expect_in(output_of("undo", "out/1950/a", code=1), "1950/a  changed since it was replaced")
    assert replaced("moved") == ["a"] and os.listdir("empty") == []

    os.remove("out/1950/a")
    seefirst("undo", "out/1950/a")
    assert Path("out/1950/a").read_text() == "old"


@case
def an_export_stays_if_it_cannot_be_kept_or_is_still_being_written():
    make("out", "a")
    approve_all("ask a out/a", "--in", "out")
    seefirst("apply")
    with open("out/a", "a"):
        expect_in(output_of("undo", "a", code=1), "Not put back")
    make(".seefirst", ["undone"])
    expect_in(output_of("undo", "a", code=1), ".seefirst/undone")
    assert replaced() == os.listdir("out") == ["a"]

    os.remove(".seefirst/undone")
    seefirst("undo", "a")
    assert undone() == [("a", "new")]


@case
def read_only_pictures_go_back_though_the_review_has_moved():
    make("out", "a")
    os.chmod("out/a", 0o400)
    before = state("out/a")
    approve_all("ask a new; if [ $a = y ]; then chmod 444 new; mv -f new out/a; fi", "--in", "out")
    seefirst("apply")
    shutil.move(".seefirst", "moved")
    seefirst("--review", "moved", "undo", "--all")
    assert state("out/a") == before


@case
def a_tool_that_outlives_a_killed_pass_is_waited_for():
    make("out", "a")
    script = """
    trap '' TERM; ask a /dev/null
    if [ $a = y ]; then (echo ready; sleep 2; printf new >out/a) & fi
    """
    approve_all(script, "--in", "out")
    signaled(signal.SIGKILL, "apply")
    assert output_of("undo", "--all") == "Put back 1 picture.\n"
    assert Path("out/a").read_text() == "old" and undone() == [("a", "new")]
