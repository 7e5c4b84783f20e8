#!/usr/bin/env python3
"""Refreshing after the tool's path to the album has come to lead elsewhere."""
import os
import subprocess
import tempfile
from pathlib import Path

from harness import ASK, case, check_each, checked_run, expect_in, make, output_of, seefirst


def shell(script):
    subprocess.run(["sh", "-ec", script], check=True)


def expect_refusal():
    before = Path(".seefirst/review.json").read_bytes()
    run = checked_run(["refresh"], code=2)
    expect_in(run.stderr, "collect --start-over")
    assert run.stdout == "" and Path(".seefirst/review.json").read_bytes() == before


@case
def her_no_is_not_lost_when_the_album_moves_behind_a_link():
    make("src", ["a.tif"], "new")
    make("out", ["a.tif"])
    seefirst("collect", "sh", "-c", "cp -i src/* out/; true")
    seefirst("rule", "yes", "*.tif")
    seefirst("choose", "no", "out/a.tif")
    shell("mv out big; ln -s big out")
    expect_refusal()


# Each of these tools reaches disk/1950/a.tif as out/1950/a.tif.
TOOLS = [
    ([], "cp -i a.tif out/1950/"),
    ([], "cd out/1950 && cp -i $OLDPWD/a.tif ."),
    ([], "cd out && cp -i $OLDPWD/a.tif 1950"),
    ([], "ask $PWD/out/1950/a.tif"),
    (["--whole-names"], "ask out/1950/a.tif"),
    (["--whole-names"], "cd out && ask 1950/a.tif"),
    (["--in", "out"], "ask a...f"),
    (["--in", "out", "--whole-names"], "ask 1950/a.tif"),
    (["--in", "out/1950"], "ask a.tif"),
]

PLAIN, LINKED = "mv disk out", "ln -s disk out"
LINKED_BELOW = "mkdir out; ln -s ../disk/1950 out"


def try_each(tools, changes, check):
    top = Path.cwd()

    def in_new_folder(options, script, layout, change):
        os.chdir(tempfile.mkdtemp(dir=top))
        make(".", ["a.tif", "disk/1950/a.tif"])
        shell(layout)
        Path("tool.sh").write_text(f"{ASK}{script}; true")
        expect_in(output_of("collect", *options, "sh", "tool.sh"), "1 to keep.")
        check(change)

    check_each([(*tool, *change) for tool in tools for change in changes], in_new_folder)


MOVES = [
    (PLAIN, "mv out big; ln -s big out"),
    (PLAIN, "mv out/1950 big; ln -s ../big out/1950"),
    (LINKED, "mv disk big; ln -sfn big out"),
    (LINKED, "cp -r disk big; ln -sfn big out"),
    (LINKED, "mv disk big; ln -s big disk"),
    (LINKED, "rm out; mv disk out"),
    (LINKED_BELOW, "cp -r disk big; ln -sfn ../big/1950 out/1950"),
]


@case
def any_path_that_leads_to_another_folder_is_refused():
    def check(change):
        shell(change)
        expect_refusal()

    try_each(TOOLS, MOVES, check)


@case
def a_move_is_refused_though_the_picture_was_dropped_while_its_folder_was_missing():
    def check(change):
        shell("mv out away")
        expect_in(output_of("refresh"), "Dropped")
        shell(f"mv away out; {change}")
        expect_refusal()

    try_each(TOOLS, MOVES, check)


@case
def a_move_during_the_pass_is_refused():
    def check(change):
        Path("tool.sh").write_text(change + Path("tool.sh").read_text())
        expect_refusal()

    try_each(TOOLS, MOVES, check)


@case
def a_path_that_still_leads_to_the_same_folder_is_not_refused():
    def check(change):
        shell(change)
        assert output_of("refresh") == "0 to replace, 1 to keep.\n"

    changes = [(LINKED, "ln -s disk via; ln -sfn via out"), (PLAIN, "ln -s out other")]
    try_each(TOOLS, changes, check)


@case
def a_link_that_the_tool_no_longer_uses_may_change():
    def check(change):
        Path("tool.sh").write_text("cp -i a.tif disk/1950/; true")
        seefirst("refresh")
        shell(change)
        assert output_of("refresh") == "0 to replace, 1 to keep.\n"

    try_each(TOOLS[:1], [(LINKED, "cp -r disk big; ln -sfn big out")], check)
