#!/usr/bin/env python3
"""Refreshing a review, with real tools and signals."""
import os
import signal
from pathlib import Path

from harness import ASK, case, checked_run, expect_in, make, output_of, replaced, seefirst, signaled


def set_tool(script):
    Path("tool").write_text(f"#!/bin/sh{ASK}{script}\n")
    Path("tool").chmod(0o755)


@case
def it_uses_the_reviews_own_options_and_folder():
    make("out", "a")
    set_tool('for f in $(ls out); do printf "Redo $f? "; read a; [ $a = keep ] || printf new >out/$f; done')
    seefirst("collect", "--in", "out", "--question", "Redo {}?", "--no", "keep", "./tool")
    make("out", "b")
    os.chdir("out")
    printed = output_of("--review", "../.seefirst", "refresh")
    assert printed == "Added\n  no  b  undecided\n0 to replace, 2 to keep.\n", printed
    assert replaced(".") == []


@case
def a_pass_that_does_not_finish_leaves_the_review():
    make("out", "ab")
    set_tool("ask a out/a")
    seefirst("collect", "--in", "out", "./tool")
    before = Path(".seefirst/review.json").read_bytes()
    for ending in ["kill -9 $$", "printf 'Password: '; read a"]:
        set_tool(f"ask b out/b; {ending}")
        assert output_of("refresh", code=1) == ""

    set_tool("ask b out/b; echo ready; sleep 30")
    assert signaled(signal.SIGTERM, "refresh").stdout == ""
    os.remove("tool")
    assert output_of("refresh", code=2) == ""
    assert Path(".seefirst/review.json").read_bytes() == before


@case
def it_finishes_an_unfinished_review():
    make("out", "ab")
    set_tool("ask a out/a; kill -9 $$")
    expect_in(output_of("collect", "--in", "out", "./tool", code=1), "didn't finish")
    set_tool("ask a out/a; ask b out/b")
    expect_in(output_of("refresh"), "Added\n  no  b  undecided\n")
    assert "didn't finish" not in output_of("list")


@case
def a_retouched_picture_outlasts_previews_a_link_a_failed_pass_and_a_move():
    ask = """
    preview() { perl -e 'select undef, undef, undef, 0.5'; }
    ask() {
      printf "Overwrite %s? [Y/n] " "$1"; preview; read -n1 key; echo
      if [ "$key" != n ]; then printf new >"album/$1"; fi
    }
    """
    everything = "ask a.tif; ask b.tif; ask c.tif; ask link.tif"
    rules = "Rules\n  1  yes  named '[ab].tif'  covers "

    def expect_error(phrase, *arguments, code):
        run = checked_run(arguments, code)
        assert run.stdout == "" and phrase in run.stderr, run

    for name, contents in zip("abc", ["aunt\n", "bride\n", "cousin\n"]):
        make("album", [f"{name}.tif"], contents)
    Path("export.sh").write_text(f"ln -s c.tif album/link.tif{ask}{everything}")
    seefirst("collect", "--in", "album", "bash", "export.sh")
    assert output_of("rule", "yes", "[ab].tif") == (
        f"{rules}2 files\n2 to replace, 1 to keep, 1 always declined.\n"
    )
    expect_error("link.tif", "choose", "yes", "album/link.tif", code=2)

    make("album", ["a.tif"], "aunt, retouched\n")
    Path("export.sh").write_text(ask + "ask b.tif; ask c.tif; exit 3")
    assert output_of("refresh") == f"Dropped\n  a.tif\n{rules}1 file\n1 to replace, 1 to keep.\n"
    Path("export.sh").write_text(ask + everything)
    assert output_of("refresh") == (
        "Added\n  no  a.tif  changed since the first pass\n"
        f"{rules}2 files\n1 to replace, 2 to keep, 1 always declined.\n"
    )
    assert output_of("apply", code=1) == (
        "Approved, but not replaced\n  a.tif  changed since the first pass\n"
        "Typed 1 yes and 3 no.\nKept 1 original (6 B), for undo.\n"
    )

    move = """
    mv album big; ln -s big album
    printf 'Do not overwrite big/c.tif? [y/n] '; read a
    if [ "$a" = n ]; then printf new >big/c.tif; fi
    """
    expect_error("--question", "collect", "--review", "other", "--whole-names", "sh", "-c", move, code=1)
    expect_error("--start-over", "refresh", code=2)
    assert replaced("big") == ["b.tif"]
