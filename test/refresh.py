#!/usr/bin/env python3
"""Refreshing a review, with real tools and signals."""
import os
import signal
from pathlib import Path

from harness import ASK, case, expect_in, make, output_of, replaced, seefirst, signaled


def set_tool(script):
    Path("tool").write_text(f"#!/bin/sh{ASK}{script}\n")
    Path("tool").chmod(0o755)


@case
def it_uses_the_reviews_own_options_and_folder():
    make("out", "a")
    set_tool('for f in $(ls out); do printf "Redo $f? "; read a; [ $a = keep ] || printf new >out/$f; done')
    seefirst("collect", "--in", "out", "--question", "Redo {}?", "--no", "keep", "./tool")
    make("out", "b")
    os.chdir("out")
    printed = output_of("--review", "../.seefirst", "refresh")
    assert printed == "Added\n  no  b  undecided\n0 to replace, 2 to keep.\n", printed
    assert replaced(".") == []


@case
def a_pass_that_does_not_finish_leaves_the_review():
    make("out", "ab")
    set_tool("ask a out/a")
    seefirst("collect", "--in", "out", "./tool")
    before = Path(".seefirst/review.json").read_bytes()
    for ending in ["kill -9 $$", "printf 'Password: '; read a"]:
        set_tool(f"ask b out/b; {ending}")
        assert output_of("refresh", code=1) == ""

    set_tool("ask b out/b; echo ready; sleep 30")
    assert signaled(signal.SIGTERM, "refresh") == ""
    os.remove("tool")
    assert output_of("refresh", code=2) == ""
    assert Path(".seefirst/review.json").read_bytes() == before


@case
def it_finishes_an_unfinished_review():
    make("out", "ab")
    set_tool("ask a out/a; kill -9 $$")
    expect_in(output_of("collect", "--in", "out", "./tool", code=1), "didn't finish")
    set_tool("ask a out/a; ask b out/b")
    expect_in(output_of("refresh"), "Added\n  no  b  undecided\n")
    assert "didn't finish" not in output_of("list")
