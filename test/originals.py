#!/usr/bin/env python3
"""Keeping the originals, with real tools and signals."""
import itertools
import signal
from pathlib import Path

from harness import ASK, case, expect_in, make, output_of, replaced, seefirst, signaled


def kept():
    return sorted(path.read_text() for path in Path(".seefirst/seefirst-originals").iterdir())


@case
def what_the_tool_writes_while_it_is_being_stopped_counts():
    make("out", "ab")
    script = """
    ask a /dev/null; ask b /dev/null
    [ $a = y ] || exit 0
    (trap 'sleep 1; printf new >out/a; exit' TERM; sleep 30 & echo ready; wait) &
    wait
    """
    seefirst("collect", "--in", "out", "sh", "-c", ASK + script)
    seefirst("rule", "yes", "*")
    applied = signaled(signal.SIGTERM, "apply").stdout
    assert applied == "Typed 2 yes and 0 no.\nKept 1 original (3 B), for undo.\n", applied
    assert replaced() == ["a"] and kept() == ["old"]


@case
def a_picture_that_ctrl_c_leaves_half_written_is_reported():
    make("out", ["a.tif"])
    script = "ask a.tif /dev/null; if [ $a = y ]; then printf n >out/a.tif; echo ready; sleep 30; fi"
    seefirst("collect", "--in", "out", "sh", "-c", ASK + script)
    seefirst("rule", "yes", "*")
    applied = signaled(signal.SIGINT, "apply").stdout
    assert applied == (
        "Replaced, but perhaps not whole\n  a.tif  the pass ended early\n"
        "Typed 1 yes and 0 no.\nKept 1 original (3 B), for undo.\n"
    ), applied
    expect_in(output_of("list"), "done  a.tif")


@case
def however_a_pass_is_cut_short_just_its_last_yes_is_reported_if_that_changed():
    endings = [
        ("echo ready; sleep 30", signal.SIGTERM, True),
        ("echo ready; sleep 30", signal.SIGHUP, True),
        ("printf 'Password: '; read a", None, True),
        ("exec 3<&0; head -1 <&3 & read a", None, True),
        ("while :; do ask c out/c; done", None, True),
        ("exit 3", None, False),
        ("kill -9 $$", None, False),
    ]
    exports = [("out/b", []), ("out/b", ["--no-copies"]), ("/dev/null", [])]
    for (ending, sent, is_cut_short), (target, options) in itertools.product(endings, exports):
        make("out", "abc")
        script = f"ask a out/a; ask b {target}; key=$a; ask c out/c; [ $key = y ] || exit 0; {ending}"
        seefirst("collect", "--start-over", "--in", "out", "sh", "-c", ASK + script)
        seefirst("choose", "yes", "a", "b")
        command = ["apply", *options]
        applied = signaled(sent, *command).stdout if sent else output_of(*command, code=1)
        table = "Replaced, but perhaps not whole\n  b  the pass ended early\n"
        expected = table if is_cut_short and "b" in replaced() else ""
        assert applied.startswith(expected + "Typed 2 yes"), (ending, target, options, applied)


@case
def any_change_counts_as_a_replacement():
    for change in [
        "chmod 600 a",
        "touch -d 2001-01-01 a",
        "cp -p a ../was; printf OLD >a; touch -r ../was a",
        "rm a",
        "mv a ../moved; ln -s ../moved a",
    ]:
        make("out", "a")
        script = f"cd out; ask a /dev/null; if [ $a = y ]; then {change}; fi"
        seefirst("collect", "--start-over", "--in", "out", "sh", "-c", ASK + script)
        seefirst("choose", "yes", "a")
        expect_in(output_of("apply"), "Kept 1 original (3 B)")
        expect_in(output_of("list"), "done  a  3 B", "replaced: your choice")


@case
def the_files_of_any_review_make_no_name_ambiguous():
    for review in [".seefirst", "other", "."]:
        make(".", ["a", "reunion", "seen"])
        script = "ask a a; ask re...n reunion; ask see... seen"
        seefirst("--review", review, "collect", "--in", ".", "sh", "-c", ASK + script)
        seefirst("--review", review, "rule", "yes", "*")
        expect_in(output_of("--review", review, "apply"), "Typed 3 yes and 0 no.")

    make("hers", ["review.json"])
    listed = output_of("collect", "--start-over", "--in", ".", "sh", "-c", ASK + script)
    expect_in(listed, "could be 2 files: hers/review.json, reunion")
