#!/usr/bin/env python3
"""The first pass, on a real pseudo-terminal."""
import signal
from pathlib import Path

from harness import EXPORT, case, expect_in, make, replaced, seefirst, signaled


@case
def every_way_of_asking_is_declined():
    make("out", ["a1.tif", "a2.tif"])
    for style, options in [
        ("line", []),
        ("key", []),
        ("polling", []),
        ("teasing", []),
        ("editor", ["--enter"]),
        ("stubborn", ["--yes", "replace", "--no", "keep"]),
    ]:
        tool = [*EXPORT, style, "out/a1.tif", "out/a2.tif"]
        printed = seefirst("collect", "--whole-names", *options, *tool)
        expect_in(printed, "Series out/a#.tif, numbered 1-2", "0 to replace, 2 to keep.")
        assert replaced() == []


@case
def a_name_is_looked_up_where_the_asking_process_is():
    make(".", ["a.tif", "out/a.tif"])
    printed = seefirst("collect", "sh", "-c", "(cd out && cp -i ../a.tif a.tif) 2>&1 | cat")
    expect_in(printed, "no  out/a.tif")


@case
def a_question_may_come_through_dev_tty_on_several_lines():
    make("out", ["a.tif"])
    script = "exec <&- >&- 2>&-; sleep 0.2; printf 'Found a.tif\nRedo?\n' >/dev/tty; read _ </dev/tty"
    tool = ["--question", r"Found {}\nRedo?", "sh", "-c", script]
    printed = seefirst("collect", *tool)
    expect_in(printed, "no  a.tif  the question doesn't say which folder", "collect again with --in")
    expect_in(seefirst("collect", "--in", ".", *tool), "no  out/a.tif")


@case
def an_unknown_question_stops_the_tool_and_keeps_what_was_collected():
    make(".", ["a.tif", "out/a.tif"])
    printed = seefirst("collect", "sh", "-c", "cp -i a.tif out; rm -i a.tif", code=1)
    expect_in(printed, 'waiting at "rm: remove', "didn't finish", "no  out/a.tif")
    assert Path("a.tif").exists()


@case
def a_reversed_question_is_unknown_until_she_describes_it():
    make("out", ["a.tif"])
    script = "printf 'Do not overwrite a.tif? [y/n] '; read a; [ $a != n ] || printf new >out/a.tif"
    expect_in(seefirst("collect", "--in", "out", "sh", "-c", script, code=1), "--question")
    described = ["--question", "Do not overwrite {}? [y/n]", "--yes", "n", "--no", "y"]
    expect_in(seefirst("collect", "--in", "out", *described, "sh", "-c", script), "no  a.tif")
    assert replaced() == []


@case
def two_questions_at_once_are_not_answered():
    make(".", ["a", "b"])
    script = "exec 3<&0; head -1 <&3 >typed & sleep 0.5; cp -i a b"
    expect_in(seefirst("collect", "sh", "-c", script, code=1), "several questions at once")
    assert Path("typed").read_text() == ""


@case
def a_tool_that_rejects_its_answer_is_stopped():
    make("out", ["a.tif"])
    expect_in(seefirst("collect", *EXPORT, "stubborn", "out/a.tif", code=1), "kept asking")


@case
def a_missing_tool_is_reported():
    expect_in(seefirst("collect", "./no-such-tool", code=2), "can't run ./no-such-tool")


@case
def a_signal_lets_the_tool_clean_up_and_saves_nothing():
    script = "trap 'touch cleaned; exit' TERM; echo ready; sleep 30 & wait"
    assert signaled(signal.SIGTERM, "collect", "sh", "-c", script).shown_before_ready == []
    assert Path("cleaned").exists()
    expect_in(seefirst("list", code=2), "there's no review")


@case
def a_signal_after_some_questions_keeps_the_earlier_review():
    make(".", ["a", "b", "c"])
    seefirst("collect", "sh", "-c", "cp -i a b; true")
    script = "cp -i a c; printf 'Overwrite d? [y/n] '; read _; echo ready; sleep 30 & wait"
    lines = signaled(signal.SIGTERM, "collect", "sh", "-c", script).shown_before_ready
    assert [line.endswith("(first pass)\n") for line in lines] == [True, True], lines
    expect_in(seefirst("list"), "no  b ", "0 to replace, 1 to keep.")


@case
def a_signal_also_stops_what_the_tool_left_running():
    script = "(trap 'touch cleaned; exit' TERM; sleep 0.2; sleep 30 & echo ready; wait) &"
    assert signaled(signal.SIGTERM, "collect", "sh", "-c", script).shown_before_ready == []
    assert Path("cleaned").exists()
