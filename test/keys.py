#!/usr/bin/env python3
"""Each question gets its own answer and no other key, however the tool pauses and reads."""
import itertools
import sys
from pathlib import Path

import pausing_tool
from harness import case, check_each, make, replaced, seefirst


@case
def a_preview_between_a_question_and_its_key_moves_no_answer():
    make("out", ["a.tif", "b.tif", "c.tif"])
    script = """
    for name in a.tif b.tif c.tif; do
      printf "Overwrite $name? [Y/n] "; "$0" -c 'import select; select.select([], [], [], 0.5)'
      read -n1 key; echo
      if [ "$key" != n ]; then printf new >out/$name; fi
    done
    """
    seefirst("collect", "--in", "out", "bash", "-c", script, sys.executable)
    seefirst("refresh")
    assert replaced() == [], replaced()
    seefirst("choose", "yes", "b.tif")
    seefirst("apply")
    assert replaced() == ["b.tif"], replaced()


@case
def an_enter_that_is_left_unread_is_gone_before_the_next_question_is_read():
    make("out", "abc")
    script = """
    for name in a b c; do
      printf "Overwrite $name? [Y/n] "; sleep 0.5
      if [ "$(dd bs=1 count=1 2>/dev/null)" != n ]; then printf new >out/$name; fi
    done
    """
    seefirst("collect", "--in", "out", "sh", "-c", script)
    assert replaced() == [], replaced()


def check_keys(*way):
    folder = "-".join(way)
    make(f"{folder}/out", "abc")
    log = Path(folder, "log")
    review = ["--review", f"{folder}/review"]
    enter = "\n" if way[-1] == "line" else ""
    tool = [sys.executable, pausing_tool.__file__, str(log), *way]
    seefirst(*review, "collect", "--in", f"{folder}/out", *tool)
    assert log.read_text().split("|") == [key + enter for key in "nnn"], log.read_bytes()
    seefirst(*review, "choose", "yes", "b")
    seefirst(*review, "apply")
    assert log.read_text().split("|") == [key + enter for key in "nyn"], log.read_bytes()


@case
def every_way_to_pause_and_to_read_gets_just_its_own_keys():
    ways = [
        *itertools.product(["itself", "helper", "orphan"], pausing_tool.PAUSES, ["read"], ["key"]),
        *itertools.product(["itself"], ["poll", "keyboard"], pausing_tool.WAITS, ["key", "line"]),
    ]
    check_each(dict.fromkeys(ways), check_keys, at_once=16)
