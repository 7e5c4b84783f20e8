#!/usr/bin/env python3
"""Whole jobs, from the first command to the last."""
import re
import subprocess
from pathlib import Path

from harness import PROGRAM, case, checked_run, expect_in, make, output_of, seefirst

REDO = """
ask() {
  printf "Redo %s (%s B)? " "$1" "$(wc -c < "album/$1")"; read a
  if [ "$a" = replace ]; then echo exported > "album/$1"; fi
}
"""


def ask_about(numbers, then=""):
    questions = "".join(f"ask scan_{number}.tif\n" for number in numbers)
    Path("export.sh").write_text(REDO + questions + then)


def album():
    return [path.read_text() for path in sorted(Path("album").iterdir())]


@case
def a_tool_with_its_own_words_is_refreshed_stopped_and_has_its_originals_discarded():
    for number, contents in enumerate(["aunt\n", "bride\n", "cousin\n", "dog\n"], 1):
        make("album", [f"scan_{number}.tif"], contents)
    words = ["--question", "Redo {} (* B)?", "--yes", "replace", "--no", "keep"]
    collect = ["collect", "--in", "album", *words, "sh", "export.sh"]
    ask_about([4, 3, 2, 1])
    seefirst(*collect)

    rules = "Rules\n  1  yes  named 'scan_*', numbered 1-2  covers 2 files\n"
    ruled = output_of("rule", "yes", "scan_*", "--numbers", "1-2")
    assert ruled == rules + "2 to replace, 2 to keep.\n"
    assert output_of("choose", "yes", "scan_4.tif") == rules + "3 to replace, 1 to keep.\n"
    ask_about([1, 2, 3])
    assert output_of("refresh") == rules + "2 to replace, 2 to keep.\n"

    ask_about([4, 1, 2, 3], then="printf 'Password: '; read a\n")
    applied = checked_run(["apply"], code=1)
    expect_in(applied.stderr, "not found by the last refresh")
    assert applied.stdout == (
        "Replaced, but perhaps not whole\n  scan_2.tif  the pass ended early\n"
        "Typed 2 yes and 2 no.\nKept 2 originals (11 B), for undo.\n"
    ), applied.stdout

    refused = checked_run(collect, code=2)
    assert refused.stdout == "" and "--start-over" in refused.stderr, refused
    assert output_of("discard") == "Discarded 2 originals (11 B).\n"
    assert output_of("unrule", "1") == "0 to replace, 2 to keep, 2 replaced.\n"
    assert album() == ["exported\n", "exported\n", "cousin\n", "dog\n"]


def without_dates(text):
    return re.sub(r"\d{4}-\d\d-\d\d \d\d:\d\d", "DATE", text)


@case
def the_readmes_example_runs_as_shown():
    readme = (Path(__file__).resolve().parent.parent / "README.md").read_text()
    restored_after_each_step = []
    for kind, block in re.findall(r"```(\w+)\n(.*?)```", readme, re.DOTALL):
        if kind == "sh":
            # The exit code isn't checked, since that of apply depends on the version of cp.
            command = ["sh", "-ec", 'seefirst() { "$0" "$@"; }\n' + block, PROGRAM]
            printed = subprocess.run(command, stdout=subprocess.PIPE, text=True, timeout=100).stdout
            restored_after_each_step.append(album().count("restored\n"))
        else:
            expect_in(without_dates(printed), without_dates(block))
    assert restored_after_each_step == [0, 0, 3, 0], restored_after_each_step
    assert album() == ["original\n"] * 5
