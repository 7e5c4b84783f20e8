#!/usr/bin/env python3
"""Each question gets its own answer and no other key, however the tool pauses and reads."""
import sys

from harness import case, make, replaced, seefirst


@case
def a_preview_between_a_question_and_its_key_moves_no_answer():
    make("out", ["a.tif", "b.tif", "c.tif"])
    script = """
    for name in a.tif b.tif c.tif; do
      printf "Overwrite $name? [Y/n] "; "$0" -c 'import select; select.select([], [], [], 0.5)'
      read -n1 key; echo
      if [ "$key" != n ]; then printf new >out/$name; fi
    done
    """
    seefirst("collect", "--in", "out", "bash", "-c", script, sys.executable)
    seefirst("refresh")
    assert replaced() == [], replaced()
    seefirst("choose", "yes", "b.tif")
    seefirst("apply")
    assert replaced() == ["b.tif"], replaced()
