#!/usr/bin/env python3
"""Refreshing after the tool's path to the album has come to lead elsewhere."""
import subprocess
from pathlib import Path

from harness import case, checked_run, expect_in, make, seefirst


def shell(script):
    subprocess.run(["sh", "-ec", script], check=True)


def expect_refusal():
    before = Path(".seefirst/review.json").read_bytes()
    run = checked_run(["refresh"], code=2)
    expect_in(run.stderr, "collect --start-over")
    assert run.stdout == "" and Path(".seefirst/review.json").read_bytes() == before


@case
def her_no_is_not_lost_when_the_album_moves_behind_a_link():
    make("src", ["a.tif"], "new")
    make("out", ["a.tif"])
    seefirst("collect", "sh", "-c", "cp -i src/* out/; true")
    seefirst("rule", "yes", "*.tif")
    seefirst("choose", "no", "out/a.tif")
    shell("mv out big; ln -s big out")
    expect_refusal()
