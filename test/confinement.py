#!/usr/bin/env python3
"""Nothing but `undo` writes outside the review's folder, even for a moment."""
import os
from pathlib import Path

from harness import ASK, make, seefirst

top = Path("watched").resolve()
review = top / "reviews/this"


def outside():
    """Any write moves a file's ctime, and a name that comes and goes moves its folder's."""
    paths = (path for path in [top, *top.rglob("*")] if not path.is_relative_to(review))
    return {str(path.relative_to(top)): path.lstat().st_ctime_ns for path in paths}


def changes(*arguments):
    before = outside()
    seefirst("--review", review, *arguments)
    return {name for name, _ in before.items() ^ outside().items()}


make(top / "work/out", "abc")
review.mkdir(parents=True)
os.chdir(top / "work")
os.environ["HOME"] = os.environ["TMPDIR"] = str(top)
tool = ["--in", "out", "sh", "-c", ASK + "ask a out/a; ask b out/b; ask c /dev/null"]

assert not changes("collect", *tool)
assert not changes("rule", "yes", "*")
assert not changes("choose", "no", "b")
assert changes("apply") == {"work/out/a"}  # The tool writes this.
assert not changes("refresh")
assert not changes("unchoose", "b")
assert changes("apply", "--no-copies") == {"work/out/b"}
assert not changes("list")
assert not changes("unrule", "1")
assert not changes("discard")
assert not changes("collect", "--start-over", *tool)
