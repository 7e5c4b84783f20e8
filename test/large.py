#!/usr/bin/env python3
"""Two thousand shortened names, in a different order each time."""
from pathlib import Path

from harness import EXPORT, expect_in, make, replaced, seefirst

names = [f"album_scan_{number:04}.tif" for number in range(2000)]
make("out", names)
Path("jobs").write_text("".join(f"out/{name}=alb...{name[-8:]}\n" for name in names))
printed = seefirst("collect", "--in", "out", "sh", "-c", '"$@" line $(shuf jobs)', "sh", *EXPORT)
expect_in(printed, "Series album_scan_#.tif, numbered 0-1999")
seefirst("rule", "yes", "*[02468].tif")
seefirst("apply")
assert replaced() == names[::2]
expect_in(seefirst("undo", "--all"), "Put back 1,000 pictures.")
assert replaced() == []
