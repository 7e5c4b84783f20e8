#!/usr/bin/env python3
"""An export of 5,000 pictures, a refresh, and its undoing."""
import subprocess
from pathlib import Path

from harness import PROGRAM, make, output_of, replaced, seefirst


def bytes_moved(process):
    counts = dict(line.split(": ") for line in Path(f"/proc/{process}/io").read_text().splitlines())
    return int(counts["rchar"]) + int(counts["wchar"])


names = [f"scan_{number:04}.tif" for number in range(5000)]
make("in", names, "new")
make("out", names)
seefirst("collect", "sh", "-c", "cp -ri in/. out; echo ready; sleep 1")
seefirst("rule", "yes", "*")

# Bytes are counted, and not time. Reading or saving the review for each copy would take megabytes.
run = subprocess.Popen([PROGRAM, "apply"], stdout=subprocess.PIPE, stderr=subprocess.PIPE, text=True)
assert "ready\n" in run.stderr
per_picture = bytes_moved(run.pid) // len(names)
printed, _ = run.communicate()
assert per_picture < 100_000, per_picture
assert printed == "Typed 5000 yes and 0 no.\nKept 5,000 originals (15.0 kB), for undo.\n", printed
assert replaced() == names

make("in", ["scan_5000.tif"], "new")
make("out", ["scan_5000.tif"])
printed = output_of("refresh")
assert printed.startswith("Added\n  yes  out/scan_5000.tif  rule 1\nRules\n"), printed
assert printed.endswith("1 to replace, 0 to keep, 5000 replaced.\n"), printed

assert output_of("undo", "--all") == "Put back 5,000 pictures.\n"
assert replaced() == [] and len(replaced(".seefirst/undone")) == len(names)
