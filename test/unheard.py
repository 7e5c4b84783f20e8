#!/usr/bin/env python3
"""Tools that ask, but are never seen to wait. They run side by side, since each takes 10 seconds."""
import select
import subprocess
import sys

from harness import PROGRAM, expect_in

WAYS_TO_WAIT = [
    "while not select.select([0], [], [], 0)[0]: time.sleep(0.05)",
    "select.select([os.pipe()[0]], [], [])",
    "os.read(os.pipe()[0], 1)",
    "import threading; threading.Event().wait()",
    "os.kill(os.getpid(), signal.SIGSTOP)",
]

ASK = "import os, select, signal, time; os.write(1, b'Overwrite a? [y/n] ')\n"
runs = [
    subprocess.Popen(
        [PROGRAM, "--review", f"review{number}", "collect", sys.executable, "-c", ASK + way],
        stderr=subprocess.PIPE,
        text=True,
    )
    for number, way in enumerate(WAYS_TO_WAIT)
]
try:
    for way, run in zip(WAYS_TO_WAIT, runs):
        assert select.select([run.stderr], [], [], 30)[0], f"nothing was said of: {way}"
        expect_in(run.stderr.readline(), "Overwrite a? [y/n]", "isn't seen to wait")
finally:
    for run in runs:
        run.terminate()
    for run in runs:
        run.wait(20)
