"""Helpers for the scripts that run the built program on real tools and files."""
import os
import subprocess
import sys
from collections import namedtuple
from concurrent.futures import ThreadPoolExecutor
from pathlib import Path

PROGRAM = os.environ["PROGRAM"]
EXPORT = [sys.executable, str(Path(__file__).resolve().with_name("export_tool.py"))]

ASK = """
ask() { printf "Overwrite %s? [y/n] " "$1"; read a; if [ "$a" = y ]; then printf new >"$2"; fi; }
"""


def checked_run(arguments, code):
    run = subprocess.run([PROGRAM, *arguments], capture_output=True, text=True, timeout=100)
    printed = run.stderr + run.stdout
    assert run.returncode == code, f"{arguments} exited with {run.returncode}:\n{printed[-3000:]}"
    return run


def seefirst(*arguments, code=0):
    """Runs a command, checks its exit code, and returns all that it printed."""
    run = checked_run(arguments, code)
    return run.stderr + run.stdout


def output_of(*arguments, code=0):
    """The same, but returns only its standard output."""
    return checked_run(arguments, code).stdout


Signaled = namedtuple("Signaled", ["shown_before_ready", "stdout"])


def signaled(signal, *arguments):
    """Sends a command this signal when its tool prints "ready", and checks that it ends by that."""
    pipe = subprocess.PIPE
    # A test that's run in the background may have inherited an ignored SIGINT.
    command = ["env", "--default-signal=INT", PROGRAM, *arguments]
    run = subprocess.Popen(command, stdout=pipe, stderr=pipe, text=True)
    shown = []
    while (line := run.stderr.readline()) != "ready\n":
        assert line, f"{arguments} ended before its tool was ready: {shown}"
        shown.append(line)
    run.send_signal(signal)
    # The tools sleep for 30 seconds, so one that isn't stopped runs into this limit.
    printed, _ = run.communicate(timeout=20)
    assert run.returncode == -signal, run.returncode
    return Signaled(shown, printed)


def check_each(ways, check, at_once=1):
    """Calls `check` with each way's items, and then reports all the ways that failed."""
    with ThreadPoolExecutor(at_once) as pool:
        runs = [(way, pool.submit(check, *way)) for way in ways]
    failures = [f"{way}: {run.exception()!r}" for way, run in runs if run.exception()]
    assert not failures, f"{len(failures)} of {len(runs)} failed:\n" + "\n".join(failures)


def expect_in(printed, *phrases):
    for phrase in phrases:
        assert phrase in printed, f"expected {phrase!r} in:\n{printed[-3000:]}"


def make(folder, names, contents="old"):
    for name in names:
        path = Path(folder, name)
        path.parent.mkdir(parents=True, exist_ok=True)
        path.write_text(contents)


def replaced(folder="out"):
    """Returns the names of the files that hold what a tool writes."""
    files = (path for path in Path(folder).rglob("*") if path.is_file())
    return sorted(str(path.relative_to(folder)) for path in files if path.read_bytes() == b"new")


def case(function):
    """Runs a test at once, in a folder of its own."""
    top = Path.cwd()
    print(function.__name__, flush=True)
    os.mkdir(function.__name__)
    os.chdir(function.__name__)
    function()
    os.chdir(top)
