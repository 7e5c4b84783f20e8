"""A stand-in export tool: export_tool.py STYLE PATH[=SHOWN]...

It writes "new" to each path, and asks first if that exists. Its default is yes, so a stray Enter
does visible harm. STYLE is the way that it asks.
"""
import os
import select
import sys
import time
import tty


def say(text):
    os.write(1, os.fsencode(text))


def line(question):
    say(question)
    return sys.stdin.readline().strip()


def key(question):
    tty.setcbreak(0, tty.TCSANOW)
    say(f"\n\x1b[1;33m{question}\x1b[0m")
    return os.read(0, 1).decode().strip()


def editor(question):
    tty.setcbreak(0, tty.TCSANOW)
    return line(f"\n{question}")


def polling(question):
    say(question)
    select.select([0], [], [])
    return line("")


def teasing(question):
    """Shows what looks like a question while it's still working."""
    say(question)
    time.sleep(0.6)
    assert not select.select([0], [], [], 0)[0], "something was typed too early"
    return line(f"\r{question}")


def stubborn(question):
    while (answer := line(question)) not in ("replace", "keep"):
        pass
    return "y" if answer == "replace" else "n"


ask = globals()[sys.argv[1]]
for argument in sys.argv[2:]:
    path, _, shown = argument.partition("=")
    if not os.path.exists(path) or ask(f"Overwrite {shown or path}? [Y/n] ") in ("y", ""):
        with open(path, "w") as picture:
            picture.write("new")
