"""A stand-in tool that notes all the keys that it gets: pausing_tool.py LOG WHO PAUSE WAIT READ

It asks about a, b and c. It pauses after asking about a and c, and after showing b once more.
"""
import fcntl
import os
import select
import selectors
import signal
import socket
import struct
import subprocess
import sys
import termios
import time
import tty

MOMENT = 0.6
POLLS = {
    "select": selectors.SelectSelector,
    "poll": selectors.PollSelector,
    "epoll": selectors.EpollSelector,
}


def watch(way, descriptor, timeout=None):
    with POLLS[way]() as selector:
        selector.register(descriptor, selectors.EVENT_READ)
        selector.select(timeout)


def watch_through_epoll():
    with select.epoll() as inner:
        inner.register(0, select.EPOLLIN)
        watch("poll", inner)


def receive():
    near, _far = socket.socketpair()
    near.setsockopt(socket.SOL_SOCKET, socket.SO_RCVTIMEO, struct.pack("ll", 0, int(MOMENT * 1e6)))
    try:
        near.recv(1)
    except BlockingIOError:
        pass


def watch_for_hangup():
    poll = select.poll()
    poll.register(0, 0)
    # This looks like polling for keys, so it has to end well apart from seefirst's tries.
    poll.poll(MOMENT * 3000)


def run_short_programs():
    subprocess.run(["timeout", "--foreground", str(MOMENT), "sh", "-c", "while :; do sleep 0; done"])


PAUSES = {
    **{way: lambda way=way: watch(way, os.pipe()[0], MOMENT) for way in POLLS},
    "sleep": lambda: time.sleep(MOMENT),
    "socket": receive,
    "signal": lambda: signal.sigtimedwait([signal.SIGUSR1], MOMENT),
    "hangup": watch_for_hangup,
    "programs": run_short_programs,
    # Until something is typed, this can't be told from waiting for the answer.
    "keyboard": lambda: (watch("epoll", 0, MOMENT), time.sleep(MOMENT * 2)),
}

WAITS = {
    **{way: lambda way=way: watch(way, fcntl.fcntl(0, fcntl.F_DUPFD, 75)) for way in POLLS},
    "nested": watch_through_epoll,
    "read": lambda: None,
}


def pause():
    if who != "helper":
        PAUSES[pause_name]()
    elif os.fork():
        os.wait()
    else:
        PAUSES[pause_name]()
        os._exit(0)


def ask(name):
    os.write(1, f"\nOverwrite {name}? [Y/n] ".encode())


def take():
    modes = termios.tcgetattr(0)
    if read == "key":
        tty.setcbreak(0, termios.TCSANOW)
    WAITS[wait_name]()
    keys = os.read(0, 100)
    termios.tcsetattr(0, termios.TCSANOW, modes)
    return keys


if __name__ == "__main__":
    log, who, pause_name, wait_name, read = sys.argv[1:]
    if who == "orphan" and os.fork():
        sys.exit()

    ask("a")
    pause()
    got = [take()]
    ask("b")
    got.append(take())
    ask("b")
    pause()
    ask("c")
    pause()
    got.append(take())
    with open(log, "wb") as file:
        file.write(b"|".join(got))
