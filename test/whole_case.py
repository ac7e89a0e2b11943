#!/usr/bin/env python3
"""Plays seeded cases through the built program, $PROGRAM, on a pseudo-terminal."""
import fcntl
import os
import pty
import re
import select
import struct
import subprocess
import termios
import time

REDRAW = b"\x0c"


def squeezed(output):
    """Leaves out escape sequences and spaces, since the program may skip over blank cells."""
    return re.sub(rb"\x1b\[[0-9;?<>]*[A-Za-z]|\s", b"", output)


def wait_for(keyboard, text):
    """Only what has changed is drawn, so this asks for the whole screen when output pauses."""
    output, deadline = b"", time.monotonic() + 30
    while squeezed(text.encode()) not in squeezed(output):
        assert time.monotonic() < deadline, f"it never showed {text!r}: {output[-3000:]!r}"
        if select.select([keyboard], [], [], 0.1)[0]:
            output += os.read(keyboard, 65536)
        elif output:
            os.write(keyboard, REDRAW)


def play(number, steps, last_words):
    """Each step types its keys and then waits for some text."""
    keyboard, terminal = pty.openpty()
    fcntl.ioctl(terminal, termios.TIOCSWINSZ, struct.pack("4H", 24, 80, 0, 0))
    command = [os.environ["PROGRAM"], "--seed", "1", "--case", str(number)]
    program = subprocess.Popen(command, stdin=terminal, stdout=terminal)
    try:
        for keys, text in steps:
            os.write(keyboard, keys.encode())
            wait_for(keyboard, text)
        os.write(keyboard, b"q")
        wait_for(keyboard, last_words)
        assert program.wait(30) == 0
    finally:
        program.kill()


# A whole case, with the replay in real time.
play(1, [
    ("", "How it spreads"),
    (" jjjjf", "FITS all the evidence"),
    ("\ry", "Underhill, week 1: POSITIVE"),
    ("ay", "Greystone catches it from Underhill"),
    ("", "SOLVED"),
    ("n", "Case 2: Good Neighbors"),
], "--case 2 --seed 2")

# The largest valley.
play(6, [("", "The Whole Valley"), (" b", "4 tests left"), ("ay\r", "One sure way")], "--case 6 --seed 2")
