#!/usr/bin/env python3
"""Plays seeded cases through the built program, $PROGRAM, on a pseudo-terminal."""
import fcntl
import os
import pty
import re
import select
import signal
import struct
import subprocess
import termios
import time

REDRAW = b"\x0c"


def squeezed(output):
    """Leaves out escape sequences and spaces, since the program may skip over blank cells."""
    return re.sub(rb"\x1b\[[0-9;?<>]*[A-Za-z]|\s", b"", output)


def wait_for(keyboard, text):
    """Only what has changed is drawn, so this asks for the whole screen when output pauses."""
    output, deadline = b"", time.monotonic() + 30
    while squeezed(text.encode()) not in squeezed(output):
        assert time.monotonic() < deadline, f"it never showed {text!r}: {output[-3000:]!r}"
        if select.select([keyboard], [], [], 0.1)[0]:
            output += os.read(keyboard, 65536)
        elif output:
            os.write(keyboard, REDRAW)


def resize(terminal, columns, rows):
    fcntl.ioctl(terminal, termios.TIOCSWINSZ, struct.pack("4H", rows, columns, 0, 0))


def play(number, steps, last_words, last_key="q", seed=1):
    """Each step types its keys, or resizes to its (columns, rows), and then waits for some text."""
    keyboard, terminal = pty.openpty()
    resize(terminal, 80, 24)
    command = [os.environ["PROGRAM"], "--seed", str(seed), "--case", str(number)]
    program = subprocess.Popen(command, stdin=terminal, stdout=terminal)
    try:
        for action, text in steps:
            if isinstance(action, str):
                os.write(keyboard, action.encode())
            else:
                resize(terminal, *action)
                program.send_signal(signal.SIGWINCH)
            wait_for(keyboard, text)
        os.write(keyboard, last_key.encode())
        wait_for(keyboard, last_words)
        assert program.wait(30) == 0
    finally:
        program.kill()


# A whole case, with the replay in real time.
play(1, [
    ("", "How it spreads"),
    (" jjjjf", "FITS all the evidence"),
    ("\ry", "Underhill, week 1: POSITIVE"),
    ("ay", "Greystone catches it from Underhill"),
    ("", "SOLVED"),
    ("n", "Case 2: Good Neighbors"),
], "--case 2 --seed 2")

# The largest valley, from its rings to its debrief.
play(6, [
    ("", "The Whole Valley"),
    (" b", "4 tests left"),
    ("g", "Ringed 13 starts in 7 vineyards."),
    ("jjjjjlllllllll", "Ringed vineyards left: 7 if positive, 6 if clean."),
    ("\ry", "Quince End, week 10: CLEAN"),
    ("b", "×○×"),
    ("kay\r", "One sure way"),
    ("d", "You could still have made sure. Try Foxglove, week 4."),
], "--case 6 --seed 2")

# The longest seed, with four tests that u stops at and the debrief lists.
retry = "To retry this valley, run the game with --case 6 --seed -9223372036854775808"
play(6, [
    ("", "The Whole Valley"),
    (" " + "j" * 7 + "l" * 10 + "\ry", "Underhill, week 11:"),
    ("k\ryh\ryh\ry", "Pipit Row, week 9:"),
    ("uuuu", "A lab test can't be undone."),
    ("u", "Nothing to undo."),
    ("ay\rd", retry),
], retry + " To carry on from case 6", seed=-2**63)

# A long history is undone to its very first move, after which q has nothing to ask about. Each
# batch ends on another sample, to show that all of its keys have been read.
there_and_back = [("l", "week 2 (Mon May 10)"), ("h", "week 1 (Mon May 3)")]
play(6, [
    ("", "The Whole Valley"),
    (" g", "Ringed 13 starts in 7 vineyards."),
    *[("so" * 500 + step, text) for step, text in there_and_back],
    *[("uu" * 500 + step, text) for step, text in there_and_back],
    ("u", "Undone."),
    ("u", "Nothing to undo."),
], "--case 6 --seed 1")

# Quitting with a report to lose, as the terminal shrinks and grows.
play(1, [
    ("", "How it spreads"),
    (" jjjj\ry", "Underhill, week 1: POSITIVE"),
    ((70, 20), "this is 70 by 20"),
    ("q", "Quit? y/n"),
    ("n", "this is 70 by 20"),
    ("q", "Quit? y/n"),
    ((80, 24), "Leave this case?"),
    ((70, 20), "Quit? y/n"),
], "--case 1 --seed 1", last_key="y")

# Neither y accuses Underhill, which would lead to case 2.
play(1, [
    ("", "How it spreads"),
    (" jjjjsa", "Accuse Underhill"),
    ((70, 20), "this is 70 by 20"),
    ("yq", "Quit? y/n"),
], "--case 1 --seed 1", last_key="y")
