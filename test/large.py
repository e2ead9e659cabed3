#!/usr/bin/env python3
"""Runs the built program, $PROGRAM, on the largest workouts, and on a terminal that goes away."""
import fcntl
import os
import pathlib
import pty
import select
import struct
import termios
import time


class Editor:
    def __init__(self, name, text, *options):
        pathlib.Path(name).write_text(text)
        self.process, self.terminal = pty.fork()
        if self.process == 0:
            fcntl.ioctl(0, termios.TIOCSWINSZ, struct.pack("4H", 24, 80, 0, 0))
            os.execv(os.environ["PROGRAM"], ["workouts", name, *options])
        self.press("", "Effort")

    def press(self, keys, expected):
        """Types the keys, and waits until the expected word is drawn."""
        started = time.monotonic()
        os.write(self.terminal, keys.encode())
        output = b""
        while expected.encode() not in output:
            assert select.select([self.terminal], [], [], 30)[0], (expected, output[-2000:])
            output += os.read(self.terminal, 65536)
        print(f"{expected}: {time.monotonic() - started:.3f} s")

    def hang_up(self):
        os.close(self.terminal)
        os.waitpid(self.process, 0)


def seconds(clock):
    parts = clock.lstrip("~").split(":")
    return sum(int(part) * 60**place for place, part in enumerate(reversed(parts)))


# The longest export, whose totals are the sums of its rows.
editor = Editor("long.txt", "333 m hard, 70 s easy\n" * 5000, "--limit", "10000")
editor.press("\x05", "Exported")
editor.hang_up()
lines = pathlib.Path("exports/long-Example.steps").read_text().splitlines()
header = lines[2]
distance = slice(header.index("Until") + len("Until"), header.index("Distance") + len("Distance"))
clock = slice(distance.stop, header.index("Time") + len("Time"))
*steps, total = [
    (line[:5].strip(), int(line[distance].strip(" ~m").replace(",", "")), seconds(line[clock].strip()))
    for line in lines[3:-2]
]
assert [step[0] for step in steps] == [str(number) for number in range(1, 10001)]
assert total[1:] == (sum(step[1] for step in steps), sum(step[2] for step in steps)), total

# Texts that stand for far more steps than could be unfolded, or are full of mistakes.
for text in [
    "999999999 x " * 100 + "999999999 m walk\n",
    "1 to 10000 m by 1 hard\n" * 200,
    "this is not a workout, at all\n" * 10000,
]:
    editor = Editor("huge.txt", text)
    editor.press("\x05", "because")
    editor.hang_up()

# Changes outlive the terminal.
editor = Editor("tuesday.txt", "1 km easy")
editor.press(", 20 s sprint", "0:20")
editor.hang_up()
assert pathlib.Path("unsaved/1-tuesday.txt").read_text() == "1 km easy, 20 s sprint"
