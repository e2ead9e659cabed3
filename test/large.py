#!/usr/bin/env python3
"""Runs the built program, $PROGRAM, on the largest workouts, real files and a terminal that closes."""
import fcntl
import os
import pathlib
import pty
import select
import struct
import termios
import threading
import time


class Editor:
    def __init__(self, name, text, *options):
        pathlib.Path(name).write_text(text)
        self.process, self.terminal = pty.fork()
        if self.process == 0:
            fcntl.ioctl(0, termios.TIOCSWINSZ, struct.pack("4H", 24, 80, 0, 0))
            os.execv(os.environ["PROGRAM"], ["workouts", name, *options])
        self.press("", "Effort")

    def press(self, keys, expected):
        """Types the keys, and waits until the expected word is drawn."""
        started = time.monotonic()
        os.write(self.terminal, keys.encode())
        output = b""
        while expected.encode() not in output:
            assert select.select([self.terminal], [], [], 30)[0], (expected, output[-2000:])
            output += os.read(self.terminal, 65536)
        print(f"{expected}: {time.monotonic() - started:.3f} s")

    def hang_up(self):
        os.close(self.terminal)
        os.waitpid(self.process, 0)


def seconds(clock):
    parts = clock.lstrip("~").split(":")
    return sum(int(part) * 60**place for place, part in enumerate(reversed(parts)))


# The longest export, whose totals are the sums of its rows.
editor = Editor("long.txt", "333 m hard, 70 s easy\n" * 5000, "--limit", "10000")
editor.press("\x05", "Exported")
editor.hang_up()
lines = pathlib.Path("exports/long-Example.steps").read_text().splitlines()
header = lines[2]
distance = slice(header.index("Until") + len("Until"), header.index("Distance") + len("Distance"))
clock = slice(distance.stop, header.index("Time") + len("Time"))
*steps, total = [
    (line[:5].strip(), int(line[distance].strip(" ~m").replace(",", "")), seconds(line[clock].strip()))
    for line in lines[3:-2]
]
assert [step[0] for step in steps] == [str(number) for number in range(1, 10001)]
assert total[1:] == (sum(step[1] for step in steps), sum(step[2] for step in steps)), total

# The longest export with targets, for a runner with a result in each of many races.
results = ", ".join(f"{meters} m in {meters // 4} s" for meters in range(400, 100_001, 100))
pathlib.Path("club.txt").write_text(f"Di: {results}\n")
text = "".join(f"1 km @ {meters} m pace, 400 m in 90 s\n" for meters in range(5001, 10_001))
editor = Editor("targets.txt", text, "--limit", "10000", "--runners", "club.txt")
editor.press("\x05", "Exported")
editor.hang_up()
rows = [line.split() for line in pathlib.Path("exports/targets-Di.steps").read_text().splitlines()]
for meters, row in zip(range(5001, 10_001), rows[3:10_003:2], strict=True):
    nearest = (meters + 50) // 100 * 100
    race_time = round(nearest // 4 * (meters / nearest) ** 1.06)
    assert seconds(row[6]) == (2000 * race_time + meters) // (2 * meters), row
    pace = row[6].lstrip("~") if meters == nearest else row[6]
    assert row[7:] == [f"{pace}/km", "@", str(meters), "m", "pace"], row

# The longest export again, just after a club of 10,000 has been renamed into the runners' place.
pathlib.Path("club.txt").write_text("Di: 5k in 20:00\n")
editor = Editor("club-run.txt", "1 km @ 5k pace\n" * 10_000, "--limit", "10000", "--runners", "club.txt")
others = "".join(f"Runner {number}: 5k in 25:00\n" for number in range(9_999))
pathlib.Path("new.txt").write_text(f"{others}Di: 5k in 19:00\n")
os.rename("new.txt", "club.txt")
editor.press("\x05", "Runners updated. Exported")
editor.hang_up()
assert pathlib.Path("exports/club-run-Di.steps").read_text().count(" 3:48/km ") == 10_000

# The same club with no line breaks, which gives the first runner nothing of the others'.
pathlib.Path("club.txt").write_text("Di: 10k in 42:00, " + others.replace("\n", ", "))
editor = Editor("joined.txt", "1 km @ 5k pace\n" * 10_000, "--limit", "10000", "--runners", "club.txt")
editor.press("\x05", "Exported")
editor.hang_up()
assert pathlib.Path("exports/joined-Di.steps").read_text().count(" ~4:02/km ") == 10_000

# Runners that came through a pipe are kept, and no key waits for more of them.
os.mkfifo("pipe")
threading.Thread(target=pathlib.Path("pipe").write_text, args=["Di: 5k in 20:00\n"], daemon=True).start()
editor = Editor("piped.txt", "1 km @ 5k pace", "--runners", "pipe")
editor.press("\x05", "Can't read the runners. Exported")
editor.hang_up()
assert " 4:00/km " in pathlib.Path("exports/piped-Di.steps").read_text()

# Texts that stand for far more steps than could be unfolded, or are full of mistakes.
for text in [
    "999999999 x " * 100 + "999999999 m walk\n",
    "1 to 10000 m by 1 hard\n" * 200,
    "999999999 x 999999999 m @" + " " * 100_000 + "4:00/km\n",
    "this is not a workout, at all\n" * 10000,
    "1," * 100_000 + "5 km hard\n",
    "400 m hard " + "x 4 (a, b) " * 20_000 + "@ 5k pace\n",
]:
    editor = Editor("huge.txt", text)
    editor.press("\x05", "because")
    editor.hang_up()

# Changes outlive the terminal.
editor = Editor("tuesday.txt", "1 km easy")
editor.press(", 20 s sprint", "0:20")
editor.hang_up()
assert pathlib.Path("unsaved/1-tuesday.txt").read_text() == "1 km easy, 20 s sprint"
