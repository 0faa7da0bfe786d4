#!/usr/bin/env python3
# Saves and writes an index of 9,000 headings with the built program, PROGRAM, in short ranges and
# in full. This isn't in run.stet, since a Stet script can't give PROGRAM an option.
import os
import pty
import signal
import subprocess
import termios
from pathlib import Path

WORKING, FINISHED = Path("index.txt"), Path("finished.txt")


def resaved(*options):
    """Saves, writes and quits, and returns the two files."""
    terminal, its_end = pty.openpty()
    termios.tcsetwinsize(its_end, (24, 80))
    command = [os.environ["PROGRAM"], WORKING, FINISHED, *options]
    child = subprocess.Popen(command, stdin=its_end, stdout=its_end)
    os.close(its_end)

    drawn = b""
    while b"headings" not in drawn:
        drawn += os.read(terminal, 65536)
    os.write(terminal, b"svwq")

    # Read to the end, since it can't end while the terminal's buffer is full.
    try:
        while os.read(terminal, 65536):
            pass
    except OSError:
        pass  # That's how Linux says that the other end has closed.

    assert child.wait() == 0, "it didn't end cleanly"
    return WORKING.read_text("utf-8"), FINISHED.read_text("utf-8")


signal.alarm(120)
WORKING.write_text(
    "".join(
        f"topic {page}, {page}-{page + 1}\n"
        f"  causes, {page}-{page + 30}n\n"
        f"  effects, {page}-{page + 105}\n"
        for page in range(1, 3001)
    )
)

in_full = resaved()
for text in resaved("--ranges", "short"):
    for family in [
        "topic 99, 99–100\n  causes, 99–129n\n  effects, 99–204\n",
        "topic 100, 100–01\n  causes, 100–30n\n  effects, 100–205\n",
        "topic 1299, 1299–1300\n  causes, 1299–1329n\n  effects, 1299–1404\n",
        "topic 3000, 3000–01\n  causes, 3000–30n\n  effects, 3000–3105\n",
    ]:
        assert family in text, f"{family} is missing"

assert resaved() == in_full, "the short ranges didn't reopen as they were"
