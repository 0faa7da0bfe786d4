#!/usr/bin/env python3
# Freezes the terminal of the built program, PROGRAM, and sends it a signal. This isn't in
# main.tests, since a fake terminal can't block the program as a real one does.
import fcntl
import multiprocessing
import os
import pty
import select
import signal
import tempfile
import termios
import time
from pathlib import Path

ROUGH, EDITED = "cats,3", "cats, 3, 55\n"
ENTER_SCREEN, LEAVE_SCREEN = b"\x1b[?1049h", b"\x1b[?1049l"


class Session:
    """Runs the program as a shell's foreground job. This process plays the shell."""

    def __init__(self, folder):
        self.working = Path(folder, "index.txt")
        self.working.write_text(ROUGH)
        self.terminal, self.its_end = pty.openpty()
        termios.tcsetwinsize(self.its_end, (24, 80))
        os.setsid()
        fcntl.ioctl(self.its_end, termios.TIOCSCTTY, 0)
        signal.signal(signal.SIGTTOU, signal.SIG_IGN)

        self.pid = os.fork()
        if self.pid == 0:
            os.setpgid(0, 0)
            os.tcsetpgrp(self.its_end, os.getpid())
            signal.signal(signal.SIGTTOU, signal.SIG_DFL)
            for stream in 0, 1, 2:
                os.dup2(self.its_end, stream)
            program = os.environ["PROGRAM"]
            os.execv(program, [program, self.working, Path(folder, "finished.txt")])

    def press(self, keys, until=b""):
        """Returns what's drawn, once that includes `until`."""
        os.write(self.terminal, keys)
        drawn = b""
        while until not in drawn:
            assert select.select([self.terminal], [], [], 30)[0], f"it didn't show {until}"
            drawn += os.read(self.terminal, 65536)
        return drawn

    def edit(self):
        self.press(b"e, 55\r", until=b"unsaved")

    def freeze(self):
        termios.tcflow(self.its_end, termios.TCOOFF)

    def resume(self):
        assert os.WIFSTOPPED(os.waitpid(self.pid, os.WUNTRACED)[1]), "it didn't stop"
        os.kill(self.pid, signal.SIGCONT)

    def end_by(self, sent):
        time.sleep(0.5)  # This lets it get stuck first.
        os.kill(self.pid, sent)
        status = os.waitpid(self.pid, 0)[1]
        self.pid = None
        assert os.waitstatus_to_exitcode(status) == -sent, "it didn't end by the signal"


def while_idle(session):
    session.edit()
    session.freeze()


def while_drawing(session):
    while_idle(session)
    session.press(b"?")


def partway_through_drawing(session):
    """Nobody reads the terminal, as over a stalled connection, so its buffer fills."""
    session.edit()
    termios.tcsetwinsize(session.its_end, (200, 300))
    for _ in range(100):
        session.press(b"\x0c")
        time.sleep(0.01)


def before_a_resize(session):
    while_idle(session)
    termios.tcsetwinsize(session.its_end, (30, 90))


def before_a_stop(session):
    while_idle(session)
    os.kill(session.pid, signal.SIGSTOP)
    session.resume()


def before_ctrl_z(session):
    while_idle(session)
    session.press(b"\x1a")


def while_suspended(session):
    session.edit()
    session.press(b"\x1a", until=LEAVE_SCREEN)
    session.freeze()
    session.resume()


def after_resuming(session):
    session.edit()
    session.press(b"\x1a", until=LEAVE_SCREEN)
    session.resume()
    drawn = session.press(b"", until=b"unsaved")
    assert ENTER_SCREEN in drawn and LEAVE_SCREEN not in drawn, "it didn't take the screen back"
    session.freeze()


def with_nothing_edited(session):
    session.freeze()


def check(prepare, sent, expected):
    signal.signal(signal.SIGALRM, lambda *_: exit("it didn't end"))
    signal.alarm(90)
    with tempfile.TemporaryDirectory() as folder:
        session = Session(folder)
        try:
            session.press(b"", until=b"heading")
            prepare(session)
            session.end_by(sent)
        finally:
            if session.pid:
                os.kill(session.pid, signal.SIGKILL)
        found = session.working.read_text()
        assert found == expected, f"the file holds {found!r}"


# The terminal freezes at each point where the program writes to it.
CASES = [
    (while_idle, EDITED),
    (while_drawing, EDITED),
    (partway_through_drawing, EDITED),
    (before_a_resize, EDITED),
    (before_a_stop, EDITED),
    (before_ctrl_z, EDITED),
    (while_suspended, EDITED),
    (after_resuming, EDITED),
    (with_nothing_edited, ROUGH),
]

# Each takes ten seconds to give up on its terminal, so they run side by side.
Process = multiprocessing.get_context("fork").Process
runs = [
    Process(target=check, args=(prepare, sent, expected), name=f"{sent.name} {prepare.__name__}")
    for prepare, expected in CASES
    for sent in (signal.SIGTERM, signal.SIGHUP)
]
for run in runs:
    run.start()
for run in runs:
    run.join()

failed = [run.name for run in runs if run.exitcode != 0]
assert not failed, f"failed: {', '.join(failed)}"
