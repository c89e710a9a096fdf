#!/usr/bin/env python3
"""Types into the built program, PROGRAM, on a terminal of its own, with this folder as its home."""
import fcntl
import os
import pty
import re
import select
import shutil
import signal
import struct
import subprocess
import termios


# A shell with job control. Once Ctrl-Z has stopped the game, it waits past an autosave and kills it.
JOB = '"$0" "$@"; sleep 2; kill -KILL %1 && sleep 1'


def take_terminal():
    """Gives a new session its terminal. A shell's job control looks for that on standard error."""
    fcntl.ioctl(0, termios.TIOCSCTTY, 0)
    os.dup2(0, 2)


def play(steps, closes_window=False, suspends=False, forest="1"):
    """Types each step's keys, waits for its text to be drawn, and then quits, hangs up or suspends."""
    terminal, child_end = pty.openpty()
    fcntl.ioctl(terminal, termios.TIOCSWINSZ, struct.pack("HHHH", 24, 80, 0, 0))
    game = subprocess.Popen(
        (["/bin/sh", "-mc", JOB] if suspends else []) + [os.environ["PROGRAM"], "--forest", forest],
        stdin=child_end,
        stdout=child_end,
        start_new_session=suspends,
        preexec_fn=take_terminal if suspends else None,
        env={"HOME": os.getcwd(), "TERM": "xterm-256color"},
    )
    os.close(child_end)

    def read():
        assert select.select([terminal], [], [], 30)[0], "it stopped drawing"
        try:
            return os.read(terminal, 65536)
        except OSError:
            return b""

    try:
        for keys, text in steps:
            # Ctrl-L redraws everything. Spaces are ignored, since most are drawn as cursor moves.
            os.write(terminal, keys.encode() + b"\x0c" if keys else b"")
            drawn = b""
            while text.replace(" ", "").encode() not in re.sub(rb"\x1b\[[0-9;?]*[A-Za-z]| ", b"", drawn):
                more = read()
                assert more, f"it ended without showing {text!r}"
                drawn += more

        if closes_window:
            os.close(terminal)
            assert game.wait(30) == -signal.SIGHUP
            return

        os.write(terminal, b"\x1a" if suspends else b"q")
        while read():
            pass
        assert game.wait(30) == 0
    finally:
        game.kill()


# Pick two figs and eat one, then quit with its seed still inside him.
play([("", "Your mate is sealed"), ("\r", "Season 1, turn 0"), ("jjjh  ehhh", "falls in 8 turns")])
assert os.path.exists(".local/share/figs/forest.save")

# The seed falls in a gap on time, grows, and is the last tree standing.
idle_season = "." * 80 + "\r"
play([("", "falls in 8 turns"), (idle_season, "grew into fig 10"), ("\r\rc", "Season 2, turn 0")])

# Closing the window loses nothing, even before the next autosave is due.
play([("", "Season 2, turn 0"), ("...", "Season 2, turn 3")], closes_window=True)

# Nor does a game that's suspended at once and never resumed.
play([("", "Season 2, turn 3"), ("...", "Season 2, turn 6")], suspends=True)
play([("", "Season 2, turn 6"), ((idle_season + "c") * 5, "In 6 seasons here they raised 0 chicks")])

# A whole load is picked, and another key feeds it. A restart comes back to the same turn and food.
os.remove(".local/share/figs/forest.save")
play([("", "Your mate is sealed"), ("\rllljf", "He tosses 8 fruits"), ("khhhf", "He passes 8 fruits")], forest="7")
play([("", "Season 1, turn 24"), (".", "█░░░░░ 127")], forest="7")

# A save from before there were homes comes back on its turn, and its chicks have left.
golden = os.path.join(os.path.dirname(__file__), "../src/golden/fourteen_chicks.save")
shutil.copyfile(golden, ".local/share/figs/forest.save")
play([("", "Season 6, turn 55"), ("y", "Homes: 0 of 4. Left for good: 14."), ("y.", "turn 56")], forest="2")
play([("", "Season 6, turn 56"), ("y", "Left for good: 14.")], forest="2")
