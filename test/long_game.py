#!/usr/bin/env python3
"""Makes, undoes and redoes 10,000 moves in the built program, $PROGRAM, from three positions."""
import fcntl
import os
import pty
import select
import struct
import subprocess
import termios
import time

MOVES = 10_000

keyboard, terminal = pty.openpty()
fcntl.ioctl(terminal, termios.TIOCSWINSZ, struct.pack("4H", 24, 80, 0, 0))
program = subprocess.Popen([os.environ["PROGRAM"]], stdin=terminal, stdout=terminal)
os.close(terminal)
os.set_blocking(keyboard, False)


def type_until(keys, expected):
    """Reads while it types, since the program can't go on while its output is unread."""
    seen = b""
    while keys or expected not in seen:
        readable, writable, _ = select.select([keyboard], [keyboard] if keys else [], [], 30)
        assert readable or writable, f"it didn't show {expected}"
        if readable:
            seen = seen[-8192:] + os.read(keyboard, 65536)
        if writable:
            keys = keys[os.write(keyboard, keys[:1024]):]
            seen = b""


def undo_and_redo(moves):
    """Ends at the floe's first position."""
    type_until(b"u" * moves, b"moves 0 ")
    type_until(b"y" * moves, b"moves %d " % moves)
    type_until(b"u" * moves, b"moves 0 ")


try:
    type_until(b"", b"moves 0 ")

    # The last floe has the largest herd. The mother swims to and fro beside it.
    type_until(b"p" + b"ad" * (MOVES // 2), b"moves %d " % MOVES)
    undo_and_redo(MOVES)

    # No position takes longer to search than the first of these, and no lost one than the second.
    # A search at every key would take many minutes.
    for opening, to_and_fro, key, answer in [
        (b"aaaasssdddwwadddaaassasssddddws", b"ws", b"t", b"63 moves to the sun"),
        (b"aaaasssdddwwadddaaassasssddswaawwwdwwdda", b"da", b"", b"go back 13 moves"),
    ]:
        began = time.monotonic()
        type_until(opening + key, answer)
        type_until(to_and_fro * (MOVES // 2), b"moves %d " % (len(opening) + MOVES))
        undo_and_redo(len(opening) + MOVES)
        assert time.monotonic() - began < 60, f"it was slow after {opening}"
finally:
    program.kill()
    program.wait()
