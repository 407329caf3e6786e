#!/usr/bin/env python3
"""Plays the longest voyage of the built program, $PROGRAM, on a very large terminal."""
import fcntl
import os
import pty
import signal
import struct
import subprocess
import termios

signal.alarm(150)
keyboard, terminal = pty.openpty()
fcntl.ioctl(terminal, termios.TIOCSWINSZ, struct.pack("4H", 100, 360, 0, 0))
command = [os.environ["PROGRAM"], "--voyage", "4", "--seed", "1"]
program = subprocess.Popen(command, stdin=terminal, stdout=terminal)
os.close(terminal)


def wait_for(text):
    recent = b""
    while text not in recent:
        recent = recent[-100:] + os.read(keyboard, 65536)


wait_for(b"cast off")

# Racing off at full ahead leaves the convoy behind, so it soon calls for help.
os.write(keyboard, b"\rhwww")
wait_for(b"cut off")

# Again with Aurora in tow, and three ships that have to go round Bergen.
os.write(keyboard, b"pr\rt2hwww")
wait_for(b"MIXED")
wait_for(b"cut off")
os.write(keyboard, b"qq")
wait_for(b"You delivered 0 tons")
assert program.wait() == 0
