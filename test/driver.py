"""Runs the built program on the file named list, for the scripts beside this."""
import fcntl
import os
import pty
import select
import struct
import subprocess
import termios
import time


def run(keys):
    """Types the keys and then q, and returns the lines of the report."""
    terminal, device = pty.openpty()
    fcntl.ioctl(terminal, termios.TIOCSWINSZ, struct.pack("HHHH", 24, 80, 0, 0))
    child = subprocess.Popen([os.environ["PROGRAM"], "list"], stdin=device, stdout=device)
    os.close(device)
    output, unsent, started = b"", keys.encode() + b"q", time.monotonic()
    try:
        while select.select([terminal], [], [], 120)[0]:
            try:
                output += os.read(terminal, 1 << 16)
            except OSError:  # The program has closed the terminal.
                break
            if unsent and b"q quit" in output:
                unsent = unsent[os.write(terminal, unsent):]
        assert child.wait(10) == 0
    finally:
        child.kill()
    print(f"{len(keys)} keys took {time.monotonic() - started:.2f} s")
    after_screen = output.decode().rsplit("\x1b[?1049l", 1)[1]
    return after_screen.splitlines()


def printed(*options):
    """Runs --print with no terminal, and returns its exit code and its rows."""
    command = [os.environ["PROGRAM"], "list", "--print", *options]
    done = subprocess.run(command, stdin=subprocess.DEVNULL, stdout=subprocess.PIPE, text=True)
    return done.returncode, done.stdout.splitlines()
