#!/usr/bin/env python3
"""Judges a file's twenty thousand warnings as a set, and then renames that file."""
import os
import sys
import time

sys.dont_write_bytecode = True
from driver import run
from generated import function, write

big = [function(f"big_{number}") for number in range(10_000)]

# A set saves its file once. With a save for each warning, this would take minutes.
labels = write({"big.py": big})
started = time.monotonic()
assert run("FyuEy")[-1].startswith(f"0 to judge, 0 to fix, {len(labels)} excused")
assert time.monotonic() - started < 30

# A rename mustn't compare each warning with every other, whether or not it's clear.
started = time.monotonic()
os.remove("big.py")
write({"moved.py": big})
assert run("") == [f"0 to judge, 0 to fix, {len(labels)} excused, 0 waiting, 0 gone"]
os.remove("moved.py")
write({"one.py": big, "other.py": big})
assert run("") == [f"{2 * len(labels)} to judge, 0 to fix, 0 excused, 0 waiting, 0 gone"]
assert time.monotonic() - started < 60
