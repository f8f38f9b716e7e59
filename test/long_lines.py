#!/usr/bin/env python3
"""Checks that work on a line grows no faster than the line, whatever it's made of.

If it did, this would take minutes.
"""
import sys
import time

sys.dont_write_bytecode = True
from driver import run

marks = "\\\"'`1 "
long_lines = [(first + second) * 200_000 for first in marks for second in marks]
with open("long.sh", "w") as source, open("list", "w") as warnings:
    source.writelines(line + "\n" for line in ["short"] * 30 + long_lines)
    warnings.writelines(f"long.sh:1: bad {line}\n" for line in long_lines)
started = time.monotonic()
assert run("")[-1].startswith(f"{len(long_lines)} to judge")
assert time.monotonic() - started < 30
