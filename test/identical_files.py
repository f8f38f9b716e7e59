#!/usr/bin/env python3
"""Moves a thousand files with the same lines, which mustn't each be compared with every other."""
import os
import sys

sys.dont_write_bytecode = True
from driver import printed, run
from generated import function, write

for number in range(1000):
    os.makedirs(f"old/{number}")
write({f"old/{number}/init.py": [function("same")] for number in range(1000)})
run("/in:old/7\rFy/\x15\rEy")
os.rename("old", "new")
write({f"new/{number}/init.py": [function("same")] for number in range(1000)})
assert run("") == ["0 to judge, 2 to fix, 1998 excused, 0 waiting, 0 gone"]
assert [row.split(":")[0] for row in printed("fix")[1]] == ["new/7/init.py"] * 2
