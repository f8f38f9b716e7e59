#!/usr/bin/env python3
"""Renames the files of ten thousand uses, which mustn't each be compared with every other."""
import glob
import os
import sys
import time

sys.dont_write_bytecode = True
from driver import printed, run


def write_uses(name):
    with open("list", "w") as warnings:
        for number in range(5000):
            with open(name(number), "w") as source:
                source.write(f"int f{number} = M + M;\n")
            for column in (11, 15):
                warnings.write("m.h:1:9: warning: bad\n")
                warnings.write(f"{name(number)}:1:{column}: note: in expansion of macro 'M'\n")


with open("m.h", "w") as header:
    header.write("#define M 1\n")
started = time.monotonic()
write_uses(lambda number: f"a{number}.c")
run("fEy")
for path in glob.glob("a*.c"):
    os.remove(path)
write_uses(lambda number: f"z{4999 - number}.c")
assert run("") == ["0 to judge, 1 to fix, 9999 excused, 0 waiting, 0 gone"]
assert printed("fix") == (3, ["m.h:1:9: warning: bad (used at z4999.c:1:11)"])
assert time.monotonic() - started < 30
