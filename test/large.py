#!/usr/bin/env python3
"""Judges two thousand warnings in the built program, then renames and edits every file."""
import glob
import json
import os
import random
import shutil
import sys
import time

sys.dont_write_bytecode = True
from driver import printed, run

FILES, FUNCTIONS = 50, 20  # Each function has two warnings.
random.seed(1)


def function(name):
    """Returns (line, label) pairs. A flagged line has a label, which the program never sees."""
    return [
        (f"def {name}(x):", None),
        ("    y = eval(x)", f"{name}.eval"),
        ("    try:", None),
        (f"        run_{name}(y)", None),
        ("    except:", f"{name}.except"),
        ("        pass", None),
        ("", None),
    ]


def write(project):
    """Writes the sources and the list, and returns the label of each (path, line number)."""
    labels, listing = {}, []
    for path, functions in sorted(project.items()):
        lines = [line for each in functions for line in each]
        with open(path, "w") as source:
            source.writelines(text + "\n" for text, _ in lines)
        for number, (_, label) in enumerate(lines, 1):
            if label:
                labels[path, number] = label
                listing.append(f"{path}:{number}:5: do not use {label.split('.')[1]}\n")
    with open("list", "w") as warnings:
        warnings.writelines(listing)
    return labels


def saved_choices(labels):
    choices = {}
    for name in glob.glob(".judged/*.json"):
        with open(name) as saved:
            dossier = json.load(saved)
        for case in dossier["cases"]:
            label = labels[dossier["path"], case["warning"]["line"]]
            choices[label] = case.get("verdict", {}).get("choice")
    return choices


project = {
    f"m{file}.py": [function(f"f{file}_{number}") for number in range(FUNCTIONS)]
    for file in range(FILES)
}
labels = write(project)
keys = "".join(random.choice("fe") for _ in labels)
expected = {label: {"f": "fix", "e": "excuse"}[key] for label, key in zip(labels.values(), keys)}
assert len(expected) == 2000

with open("list") as warnings:
    rows = warnings.read().splitlines()
assert printed("queue") == (3, rows) and not os.path.exists(".judged")
assert run("/EVAL !in:m0.py\rEy") == ["1020 to judge, 0 to fix, 980 excused, 0 waiting, 0 gone"]
assert printed("excused") == (3, [row for row in rows[2 * FUNCTIONS:] if row.endswith("eval")])
shutil.rmtree(".judged")
assert run("Wyu") == ["2000 to judge, 0 to fix, 0 excused, 0 waiting, 0 gone"]

assert run(keys)[-1].endswith("0 waiting, 0 gone")
assert saved_choices(labels) == expected
assert printed("queue") == (0, [])

os.mkdir("lib")
for path in project:
    os.remove(path)
project = {f"lib/{path}": functions for path, functions in project.items()}
labels = write(project)
assert printed("queue") == (0, []) and printed("gone") == (0, [])
assert len(run("")) == 1 and saved_choices(labels) == expected

for path, functions in project.items():
    edited, fixed, *others = functions
    edited[1] = ("    y = eval(x + z)", edited[1][1])
    expected[edited[1][1]] = None
    del expected[fixed[4][1]]
    fixed[4] = ("    except OSError:", None)
    for each in others:
        each[:] = [(text.replace("    ", "\t").replace(" = ", "="), label) for text, label in each]
        each.insert(random.randrange(len(each)), (f"\tlog({random.random()})", None))
    functions.append(function(f"new_{path[4:-3]}"))
    expected.update((label, None) for _, label in functions[-1] if label)
    random.shuffle(functions)

labels = write(project)
*gone, totals = run("")
assert saved_choices(labels) == expected
assert len(gone) == FILES and all(line.endswith("do not use except") for line in gone), gone
assert totals.startswith(f"{3 * FILES} to judge"), totals

# Work on a line mustn't grow faster than the line, whatever it's made of. If it did, this would take
# minutes.
marks = "\\\"'`1 "
long_lines = [(first + second) * 200_000 for first in marks for second in marks]
with open("long.sh", "w") as source, open("list", "w") as warnings:
    source.writelines(line + "\n" for line in ["short"] * 30 + long_lines)
    warnings.writelines(f"long.sh:1: bad {line}\n" for line in long_lines)
started = time.monotonic()
assert run("")[-1].startswith(f"{len(long_lines)} to judge")
assert time.monotonic() - started < 30

# A set saves its file once. With a save for each warning, this would take minutes too.
labels = write({"big.py": [function(f"big_{number}") for number in range(10_000)]})
started = time.monotonic()
assert run("FyuEy")[-1].startswith(f"0 to judge, 0 to fix, {len(labels)} excused")
assert time.monotonic() - started < 30

# A rename mustn't compare each warning with every other, whether or not it's clear.
big = [function(f"big_{number}") for number in range(10_000)]
started = time.monotonic()
os.remove("big.py")
write({"moved.py": big})
assert run("") == [f"0 to judge, 0 to fix, {len(labels)} excused, 0 waiting, 0 gone"]
os.remove("moved.py")
write({"one.py": big, "other.py": big})
assert run("") == [f"{2 * len(labels)} to judge, 0 to fix, 0 excused, 0 waiting, 0 gone"]
assert time.monotonic() - started < 60

# Nor each file with every other, though they all have the same lines.
shutil.rmtree(".judged")
for number in range(1000):
    os.makedirs(f"old/{number}")
write({f"old/{number}/init.py": [function("same")] for number in range(1000)})
run("/in:old/7\rFy/\x15\rEy")
os.rename("old", "new")
write({f"new/{number}/init.py": [function("same")] for number in range(1000)})
assert run("") == ["0 to judge, 2 to fix, 1998 excused, 0 waiting, 0 gone"]
assert [row.split(":")[0] for row in printed("fix")[1]] == ["new/7/init.py"] * 2


# Nor each use of a macro with every other, when all their files get new names.
def write_uses(name):
    with open("list", "w") as warnings:
        for number in range(5000):
            with open(name(number), "w") as source:
                source.write(f"int f{number} = M + M;\n")
            for column in (11, 15):
                warnings.write("m.h:1:9: warning: bad\n")
                warnings.write(f"{name(number)}:1:{column}: note: in expansion of macro 'M'\n")


shutil.rmtree(".judged")
with open("m.h", "w") as header:
    header.write("#define M 1\n")
started = time.monotonic()
write_uses(lambda number: f"a{number}.c")
run("fEy")
for path in glob.glob("a*.c"):
    os.remove(path)
write_uses(lambda number: f"z{4999 - number}.c")
assert run("") == ["0 to judge, 1 to fix, 9999 excused, 0 waiting, 0 gone"]
assert printed("fix") == (3, ["m.h:1:9: warning: bad (used at z4999.c:1:11)"])
assert time.monotonic() - started < 30
