#!/usr/bin/env python3
"""Judges two thousand warnings in the built program, then renames and edits every file."""
import glob
import json
import os
import random
import shutil
import sys

sys.dont_write_bytecode = True
from driver import printed, run
from generated import function, write

FILES, FUNCTIONS = 50, 20  # Each function has two warnings.
random.seed(1)


def saved_choices(labels):
    choices = {}
    for name in glob.glob(".judged/*.json"):
        with open(name) as saved:
            dossier = json.load(saved)
        for case in dossier["cases"]:
            label = labels[dossier["path"], case["warning"]["line"]]
            choices[label] = case.get("verdict", {}).get("choice")
    return choices


project = {
    f"m{file}.py": [function(f"f{file}_{number}") for number in range(FUNCTIONS)]
    for file in range(FILES)
}
labels = write(project)
keys = "".join(random.choice("fe") for _ in labels)
expected = {label: {"f": "fix", "e": "excuse"}[key] for label, key in zip(labels.values(), keys)}
assert len(expected) == 2000

with open("list") as warnings:
    rows = warnings.read().splitlines()
assert printed("queue") == (3, rows) and not os.path.exists(".judged")
assert run("/EVAL !in:m0.py\rEy") == ["1020 to judge, 0 to fix, 980 excused, 0 waiting, 0 gone"]
assert printed("excused") == (3, [row for row in rows[2 * FUNCTIONS:] if row.endswith("eval")])
shutil.rmtree(".judged")
assert run("Wyu") == ["2000 to judge, 0 to fix, 0 excused, 0 waiting, 0 gone"]

assert run(keys)[-1].endswith("0 waiting, 0 gone")
assert saved_choices(labels) == expected
assert printed("queue") == (0, [])

os.mkdir("lib")
for path in project:
    os.remove(path)
project = {f"lib/{path}": functions for path, functions in project.items()}
labels = write(project)
assert printed("queue") == (0, []) and printed("gone") == (0, [])
assert len(run("")) == 1 and saved_choices(labels) == expected

for path, functions in project.items():
    edited, fixed, *others = functions
    edited[1] = ("    y = eval(x + z)", edited[1][1])
    expected[edited[1][1]] = None
    del expected[fixed[4][1]]
    fixed[4] = ("    except OSError:", None)
    for each in others:
        each[:] = [(text.replace("    ", "\t").replace(" = ", "="), label) for text, label in each]
        each.insert(random.randrange(len(each)), (f"\tlog({random.random()})", None))
    functions.append(function(f"new_{path[4:-3]}"))
    expected.update((label, None) for _, label in functions[-1] if label)
    random.shuffle(functions)

labels = write(project)
*gone, totals = run("")
assert saved_choices(labels) == expected
assert len(gone) == FILES and all(line.endswith("do not use except") for line in gone), gone
assert totals.startswith(f"{3 * FILES} to judge"), totals
