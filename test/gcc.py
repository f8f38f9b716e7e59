#!/usr/bin/env python3
"""Gives the built program the lists of the real gcc and g++."""
import os
import shutil
import subprocess
import sys

sys.dont_write_bytecode = True
from driver import printed, run

if not (shutil.which("gcc") and shutil.which("g++")):
    with open(os.environ["SKIP_FILE"], "w") as reason:
        reason.write("it needs gcc and g++")
    sys.exit()

TOP = os.getcwd()


def start(name):
    os.mkdir(f"{TOP}/{name}")
    os.chdir(f"{TOP}/{name}")


def add(path, *lines):
    with open(path, "a") as source:
        source.writelines(line + "\n" for line in lines)


def check(command):
    subprocess.run(f"({command}) 2> list", shell=True, check=True)


def uses(tab):
    """Returns the places of each row's uses, without their columns."""
    rows = [row.split("(used at ")[1].rstrip(")") for row in printed(tab)[1]]
    return [" ".join(place.rsplit(":", 1)[0] for place in row.split(", ")) for row in rows]


def totals(*counts):
    return ["{} to judge, {} to fix, {} excused, 0 waiting, 0 gone".format(*counts)]


start("readme")
for top, keys, place in [("", "e", "hello.c:2:"), ("// This program does nothing.\n", "", "hello.c:3:")]:
    with open("hello.c", "w") as source:
        source.write(top + "int main(void) {\n    int spare;\n    return 0;\n}\n")
    check("gcc -Wall -fsyntax-only hello.c")
    assert run(keys) == totals(0, 0, 1) and printed("excused")[1][0].startswith(place)

start("macro")
add("m.h", "#define LESS(a, b) ((a) < (b))")
for name in "ab":
    add(f"{name}.c", '#include "m.h"', f"int {name}(int i, unsigned n) {{ return LESS(i, n); }}")
check("gcc -Wextra -fsyntax-only *.c")
run("ef")
os.rename("a.c", "z.c")
check("gcc -Wextra -fsyntax-only *.c")
assert run("") == totals(0, 1, 1) and uses("excused") == ["z.c:2"] and uses("fix") == ["b.c:2"]

for name, body in [("subscript", "p[4] = 1;"), ("format", '__builtin_sprintf(p, "hello");')]:
    start(name)
    add("a.c", f"static inline void put(char *p) {{ {body} }}", "char a[4], b[4];")
    add("a.c", "void f(void) { put(a); }")
    check("gcc -O2 -Wall -c a.c")
    assert run("e") == totals(0, 0, 1)
    check("gcc -O2 -Wall -c a.c; gcc -O2 -Wall -c a.c")
    assert printed("queue") == (0, [])
    add("a.c", "void g(void) { put(b); }")
    check("gcc -O2 -Wall -c a.c")
    assert run("E") == totals(2, 0, 0) and uses("queue") == ["a.c:3", "a.c:4"]

GXX = "g++ -Wall -fsyntax-only -ftrack-macro-expansion=0 *.cc"

start("library")
add("a.cc", "#include <algorithm>", "#include <vector>", "void order(std::vector<int> &v) {")
add("a.cc", "  std::sort(v.begin(), v.end(), [](auto a, auto b) { int unused; return a < b; });", "}")
check(GXX)
assert run("e") == totals(0, 0, 1) and printed("queue") == (0, [])

start("excerpt")
add("a.c", *[""] * 10_000, "void f(void) {", '  const char *start = "09:30:00";', "}")
check("gcc -Wall -fsyntax-only -ftrack-macro-expansion=0 *.c")
assert run("e") == totals(0, 0, 1) and printed("queue") == (0, [])

start("template")
add("a.cc", "template <class T> int half(T x) {", "  int unused;", "  int spare;", "  return x / 2;")
add("a.cc", "}", "int f() { return half(1); }")
check(GXX)
assert uses("queue") == ["a.cc:6"] * 2 and run("ee") == totals(0, 0, 2)
add("a.cc", "int g() { return half(1L); }")
add("b.cc", "#warning old")
check(GXX)
assert run("") == totals(5, 0, 0) and "used at" not in printed("queue")[1][-1]

start("header")
add("h.h", "template <class T> int half(T x) {", "  int unused;", "  return x / 2;", "}")
add("a.cc", '#include "h.h"', "int f() { return half(1); }")
add("b.cc", '#include "h.h"', "int g() { return half(1L); }")
check(GXX)
run("ef")
os.rename("a.cc", "z.cc")
check(GXX)
assert run("") == totals(0, 1, 1) and uses("excused") == ["z.cc:2"] and uses("fix") == ["b.cc:2"]
