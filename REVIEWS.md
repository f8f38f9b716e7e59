# Reviews

## 2027-01-07, at ee1a69d

I drove the built program on a terminal and by `--print`, with lists from gcc, from `go vet` and written by hand. Apart from the bugs below, these held:

- 150 random runs of renames, insertions, missing files and partial lists, against a model.
- 30 kills around a rename of 300 files, other signals, a second copy, a store that's cut short or reached by a link, a stale list, and a source that's changed while it's on the screen.
- Renames with CRLF, a byte order mark or a name that isn't UTF-8. Escape sequences in the code, a paste, terminals from 1×1 to 400×200, and the program piped into itself.
- A file with 20,000 warnings, all altered, which took 4 to 7 s.

### Bugs, worst first

**1. A rename swaps "fix" and "excuse" between two uses of a macro, and says nothing.**

src/util.h:

    #define LESS(a, b) ((a) < (b))
    static inline int fits(int n, unsigned cap) { return LESS(n, cap); }

src/main.c:

    #include "util.h"
    int check(int i, unsigned len) { return LESS(i, len); }

Run `gcc -Wextra -fsyntax-only src/*.c 2> list` and `judged list`, and press `f` (the use in main.c), `e` (the use in util.h) and `q`. Then `mv src lib`, and make the list again from `lib/*.c`.

- Right: the use in main.c is still to fix. The ticket says that a renamed file is treated as if it had always had its new name, and loses none of its verdicts. NOTES.md makes an exception for uses that are replaced or reordered, but no line was touched here.
- Seen: `--print excused` has the one `used at lib/main.c:2:41`, `--print fix` has the one `used at lib/util.h:2:54`, and `--print queue` exits 0. A run on the screen asks nothing, and the swap stays.

It also happens if the macro is used in a.c and b.c, and only a.c is renamed, to z.c. It doesn't with README.md's `-ftrack-macro-expansion=0`.

**2. A renamed file's warning is reported as gone, and asked about as new, if its message has the file's name without the folder.**

Beside a go.mod, api/user.go:

    package api

    type User struct {
    	Name string `json:"name"`
    	Nick string `json:"name"`
    }

`go vet ./... 2> list` gives `api/user.go:5:2: struct field Nick repeats json tag "name" also at user.go:4`. Excuse it, run `mv api/user.go api/account.go`, and make the list again.

- Right: `0 to judge, 0 to fix, 1 excused, 0 waiting, 0 gone`, by rules 13 and 14, which are the ticket's two that must hold.
- Seen: `Gone (excused): api/account.go:5:2: struct field Nick repeats json tag "name" also at user.go:4` and `1 to judge, 0 to fix, 0 excused, 0 waiting, 1 gone`.

Likewise, excuse `src/m.go:1:1: clash with src/a.go:1`, rename src to lib, and list it with both paths changed. NOTES.md has that asked about again, but it's also reported as gone, against rule 14.

**3. A small edit to a minified file takes minutes.**

    def write(version):
        parts = [f"function f{i:04}(a){{if(a==null)return;{'a.x=g(a.y,1);' * 16}}}" for i in range(2000)]
        open("app.min.js", "w").write("".join(parts) + f'var VERSION="{version}";\n')
        open("list", "w").writelines(
            f"app.min.js:1:{i * len(parts[0]) + 23}: Use '===' [eqeqeq]\n" for i in range(2000))

In Python, call `write("1.2.3")`, which makes one line of 490 KB with 2,000 warnings. Run `judged list`, and press `E`, `y` and `q`. Then call `write("1.2.4")`.

- Right: the 2,000 are queued at once, as they are in 0.05 s after `write("1.2.10")`.
- Seen: `--print queue` takes 59 s, and a run on the screen 62 s. With 4,000 warnings on a line of 407 KB, `--print queue` takes 211 s.

**4. An altered warning loses its reminder if a run finds its file missing, and `E` then excuses it unseen.**

Start as in the ticket's case 6: change `print(3)` to `print(33)`, run, and quit. Move src/b.py out of the project, make the list, run, and quit. Bring the file back as src/c.py, make the list, run, and press `E` and `y`.

- Right: as in case 6, it's altered, with `Old line: print(3)`, and `E` asks nothing. The ticket says that an altered warning keeps its reminder, and that it makes no difference whether a run in between found the file missing.
- Seen: `E` and `y` excuse it, and the report is `0 to judge, 1 to fix, 2 excused, 1 waiting, 0 gone`.

The same happens with no rename, if one run's list leaves src/b.py out.

### Gaps, for the owner to decide

The ticket, README.md or NOTES.md allows each of these. I saw each, and each could hurt.

- **A deleted file competes in later renames, with no time limit.** Excuse a warning in legacy/utils/\_\_init\_\_.py, and mark the same one to fix in an identical helpers/\_\_init\_\_.py. Delete legacy, run, and rename helpers to utils. Its warning is now excused without a question, and the one to fix is reported as gone. In the same way, a new package's empty \_\_init\_\_.py takes a deleted package's excuse.
- **A name that the store still knows can't be renamed to.** Delete src/b.py, run, and rename src/a.py to src/b.py: all its warnings are gone and new. Or rename b.py to c.py and copy it to d.py, mark both to fix, delete d.py and rename c.py back: b.py's old excuse returns in place of the newer "fix".
- **One folder's rename can still be unclear.** If src/\_\_init\_\_.py and src/vendor/lib/\_\_init\_\_.py are identical, renaming src to lib asks about the first again.
- **A link left at the old name hides the rename.** After `mv src lib; ln -s lib src`, every warning is gone and new.
- **`--print queue` passes over a line that it can't read as a warning,** if it can read another. With an unjudged `src/a:b.py:1:1: T201 print found` in the list, it prints nothing and exits 0.
- **An excuse can pass to code that nobody judged.** It does if a macro's one use is replaced by another, if the same message moves from `a` to `b` in `f(a, b)`, or if a function is copied to just below itself and only the original is edited.
- **A line number in an unknown form breaks rule 1.** If inserting a line turns `same as L1` into `same as L2`, the warning is asked about again.

## 2027-01-07, second review, at 3875a78

The code is as it was, so the findings above still stand. I looked where that review didn't: following lines through edits, lists with gaps or extra lines, the screen in tmux, and size. Apart from the bugs below, these held:

- 3,200 edited copies of Python's library files, with 280,000 verdicts, each checked against where its line really went. Functions were inserted, deleted, moved, copied and replaced, and single lines changed. No verdict went to another old line, and no warning was wrongly gone. 270 were asked about again, nearly all after a copy or a move, and two passed to a replacement (see the gaps).
- 10,000 flagged files, a file of 2 million lines, one of 300,000 lines that nearly all repeat, and 20,000 warnings that are ambiguous or replaced. None took more than 4 s.
- A wait that ends today, undoing a set of waits, keys typed ahead after a filter, and a store that's deleted while it's in use.
- NUL and bytes that aren't UTF-8, huge line and column numbers, odd spellings of a path, a named pipe, and a link out of the project.

### Bugs, worst first

**1. If only one of a line's repeats has been judged, a list without them loses its verdict, or passes it to the other.**

a.py is `x = eval(a) + eval(b)`, and the list is:

    a.py:1:5: S307 eval
    a.py:1:15: S307 eval

Press `e` and `q`, which leaves the second unjudged. Run with an empty list, and quit. Then run with both lines again.

- Right: `1 to judge, 0 to fix, 1 excused, 0 waiting, 0 gone`. By rule 7 an incomplete list loses no verdict. Its exception is a list with only some of the repeats, and this one had none. If both had been judged, both verdicts do come back.
- Seen: `2 to judge, 0 to fix, 0 excused, 0 waiting, 0 gone`. Both are new, with no reminder.

Or let the last list have only `a.py:1:15`.

- Right: it's asked about, as it is without the run in between, since nobody has judged it (rules 4, 5 and 12).
- Seen: `0 to judge, 0 to fix, 1 excused, 0 waiting, 0 gone`, and `--print queue` exits 0.

The verdict is also lost if the run in between finds a.py missing, and it comes back as c.py, against rule 13. gcc gives such repeats for `a < n && b < n` with `-Wextra`.

**2. Some of gcc's context lines are taken for warnings, so `--print queue` fails with every warning judged.**

a.cc:

    #include <algorithm>
    #include <vector>
    void order(std::vector<int> &v) {
      std::sort(v.begin(), v.end(), [](auto a, auto b) { int unused; return a < b; });
    }

Run `g++ -Wall -fsyntax-only -ftrack-macro-expansion=0 a.cc 2> list`, which gives one warning, about `unused`. Run `judged list`, and press `E`, `y` and `q`.

- Right: one warning is asked about (rule 5), and `--print queue` then exits 0. The `required from` lines only explain that warning, as a `note:` does.
- Seen: `a.cc:4:12: required from here` is queued too, and the report has `2 excused`. The five `required from` lines in the library's headers give `Skipped 5 warnings`, so `--print queue` exits 1, and no verdict can change that.

It also happens in C, with README.md's command, from line 10,000 on, where gcc's excerpt has no space before it. Put `const char *start = "09:30:00";` on line 10,002, unused in a function, and excuse the warning. The excerpt is read as a warning in a file named `10002 |   const char *start = "09`, and `--print queue` exits 1. On line 9,002 it exits 0.

**3. Inserting a line at the top loses the verdict on a warning about the whole file.**

a.cc has `#include <a>` and `int x;`, and the list is `a.cc:0: No copyright`, on line 0 as cpplint puts it. Excuse it, insert `#include <b>` at the top, and write the same list again.

- Right: `0 to judge, 0 to fix, 1 excused, 0 waiting, 0 gone`. Only an unrelated line was inserted (rule 1), and the list still has the very same warning (rule 6). NOTES.md says that line 0 is read as line 1, but makes no exception to either rule.
- Seen: `Gone (excused): a.cc:1: No copyright` and `1 to judge, 0 to fix, 0 excused, 0 waiting, 1 gone`.

**4. The flagged code can be off the screen in a long line that isn't ASCII.**

a.py is `x = "`, 400 of `語`, and `" + eval(s)`. The list is `a.py:1:410: S307 eval`, with the column in characters. The terminal is 80×24.

- Right: `eval(s)` is shown, as it is with 400 of `a`. NOTES.md says that a line is shown without its start if its column wouldn't fit.
- Seen: the panel has nothing but `語`, with both ends of the line cut off. `]` doesn't bring the end into view.

### Gaps, for the owner to decide

README.md or NOTES.md allows each of these. I saw each, and each could hurt.

- **One run with the list doubled undoes every verdict that has no column.** After `checker >> list`, a run and `q`, they're all ambiguous. They stay so with the right list, and `E` leaves them out, so each has to be judged again by hand.
- **One run while a source file is cut short erases its verdicts.** Empty a.py and the list, run, and press Ctrl-C, which saves too. With a.py restored, its warnings are new, with no reminder. A deleted file would have kept them.
- **One excuse covers every later call of an inlined function.** With `gcc -O2 -Wall -c`, excuse the `-Warray-bounds` for `put(a, 4)`, and add `put(b, 4)` in a new function. gcc warns twice at the same place in `put`, which counts once, and `--print queue` exits 0.
- **A function that replaces another takes its excuses.** Excuse the bare `except:` in `beep()`, and replace that function with `pay(order)`, which has one too. `--print queue` exits 0.
- **Spacing that changes the meaning keeps the excuse,** as when `rm -rf $DIR/build` becomes `rm -rf $DIR /build`.
- **A teammate's verdict can be overwritten.** If a file in the store is replaced while the screen is open, as `git pull` would do, the next verdict in that source file drops theirs without a word.
- **An `in:` that names nothing passes the build.** `--print queue --only in:scr` exits 0 with src unjudged. So does `in:` with the absolute path that the list itself uses.
- **The locale changes gcc's quotes, and so the message.** A warning that's excused under `C.UTF-8` is queued again under `LC_ALL=C`, which a build machine may have.
- **Absolute paths fail if the project is reached through a link.** After `cd` through one, the warnings of `gcc $PWD/a.c` are skipped, and `--print queue` exits 1.
- **A gcc note that ends in a bracket is queued,** as `note: directive argument in the range [0, 65535]` is.
- **A checker that also reads `.judged/` feeds on it.** With `grep -n TODO` as the checker, one warning became 255 in eight runs.
- **The code on the screen can mislead.** A line of 1,200 characters with no column has an end that can't be seen. A right-to-left override (U+202E) isn't shown at all. If the checker ends a line at U+2028, as JavaScript does, the line below the flagged one is marked.
