# Reviews

## 2027-01-07, at ee1a69d

I drove the built program on a terminal and by `--print`, with lists from gcc, from `go vet` and written by hand. Apart from the bugs below, these held:

- 150 random runs of renames, insertions, missing files and partial lists, against a model.
- 30 kills around a rename of 300 files, other signals, a second copy, a store that's cut short or reached by a link, a stale list, and a source that's changed while it's on the screen.
- Renames with CRLF, a byte order mark or a name that isn't UTF-8. Escape sequences in the code, a paste, terminals from 1×1 to 400×200, and the program piped into itself.
- A file with 20,000 warnings, all altered, which took 4 to 7 s.

### Bugs, worst first

**1. A rename swaps "fix" and "excuse" between two uses of a macro, and says nothing.**

src/util.h:

    #define LESS(a, b) ((a) < (b))
    static inline int fits(int n, unsigned cap) { return LESS(n, cap); }

src/main.c:

    #include "util.h"
    int check(int i, unsigned len) { return LESS(i, len); }

Run `gcc -Wextra -fsyntax-only src/*.c 2> list` and `judged list`, and press `f` (the use in main.c), `e` (the use in util.h) and `q`. Then `mv src lib`, and make the list again from `lib/*.c`.

- Right: the use in main.c is still to fix. The ticket says that a renamed file is treated as if it had always had its new name, and loses none of its verdicts. NOTES.md makes an exception for uses that are replaced or reordered, but no line was touched here.
- Seen: `--print excused` has the one `used at lib/main.c:2:41`, `--print fix` has the one `used at lib/util.h:2:54`, and `--print queue` exits 0. A run on the screen asks nothing, and the swap stays.

It also happens if the macro is used in a.c and b.c, and only a.c is renamed, to z.c. It doesn't with README.md's `-ftrack-macro-expansion=0`.

**2. A renamed file's warning is reported as gone, and asked about as new, if its message has the file's name without the folder.**

Beside a go.mod, api/user.go:

    package api

    type User struct {
    	Name string `json:"name"`
    	Nick string `json:"name"`
    }

`go vet ./... 2> list` gives `api/user.go:5:2: struct field Nick repeats json tag "name" also at user.go:4`. Excuse it, run `mv api/user.go api/account.go`, and make the list again.

- Right: `0 to judge, 0 to fix, 1 excused, 0 waiting, 0 gone`, by rules 13 and 14, which are the ticket's two that must hold.
- Seen: `Gone (excused): api/account.go:5:2: struct field Nick repeats json tag "name" also at user.go:4` and `1 to judge, 0 to fix, 0 excused, 0 waiting, 1 gone`.

Likewise, excuse `src/m.go:1:1: clash with src/a.go:1`, rename src to lib, and list it with both paths changed. NOTES.md has that asked about again, but it's also reported as gone, against rule 14.

**3. A small edit to a minified file takes minutes.**

    def write(version):
        parts = [f"function f{i:04}(a){{if(a==null)return;{'a.x=g(a.y,1);' * 16}}}" for i in range(2000)]
        open("app.min.js", "w").write("".join(parts) + f'var VERSION="{version}";\n')
        open("list", "w").writelines(
            f"app.min.js:1:{i * len(parts[0]) + 23}: Use '===' [eqeqeq]\n" for i in range(2000))

In Python, call `write("1.2.3")`, which makes one line of 490 KB with 2,000 warnings. Run `judged list`, and press `E`, `y` and `q`. Then call `write("1.2.4")`.

- Right: the 2,000 are queued at once, as they are in 0.05 s after `write("1.2.10")`.
- Seen: `--print queue` takes 59 s, and a run on the screen 62 s. With 4,000 warnings on a line of 407 KB, `--print queue` takes 211 s.

**4. An altered warning loses its reminder if a run finds its file missing, and `E` then excuses it unseen.**

Start as in the ticket's case 6: change `print(3)` to `print(33)`, run, and quit. Move src/b.py out of the project, make the list, run, and quit. Bring the file back as src/c.py, make the list, run, and press `E` and `y`.

- Right: as in case 6, it's altered, with `Old line: print(3)`, and `E` asks nothing. The ticket says that an altered warning keeps its reminder, and that it makes no difference whether a run in between found the file missing.
- Seen: `E` and `y` excuse it, and the report is `0 to judge, 1 to fix, 2 excused, 1 waiting, 0 gone`.

The same happens with no rename, if one run's list leaves src/b.py out.

### Gaps, for the owner to decide

The ticket, README.md or NOTES.md allows each of these. I saw each, and each could hurt.

- **A deleted file competes in later renames, with no time limit.** Excuse a warning in legacy/utils/\_\_init\_\_.py, and mark the same one to fix in an identical helpers/\_\_init\_\_.py. Delete legacy, run, and rename helpers to utils. Its warning is now excused without a question, and the one to fix is reported as gone. In the same way, a new package's empty \_\_init\_\_.py takes a deleted package's excuse.
- **A name that the store still knows can't be renamed to.** Delete src/b.py, run, and rename src/a.py to src/b.py: all its warnings are gone and new. Or rename b.py to c.py and copy it to d.py, mark both to fix, delete d.py and rename c.py back: b.py's old excuse returns in place of the newer "fix".
- **One folder's rename can still be unclear.** If src/\_\_init\_\_.py and src/vendor/lib/\_\_init\_\_.py are identical, renaming src to lib asks about the first again.
- **A link left at the old name hides the rename.** After `mv src lib; ln -s lib src`, every warning is gone and new.
- **`--print queue` passes over a line that it can't read as a warning,** if it can read another. With an unjudged `src/a:b.py:1:1: T201 print found` in the list, it prints nothing and exits 0.
- **An excuse can pass to code that nobody judged.** It does if a macro's one use is replaced by another, if the same message moves from `a` to `b` in `f(a, b)`, or if a function is copied to just below itself and only the original is edited.
- **A line number in an unknown form breaks rule 1.** If inserting a line turns `same as L1` into `same as L2`, the warning is asked about again.
