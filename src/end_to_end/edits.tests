// Which verdicts follow their lines when a file is edited between two runs.
import tasks
import server/scenarios { HostProcess, write_file }
import ../main { with_project }
import ./driver { final_report, found, press, quit, screen, start }

const load: List<Text> = ["def load(s):", "    return eval(s)"]
const fixed_load: List<Text> = ["def load(s):", "    return int(s)"]
const size: List<Text> = ["def size(s):", "    return len(s)"]
const handle: List<Text> = ["def handle(s):", "    return eval(s)"]

fn guarded(name: Str, work: Str, handler: Str = "except:") -> List<Text> {
  ["def {name}():", "    try:", "        {work}", "    {handler}", "        pass"]
}

// Puts a blank line between each two.
fn source(functions: [List<Text>]) -> List<Text> { functions.join([""]) }

// Writes a.py, and a list that flags each `eval(` and each bare `except:` in it.
fn write_and_check(lines: [Text]) {
  var list = ""
  for at, line in lines {
    if line.contains("eval(") { list.add("a.py:{at + 1}:1: S307 eval\n") }
    if line.contains("except:") { list.add("a.py:{at + 1}:1: E722 bare except\n") }
  }

  write_file("a.py", lines.join("\n") + "\n")
  write_file("list", list)
}

// Judges the first text's warnings by these keys, and starts a run on the second text.
fn start_after_edit(before: [Text], keys: Str, after: [Text]) -> HostProcess {
  write_and_check(before)
  first = start("list", "0 of {keys.size} judged")
  press(first, keys, "{keys.size} of {keys.size} judged")
  quit(first)

  write_and_check(after)
  start("list", "q quit")
}

// Returns the status and the place of each row in the tabs Queue, To fix and Excused.
fn rows(app: HostProcess) -> List<Text> {
  var found = List<Text>()
  for _ in 0..3 {
    for line in screen(app).lines() {
      if line.words().list() is [status, place, "S307" | "E722", ..] {
        found.push("{status} {place}")
      }
    }

    app.type_text("\x1b[C")
    _ = tasks.sleep(1s)
  }

  found
}

test "an excuse moves with its function" with scenarios {
  with_project(() => {
    app = start_after_edit(source([load, size]), "e", source([size, load]))
    expect rows(app) == ["excused a.py:5"]
    expect final_report(app) == ["0 to judge, 0 to fix, 1 excused, 0 waiting, 0 gone"]
  })
}

test "verdicts last when a paragraph's lines are sorted" with scenarios {
  with_project(() => {
    lines: List<Text> = ["c = eval(z)", "b = 2", "a = eval(x)"]
    app = start_after_edit(lines, "ef", lines.sorted())
    expect rows(app) == ["fix a.py:1", "excused a.py:3"]
    expect final_report(app) == ["0 to judge, 1 to fix, 1 excused, 0 waiting, 0 gone"]
  })
}

test "an excuse lasts when its paragraph is split and another line is edited" with scenarios {
  with_project(() => {
    app = start_after_edit(source([load, size]), "e", [
      "def load(s):",
      "",
      "    # trusted",
      "    return eval(s)",
      "",
      "def size(s):",
      "    return len(s) + 1",
    ])

    expect rows(app) == ["excused a.py:4"]
    expect final_report(app) == ["0 to judge, 0 to fix, 1 excused, 0 waiting, 0 gone"]
  })
}

test "an excuse stays with its line if the edit could have been an insertion" with scenarios {
  with_project(() => {
    app = start_after_edit(source([load, size]), "e", source([fixed_load, handle, size]))
    expect rows(app) == ["excused a.py:5"]
    expect final_report(app) == ["0 to judge, 0 to fix, 1 excused, 0 waiting, 0 gone"]
  })
}

test "the original keeps its excuse when a copy is only inserted" with scenarios {
  with_project(() => {
    (a, b) = (guarded("a", "a_work()"), guarded("b", "b_work()"))
    app = start_after_edit(source([a, b]), "fe", source([guarded("n", "b_work()"), a, b]))
    expect rows(app) == ["new a.py:4", "fix a.py:10", "excused a.py:16"]
    expect final_report(app) == ["1 to judge, 1 to fix, 1 excused, 0 waiting, 0 gone"]
  })
}

test "a warning that has only changed places with its neighbor isn't reported" with scenarios {
  with_project(() => {
    write_file("a.py", "def f():\n x = eval(y)\n a()\n\ndef g():\n x = eval(y)\n b()\n")
    write_file("list", "a.py:2: no eval\na.py:6: no eval\n")
    first = start("list", "0 of 2 judged")
    press(first, "fe", "2 of 2 judged")
    quit(first)

    write_file("a.py", "def f():\n a()\n x = eval(y)\n\ndef g():\n x = eval(y)\n b()\n")
    write_file("list", "a.py:3: no eval\na.py:6: no eval\n")
    second = start("list", "may be a warning that was to fix")
    quit(second)
    expect screen(second).trim() == "1 to judge, 0 to fix, 1 excused, 0 waiting, 0 gone"
  })
}

test "a line that turns up alone in another function is ambiguous" with scenarios {
  with_project(() => {
    edited_size: List<Text> = ["def size(s):", "    log(s)", "    return eval(s)"]
    app = start_after_edit(source([load, size]), "e", source([fixed_load, edited_size]))
    expect screen(app).contains("this may be a warning that was excused")
    expect rows(app) == ["ambiguous a.py:6"]
    expect final_report(app) == ["1 to judge, 0 to fix, 0 excused, 0 waiting, 0 gone"]
  })
}

test "a copy of a function doesn't take the excuse when the original is edited" with scenarios {
  with_project(() => {
    (a, b) = (guarded("a", "a_work()"), guarded("b", "b_work()"))
    edited = source([guarded("n", "b_work()"), a, guarded("b", "b_work(1)")])
    app = start_after_edit(source([a, b]), "fe", edited)
    expect rows(app) == ["new a.py:4", "ambiguous a.py:16", "fix a.py:10"]
    expect final_report(app) == ["2 to judge, 1 to fix, 0 excused, 0 waiting, 0 gone"]
  })
}

test "an excuse ends with its line, even if that was the file's last warning" with scenarios {
  with_project(() => {
    write_file("a.py", "def f():\n eval(s)\n")
    write_file("list", "a.py:2: no eval\n")
    first = start("list", "0 of 1 judged")
    press(first, "e", "1 of 1 judged")
    quit(first)

    write_file("a.py", "def f():\n int(s)\n")
    write_file("list", "")
    quit(start("list", "Gone 1"))

    write_file("a.py", "def f():\n int(s)\n\ndef serve():\n eval(s)\n")
    write_file("list", "a.py:5: no eval\n")
    quit(start("list", "0 of 1 judged"))
  })
}

test "a warning that's fixed is gone, and a new function doesn't get its excuse" with scenarios {
  with_project(() => {
    app = start_after_edit(source([load, size]), "e", source([fixed_load, size, handle]))
    expect rows(app) == ["new a.py:8"]
    expect final_report(app) == [
      "Gone (excused): a.py:2:1: S307 eval",
      "1 to judge, 0 to fix, 0 excused, 0 waiting, 1 gone",
    ]
  })
}

test "a fixed warning is gone, even if a new function has the lines around it too" with scenarios {
  with_project(() => {
    plain: List<Text> = ["def plain():", "    return 1"]
    edited = source([guarded("a", "a_work()", "except OSError:"), plain, guarded("n", "n_work()")])
    app = start_after_edit(source([guarded("a", "a_work()"), plain]), "e", edited)
    expect rows(app) == ["new a.py:13"]
    expect final_report(app) == [
      "Gone (excused): a.py:4:1: E722 bare except",
      "1 to judge, 0 to fix, 0 excused, 0 waiting, 1 gone",
    ]
  })
}
