// These tests run the real main on a simulated machine. Time is simulated, so waiting takes no
// time.
import tasks
import extra/tui
import server/scenarios {
  CommandResult, HostProcess, becomes_true, main_host, read_file, remove_file, run_command,
  start_command, write_file,
}
import ./helpers { sample_list, sample_sources }

fn with_project(scene: fn()) {
  files = [("a.py", "import os\nx=1\n"), ("list", "a.py:1: unused\na.py:2: cramped\n")]
  scenarios.run(main, autostart: false, files: files.map(x => (x.0, x.1.bytes)), scene)
}

fn screen(app: HostProcess) -> Text {
  var pane = tui.Pane.new(80, 24, 0)
  _ = pane.push(app.terminal_output().bytes)
  pane.frame(0).text()
}

// Types the keys, and waits for the screen to show the text.
fn press(app: HostProcess, keys: Str, expected: Str) {
  app.type_text(keys)
  expect becomes_true(5s, () => screen(app).contains(expected))
}

fn start(arguments: Str, expected: Str) -> HostProcess {
  app = start_command(arguments, has_terminal: true)
  expect becomes_true(5s, () => screen(app).contains(expected))
  app
}

fn quit(app: HostProcess) {
  app.type_text("q")
  expect app.wait_for_exit(5s) == 0
}

test "verdicts last from run to run as lines move" with scenarios {
  with_project(() => {
    first = start("list", "0 of 2 judged")
    press(first, "ef", "2 of 2 judged")
    quit(first)

    write_file("a.py", "import re\nimport os\n\nx = 1\n")
    write_file("list", "a.py:1: unused\n./a.py:2: unused\na.py:4: cramped\n")
    expect screen(start("list", "2 of 3 judged")).contains("> 1 │ import re")
  })
}

test "warnings that have disappeared are reported at the end, once" with scenarios {
  with_project(() => {
    first = start("list", "0 of 2 judged")
    press(first, "f", "1 of 2 judged")
    quit(first)
    expect screen(first).trim() == "1 to judge, 1 to fix, 0 excused, 0 waiting, 0 gone"

    write_file("list", "")
    second = start("list", "Gone 2")
    quit(second)
    expect screen(second).trim().lines() == [
      "Gone (to fix): a.py:1: unused",
      "Gone (not judged): a.py:2: cramped",
      "0 to judge, 0 to fix, 0 excused, 0 waiting, 2 gone",
    ]

    quit(start("list", "Gone 0"))

    // The checker had only crashed, and the verdict is still there.
    write_file("list", "a.py:1: unused\n")
    quit(start("list", "To fix 1"))
  })
}

test "a warning that has only changed places with its neighbor isn't reported" with scenarios {
  with_project(() => {
    write_file("a.py", "def f():\n x = eval(y)\n a()\n\ndef g():\n x = eval(y)\n b()\n")
    write_file("list", "a.py:2: no eval\na.py:6: no eval\n")
    first = start("list", "0 of 2 judged")
    press(first, "fe", "2 of 2 judged")
    quit(first)

    write_file("a.py", "def f():\n a()\n x = eval(y)\n\ndef g():\n x = eval(y)\n b()\n")
    write_file("list", "a.py:3: no eval\na.py:6: no eval\n")
    second = start("list", "may be a warning that was to fix")
    quit(second)
    expect screen(second).trim() == "1 to judge, 0 to fix, 1 excused, 0 waiting, 0 gone"
  })
}

test "a run that's killed before any verdict leaves its report to the next" with scenarios {
  with_project(() => {
    quit(start("list", "0 of 2 judged"))
    write_file("list", "a.py:2: cramped\n")
    killed = start("list", "Gone 1")
    killed.signal(:kill)
    expect killed.wait_for_exit(10s) is not none
    quit(start("list", "Gone 1"))
  })
}

test "it warns of a list that's out of date, has another format or names a missing file"
    with scenarios {
  with_project(() => {
    _ = tasks.sleep(1m)
    write_file("a.py", "new\nimport os\nx=1\n")
    quit(start("list", "a.py is newer than the list"))
    write_file("list", "a.py(1,1): unused")
    quit(start("list", "No line of the list has the form"))
    write_file("list", "b.py:1: unused")
    quit(start("list", "Skipped 1 warning."))
  })
}

test "a message can't send escape sequences to the terminal" with scenarios {
  with_project(() => {
    write_file("list", "a.py:1: bad \x1b]0;title\x07")
    first = start("list", "0 of 1 judged")
    quit(first)
    write_file("list", "")
    second = start("list", "Gone 1")
    quit(second)
    expect not (first.terminal_output() + second.terminal_output()).contains("\x1b]0;title")
  })
}

test "a wait lasts as long as --wait says" with scenarios {
  with_project(() => {
    first = start("list --wait 2", "wait 2 days")
    press(first, "we", "2 of 2 judged")
    quit(first)

    _ = tasks.sleep(24h)
    quit(start("list", "2 of 2 judged"))
    _ = tasks.sleep(24h)
    quit(start("list", "The wait is over."))
  })
}

test "a verdict survives a signal" with scenarios {
  with_project(() => {
    first = start("list", "0 of 2 judged")
    press(first, "e", "1 of 2 judged")
    first.signal(each(:kill, :term, :hup))
    expect first.wait_for_exit(10s) is some(code) and code != 0
    quit(start("list", "1 of 2 judged"))
  })
}

test "Ctrl-C isn't a success" with scenarios {
  with_project(() => {
    app = start("list", "0 of 2 judged")
    app.type_text(each("", "/a", "E") + "\x03")
    expect app.wait_for_exit(5s) == 130
  })
}

test "of two copies that start together, one is refused" with scenarios {
  with_project(() => {
    copies = [start_command("list", has_terminal: true), start_command("list", has_terminal: true)]
    expect becomes_true(5s, () => copies.any(app => app.exit_code() == 1))
    (refused, running) = if copies[0].exit_code() == 1 {
      (copies[0], copies[1])
    } else {
      (copies[1], copies[0])
    }

    expect (refused.terminal_output() + refused.stderr()).contains("another copy")
    press(running, "e", "1 of 2 judged")

    // Another store is another matter.
    quit(start("list --store other", "0 of 2 judged"))
  })
}

test "it says what's wrong if it can't start" with scenarios {
  with_project(() => {
    for (arguments, code, message) in [
      ("list", 1, "can't use the terminal"),
      ("nothing", 1, "can't read the warnings"),
      ("list --store a.py", 1, "can't open the verdicts"),
      ("list --wait 0", 2, "--wait"),
    ] {
      outcome = run_command(arguments)
      expect outcome.exit_code == code and outcome.stderr.contains(message)
    }
  })
}

test "a damaged store stops the run, and is left alone" with scenarios {
  with_project(() => {
    name = ".judged/{"0".repeat(32)}.json"
    write_file(name, "<<<<<<< ours")
    outcome = run_command("list")
    expect outcome.exit_code == 1 and outcome.stderr.contains("is damaged")
    expect read_file(name) == "<<<<<<< ours"
  })
}

test "an excuse ends with its line, even if that was the file's last warning" with scenarios {
  with_project(() => {
    write_file("a.py", "def f():\n eval(s)\n")
    write_file("list", "a.py:2: no eval\n")
    first = start("list", "0 of 1 judged")
    press(first, "e", "1 of 1 judged")
    quit(first)

    write_file("a.py", "def f():\n int(s)\n")
    write_file("list", "")
    quit(start("list", "Gone 1"))

    write_file("a.py", "def f():\n int(s)\n\ndef serve():\n eval(s)\n")
    write_file("list", "a.py:5: no eval\n")
    quit(start("list", "0 of 1 judged"))
  })
}

test "a run that's killed after a verdict leaves its report to the next too" with scenarios {
  with_project(() => {
    quit(start("list", "0 of 2 judged"))
    write_file("list", "a.py:2: cramped\n")
    killed = start("list", "Gone 1")
    press(killed, "e", "1 of 1 judged")
    killed.signal(:kill)
    expect killed.wait_for_exit(10s) is not none

    next = start("list", "Gone 1")
    quit(next)
    expect screen(next).contains("Gone (not judged): a.py:1: unused")
    quit(start("list", "Gone 0"))
  })
}

// Writes a.py, and a list that flags each `eval(` and each bare `except:` in it.
fn write_and_check(lines: [Text]) {
  var list = ""
  for at, line in lines {
    if line.contains("eval(") { list.add("a.py:{at + 1}:1: S307 eval\n") }
    if line.contains("except:") { list.add("a.py:{at + 1}:1: E722 bare except\n") }
  }

  write_file("a.py", lines.join("\n") + "\n")
  write_file("list", list)
}

// Judges the first text's warnings by these keys, and starts a run on the second text.
fn start_after_edit(before: [Text], keys: Str, after: [Text]) -> HostProcess {
  write_and_check(before)
  first = start("list", "0 of {keys.size} judged")
  press(first, keys, "{keys.size} of {keys.size} judged")
  quit(first)

  write_and_check(after)
  start("list", "q quit")
}

// Returns the status and the place of each row in the tabs Queue, To fix and Excused.
fn rows(app: HostProcess) -> List<Text> {
  var found = List<Text>()
  for _ in 0..3 {
    for line in screen(app).lines() {
      if line.words().list() is [status, place, "S307" | "E722", ..] {
        found.push("{status} {place}")
      }
    }

    app.type_text("\x1b[C")
    _ = tasks.sleep(1s)
  }

  found
}

fn final_report(app: HostProcess) -> List<Text> {
  quit(app)
  screen(app).trim().lines().map(line => Text(line))
}

const load: List<Text> = ["def load(s):", "    return eval(s)"]
const fixed_load: List<Text> = ["def load(s):", "    return int(s)"]
const size: List<Text> = ["def size(s):", "    return len(s)"]
const handle: List<Text> = ["def handle(s):", "    return eval(s)"]

// Puts a blank line between each two.
fn source(functions: [List<Text>]) -> List<Text> { functions.join([""]) }

test "a warning that's fixed is gone, and a new function doesn't get its excuse" with scenarios {
  with_project(() => {
    app = start_after_edit(source([load, size]), "e", source([fixed_load, size, handle]))
    expect rows(app) == ["new a.py:8"]
    expect final_report(app) == [
      "Gone (excused): a.py:2:1: S307 eval",
      "1 to judge, 0 to fix, 0 excused, 0 waiting, 1 gone",
    ]
  })
}

test "a line that turns up alone in another function is ambiguous" with scenarios {
  with_project(() => {
    edited_size: List<Text> = ["def size(s):", "    log(s)", "    return eval(s)"]
    app = start_after_edit(source([load, size]), "e", source([fixed_load, edited_size]))
    expect screen(app).contains("this may be a warning that was excused")
    expect rows(app) == ["ambiguous a.py:6"]
    expect final_report(app) == ["1 to judge, 0 to fix, 0 excused, 0 waiting, 0 gone"]
  })
}

test "an excuse stays with its line if the edit could have been an insertion" with scenarios {
  with_project(() => {
    app = start_after_edit(source([load, size]), "e", source([fixed_load, handle, size]))
    expect rows(app) == ["excused a.py:5"]
    expect final_report(app) == ["0 to judge, 0 to fix, 1 excused, 0 waiting, 0 gone"]
  })
}

test "an excuse moves with its function" with scenarios {
  with_project(() => {
    app = start_after_edit(source([load, size]), "e", source([size, load]))
    expect rows(app) == ["excused a.py:5"]
    expect final_report(app) == ["0 to judge, 0 to fix, 1 excused, 0 waiting, 0 gone"]
  })
}

test "verdicts last when a paragraph's lines are sorted" with scenarios {
  with_project(() => {
    lines: List<Text> = ["c = eval(z)", "b = 2", "a = eval(x)"]
    app = start_after_edit(lines, "ef", lines.sorted())
    expect rows(app) == ["fix a.py:1", "excused a.py:3"]
    expect final_report(app) == ["0 to judge, 1 to fix, 1 excused, 0 waiting, 0 gone"]
  })
}

test "an excuse lasts when its paragraph is split and another line is edited" with scenarios {
  with_project(() => {
    app = start_after_edit(source([load, size]), "e", [
      "def load(s):",
      "",
      "    # trusted",
      "    return eval(s)",
      "",
      "def size(s):",
      "    return len(s) + 1",
    ])

    expect rows(app) == ["excused a.py:4"]
    expect final_report(app) == ["0 to judge, 0 to fix, 1 excused, 0 waiting, 0 gone"]
  })
}

fn guarded(name: Str, work: Str, handler: Str = "except:") -> List<Text> {
  ["def {name}():", "    try:", "        {work}", "    {handler}", "        pass"]
}

test "a copy of a function doesn't take the excuse when the original is edited" with scenarios {
  with_project(() => {
    (a, b) = (guarded("a", "a_work()"), guarded("b", "b_work()"))
    edited = source([guarded("n", "b_work()"), a, guarded("b", "b_work(1)")])
    app = start_after_edit(source([a, b]), "fe", edited)
    expect rows(app) == ["new a.py:4", "ambiguous a.py:16", "fix a.py:10"]
    expect final_report(app) == ["2 to judge, 1 to fix, 0 excused, 0 waiting, 0 gone"]
  })
}

test "the original keeps its excuse when a copy is only inserted" with scenarios {
  with_project(() => {
    (a, b) = (guarded("a", "a_work()"), guarded("b", "b_work()"))
    app = start_after_edit(source([a, b]), "fe", source([guarded("n", "b_work()"), a, b]))
    expect rows(app) == ["new a.py:4", "fix a.py:10", "excused a.py:16"]
    expect final_report(app) == ["1 to judge, 1 to fix, 1 excused, 0 waiting, 0 gone"]
  })
}

test "a fixed warning is gone, even if a new function has the lines around it too" with scenarios {
  with_project(() => {
    plain: List<Text> = ["def plain():", "    return 1"]
    edited = source([guarded("a", "a_work()", "except OSError:"), plain, guarded("n", "n_work()")])
    app = start_after_edit(source([guarded("a", "a_work()"), plain]), "e", edited)
    expect rows(app) == ["new a.py:13"]
    expect final_report(app) == [
      "Gone (excused): a.py:4:1: E722 bare except",
      "1 to judge, 0 to fix, 0 excused, 0 waiting, 1 gone",
    ]
  })
}

test "--only hides warnings for one run, and leaves the report whole" with scenarios {
  with_project(() => {
    first = start("list --only cramped", "Filter: cramped")
    press(first, "e", "The filter hides 1 warning.")
    expect final_report(first) == ["1 to judge, 0 to fix, 1 excused, 0 waiting, 0 gone"]
    expect not screen(start("list", "Queue 1")).contains("Filter")
  })
}

fn write_sample(sources: [(Text, Text)]) {
  for (path, source) in sources { write_file(path, source) }
  write_file("list", sample_list(sources))
}

fn with_sample(scene: fn()) {
  with_project(() => {
    write_sample(sample_sources)
    scene()
  })
}

// Runs on the screen, types the keys and quits once it shows the text.
fn judge_by(keys: Str, expected: Str) {
  app = start("list", "q quit")
  press(app, keys, expected)
  quit(app)
}

// Returns the folders and the files of the whole disk.
fn disk_contents() -> (Map<Text, Bool>, Map<Text, List<u8>>) {
  var contents = (Map<Text, Bool>(), Map<Text, List<u8>>())
  main_host().edit_disk(disk => { contents = (disk.folders, disk.files) })
  contents
}

// Runs `--print`, which has to leave the disk as it was.
fn print(arguments: Str) -> CommandResult {
  before = disk_contents()
  outcome = run_command("list --print {arguments}")
  expect disk_contents() == before
  outcome
}

fn found(lines: [Str]) -> CommandResult {
  CommandResult { exit_code: 3, stdout: lines.join("\n") + "\n" }
}

const nothing_found = CommandResult { exit_code: 0 }

test "--print needs no terminal and no store, and says by its code whether there's a row"
    with scenarios {
  with_sample(() => {
    expect print("queue --only '!print'")
      == found(["src/a.py:2:5: S307 eval", "src2/c.py:2:5: S307 eval"])
    expect print("queue --only 'eval !in:./src/'") == found(["src2/c.py:2:5: S307 eval"])
    expect print("queue --only -Wunused --store no/such/folder") == nothing_found
    expect print("queue --only ''") == print("queue")
    expect print("fix") == nothing_found
    for tab in ["all", "skipped", "to_fix", ""] { expect print(tab).exit_code == 2 }
  })
}

test "--print follows the verdicts, and leaves what's gone for the screen to report"
    with scenarios {
  with_sample(() => {
    judge_by("/t201 in:src\rEy", "3 of 6 judged")
    write_sample([
      ("src/a.py", "import os\n{sample_sources[0].1}"),
      ("src/b.py", "pass\n"),
      sample_sources[2],
    ])

    expect print("excused")
      == found(["src/a.py:2:1: T201 print found", "src/a.py:4:1: T201 print found"])
    expect print("gone") == found(["src/b.py:1:1: T201 print found"])
    expect print("gone --only eval") == nothing_found
    expect final_report(start("list --only eval", "q quit")) == [
      "Gone (excused): src/b.py:1:1: T201 print found",
      "3 to judge, 0 to fix, 2 excused, 0 waiting, 1 gone",
    ]
  })
}

test "--print queue passes until a wait is over" with scenarios {
  with_sample(() => {
    judge_by("wfEy", "6 of 6 judged")
    expect print("fix") == found(["src/a.py:2:5: S307 eval"])
    _ = tasks.sleep(24h * 29)
    expect print("queue") == nothing_found
    expect print("waiting") == found(["src/a.py:1:1: T201 print found"])

    _ = tasks.sleep(24h)
    expect print("queue") == found(["src/a.py:1:1: T201 print found"])
    press(start("list", "expired"), "E", "Excuse 1 warning in 1 file? y/n")
  })
}

test "--print fails on a doubtful list, whatever the filter" with scenarios {
  with_sample(() => {
    judge_by("Ey", "6 of 6 judged")
    write_file("list", sample_list(sample_sources) + "lost.py:1:1: S307 eval\n")
    skipped = print("queue --only in:src")
    expect skipped.exit_code == 1
      and skipped.stdout == ""
      and skipped.stderr.contains("Skipped 1 warning")

    write_file("list", "checker: not found\n")
    expect print("queue") == CommandResult {
      exit_code: 1,
      stderr: "No line of the list has the form FILE:LINE: MESSAGE.\n",
    }

    write_file("list", "")
    expect print("queue") == nothing_found

    write_sample(sample_sources)
    _ = tasks.sleep(1m)
    write_file("src2/c.py", sample_sources[2].1)
    expect print("excused --only in:src/b.py") == CommandResult {
      exit_code: 1,
      stdout: "src/b.py:1:1: T201 print found\n",
      stderr: "src2/c.py is newer than the list, so its lines may be wrong. Run the checker again.\n",
    }
  })
}

test "--print writes a row as the report does" with scenarios {
  with_project(() => {
    write_file(
      "list",
      "a.py:1: bad \x1b[2J\n./a.py:2:1: odd\nb.c:3:5: note: in expansion of macro 'M'\n",
    )
    rows = ["a.py:1: bad \u{fffd}[2J", "a.py:2:1: odd (used at b.c:3:5)"]
    expect print("queue") == found(rows)

    quit(start("list", "0 of 2 judged"))
    write_file("list", "")
    expect print("gone") == found(rows)
    expect final_report(start("list", "Gone 2"))[..2] == rows.map(row => "Gone (not judged): {row}")
  })
}

test "a store that's in use, damaged or not a folder stops --print" with scenarios {
  with_project(() => {
    app = start("list", "0 of 2 judged")
    in_use = print("queue")
    quit(app)
    write_file(".judged/{"0".repeat(32)}.json", "<<<<<<< ours")
    for (outcome, message) in [
      (in_use, "another copy"),
      (print("queue"), "is damaged"),
      (print("queue --store a.py"), "can't open the verdicts"),
    ] {
      expect outcome.exit_code == 1 and outcome.stdout == "" and outcome.stderr.contains(message)
    }
  })
}

test "runs that print don't keep each other out" with scenarios {
  with_sample(() => {
    judge_by("Ey", "6 of 6 judged")
    copies = List.filled_by(3, _ => start_command("list --print queue"))
    for app in copies { expect app.wait_for_exit(5s) == 0 }
  })
}

const a_text = "print(1)\nx = eval(s)\nprint(2)\n"
const b_text = "print(3)\n"
const all_kept: List<Text> = ["0 to judge, 1 to fix, 2 excused, 1 waiting, 0 gone"]

// Starts after a run that has judged the four warnings of src/a.py and src/b.py.
fn with_verdicts(scene: fn()) {
  with_project(() => {
    write_sample([("src/a.py", a_text), ("src/b.py", b_text)])
    judge_by("fewe", "4 of 4 judged")
    scene()
  })
}

fn report_of_a_run() -> List<Text> { final_report(start("list", "q quit")) }

test "a renamed file keeps its verdicts and their dates, and then its lines are followed"
    with scenarios {
  with_verdicts(() => {
    judged_on = today()
    until = judged_on.plus_days(30) else panic("it's far from the last date")
    _ = tasks.sleep(24h)
    remove_file("src/a.py")
    write_sample([("src/main.py", a_text), ("src/b.py", b_text)])
    app = start("list", "q quit")
    press(app, "\x1b[C".repeat(3), "It's waiting until {until} (judged {judged_on}).")
    expect screen(app).contains("src/main.py:3")
    expect final_report(app) == all_kept

    write_sample([("src/main.py", "import os\n{a_text}"), ("src/b.py", b_text)])
    expect report_of_a_run() == all_kept
  })
}

test "--print follows a renamed folder, and changes nothing" with scenarios {
  with_verdicts(() => {
    for path in ["src/a.py", "src/b.py"] { remove_file(path) }
    write_sample([("lib/a.py", a_text), ("lib/b.py", b_text)])
    expect print("queue") == nothing_found and print("gone") == nothing_found
    expect print("excused --only in:lib")
      == found(["lib/a.py:2:5: S307 eval", "lib/b.py:1:1: T201 print found"])
  })
}

test "a file that's both renamed and edited is gone and new" with scenarios {
  with_verdicts(() => {
    remove_file("src/b.py")
    write_sample([("src/a.py", a_text), ("src/c.py", "{b_text}print(4)\n")])
    expect report_of_a_run() == [
      "Gone (excused): src/b.py:1:1: T201 print found",
      "2 to judge, 1 to fix, 1 excused, 1 waiting, 1 gone",
    ]
  })
}

test "a renamed file's warnings come and go under its new name" with scenarios {
  with_verdicts(() => {
    remove_file("src/a.py")
    sources: List<(Text, Text)> = [("lib/a.py", a_text), ("src/b.py", b_text)]
    write_sample(sources)
    write_file("list", sample_list(sources).replace("2:5: S307 eval", "2:1: N806 short name"))
    expect report_of_a_run() == [
      "Gone (excused): lib/a.py:2:5: S307 eval",
      "1 to judge, 1 to fix, 1 excused, 1 waiting, 1 gone",
    ]

    write_sample(sources)
    expect report_of_a_run() == [
      "Gone (not judged): lib/a.py:2:1: N806 short name",
      "0 to judge, 1 to fix, 2 excused, 1 waiting, 1 gone",
    ]
  })
}

test "a rename is followed after a run that found the file missing" with scenarios {
  with_verdicts(() => {
    remove_file("src/b.py")
    write_sample([("src/a.py", a_text)])
    expect report_of_a_run()[0] == "Gone (excused): src/b.py:1:1: T201 print found"
    write_sample([("src/a.py", a_text), ("lib/b.py", b_text)])
    expect report_of_a_run() == all_kept
  })
}

test "an altered warning keeps its reminder when its file is renamed" with scenarios {
  with_verdicts(() => {
    write_sample([("src/a.py", a_text), ("src/b.py", "print(33)\n")])
    _ = report_of_a_run()
    remove_file("src/b.py")
    write_sample([("src/a.py", a_text), ("src/c.py", "print(33)\n")])
    expect print("queue") == found(["src/c.py:1:1: T201 print found"])
    app = start("list", "Old line: print(3)")
    press(app, "E", "Nothing to judge as a set: 1 left out")
    expect final_report(app) == ["1 to judge, 1 to fix, 1 excused, 1 waiting, 0 gone"]
  })
}

test "a run that's killed has still saved its renames" with scenarios {
  with_verdicts(() => {
    remove_file("src/a.py")
    write_sample([("lib/a.py", a_text), ("src/b.py", b_text)])
    killed = start("list", "4 of 4 judged")
    killed.signal(:kill)
    expect killed.wait_for_exit(10s) is not none

    write_sample([("lib/a.py", "import os\n{a_text}"), ("src/b.py", b_text)])
    expect report_of_a_run() == all_kept
  })
}

test "a rename that can't be saved stops the run, and loses nothing" with scenarios {
  with_verdicts(() => {
    remove_file("src/a.py")
    write_sample([("lib/a.py", a_text), ("src/b.py", b_text)])
    main_host().edit_disk(disk => { disk.free_bytes = 0 })
    outcome = run_command("list")
    expect outcome.exit_code == 1 and outcome.stderr.contains("can't move the verdicts")

    main_host().edit_disk(disk => { disk.free_bytes = 1_000_000 })
    expect report_of_a_run() == all_kept
  })
}

const less = "#define LESS(a, b) ((a) < (b))\n"
const signedness = "1:25: warning: comparison of integer expressions of different signedness"

fn comparison(function: Str) -> Text {
  "#include \"m.h\"\nint {function}(int i, unsigned n) \{ return LESS(i, n); }\n"
}

// Writes the list that gcc gives for these uses of the header's macro.
fn list_uses(header: Str, places: [Str]) {
  write_file(
    "list",
    places
      .map(place => "{header}:{signedness}\n{place}: note: in expansion of macro ‘LESS’\n")
      .join(""),
  )
}

fn found_use(header: Str, place: Str) -> CommandResult {
  found(["{header}:{signedness} (used at {place})"])
}

test "a macro's uses keep their verdicts when a file with no warnings is renamed" with scenarios {
  with_project(() => {
    write_file("m.h", less)
    write_file("a.c", comparison("f"))
    write_file("b.c", comparison("g"))
    list_uses("m.h", ["a.c:2:35", "b.c:2:35"])
    judge_by("ef", "2 of 2 judged")

    remove_file("a.c")
    write_file("z.c", comparison("f"))
    list_uses("m.h", ["b.c:2:35", "z.c:2:35"])
    for _ in 0..2 {
      expect print("excused") == found_use("m.h", "z.c:2:35")
      expect print("fix") == found_use("m.h", "b.c:2:35")
      expect report_of_a_run() == ["0 to judge, 1 to fix, 1 excused, 0 waiting, 0 gone"]
    }
  })
}

test "a macro's uses keep their verdicts when their folder is renamed" with scenarios {
  with_project(() => {
    for folder in ["src", "lib"] {
      write_file(
        "{folder}/util.h",
        less + "static inline int fits(int n, unsigned cap) \{ return LESS(n, cap); }\n",
      )
      write_file(
        "{folder}/main.c",
        "#include \"util.h\"\nint check(int i, unsigned len) \{ return LESS(i, len); }\n",
      )
      list_uses("{folder}/util.h", ["{folder}/util.h:2:54", "{folder}/main.c:2:41"])
      if folder == "src" {
        judge_by("fe", "2 of 2 judged")
        for path in ["src/util.h", "src/main.c"] { remove_file(path) }
      }
    }

    expect print("fix") == found_use("lib/util.h", "lib/main.c:2:41")
    expect print("excused") == found_use("lib/util.h", "lib/util.h:2:54")
  })
}

const first_eval = "a.py:1:5: S307 eval"
const second_eval = "a.py:1:15: S307 eval"

// Starts after a run that has excused the first of two repeats, and one whose list had neither.
fn after_short_list(scene: fn()) {
  with_project(() => {
    write_file("a.py", "x = eval(a) + eval(b)\n")
    write_file("list", "{first_eval}\n{second_eval}\n")
    judge_by("e", "1 of 2 judged")
    write_file("list", "")
    expect report_of_a_run().last() == "0 to judge, 0 to fix, 0 excused, 0 waiting, 2 gone"
    scene()
  })
}

test "a repeat keeps its excuse through a short list, though the other isn't judged"
    with scenarios {
  after_short_list(() => {
    write_file("list", "{first_eval}\n{second_eval}\n")
    expect report_of_a_run() == ["1 to judge, 0 to fix, 1 excused, 0 waiting, 0 gone"]
    expect print("queue") == found([second_eval])
  })
}

test "a repeat that returns alone doesn't get the other's excuse" with scenarios {
  after_short_list(() => {
    write_file("list", second_eval)
    expect print("queue") == found([second_eval])
    app = start("list", "Ambiguous: this may be a warning that was excused")
    press(app, "E", "Nothing to judge as a set: 1 left out")
    expect final_report(app) == ["1 to judge, 0 to fix, 0 excused, 0 waiting, 0 gone"]
  })
}

test "an altered warning keeps its reminder through a run that finds its file missing"
    with scenarios {
  with_verdicts(() => {
    write_sample([("src/a.py", a_text), ("src/b.py", "print(33)\n")])
    _ = report_of_a_run()
    remove_file("src/b.py")
    write_sample([("src/a.py", a_text)])
    _ = report_of_a_run()
    write_sample([("src/a.py", a_text), (each("src/b.py", "src/c.py"), "print(33)\n")])
    press(start("list", "Old line: print(3)"), "E", "Nothing to judge as a set: 1 left out")
  })
}

const past_the_end =
  "a.c:1:46: warning: array subscript 4 is outside array bounds of ‘int[4]’ [-Warray-bounds]"

// What gcc prints for a bad call of `put` on this line.
fn inlined_call(caller: Str, line: Int) -> Text {
  """
    In function ‘put’,
        inlined from ‘{caller}’ at a.c:{line}:16:
    {past_the_end}
        1 | static inline void put(int *p, int i) \{ p[i] = 1; }
          |                                         ~~~~~^~~
    a.c: In function ‘{caller}’:
    a.c:2:5: note: at offset 16 into object ‘a’ of size 16

    """
}

test "a new call of an inlined function isn't covered by the excuse for an old one" with scenarios {
  with_project(() => {
    one_call = """
      static inline void put(int *p, int i) \{ p[i] = 1; }
      int a[4], b[4];
      void f(void) \{ put(a, 4); }

      """
    write_file("a.c", one_call)
    write_file("list", inlined_call("f", 3))
    judge_by("e", "1 of 1 judged")
    write_file("list", inlined_call("f", 3).repeat(2))
    expect print("queue") == nothing_found

    write_file("a.c", one_call + "void g(void) \{ put(b, 4); }\n")
    write_file("list", inlined_call("f", 3) + inlined_call("g", 4))
    expect print("queue")
      == found(["{past_the_end} (used at a.c:3:16)", "{past_the_end} (used at a.c:4:16)"])
    press(start("list", "q quit"), "E", "Nothing to judge as a set: 2 left out")
  })
}

const one_excused: List<Text> = ["0 to judge, 0 to fix, 1 excused, 0 waiting, 0 gone"]

// Writes a file and its list, in which there has to be just one warning to judge.
fn expect_one_question(path: Str, source: Str, list: [Str]) {
  write_file(path, source)
  write_file("list", list.join("\n"))
  app = start("list", "0 of 1 judged")
  press(app, "e", "1 of 1 judged")
  expect final_report(app) == one_excused
  expect print("queue") == nothing_found
}

test "the lines that say how a template was reached aren't warnings" with scenarios {
  with_project(() => {
    source = """
      #include <algorithm>
      #include <vector>
      void order(std::vector<int> &v) \{
        std::sort(v.begin(), v.end(), [](auto a, auto b) \{ int unused; return a < b; });
      }
      """
    expect_one_question("a.cc", source, [
      "a.cc: In instantiation of ‘order(std::vector<int>&)::<lambda(auto:1, auto:2)>’:",
      "/usr/include/c++/12/bits/stl_algo.h:4853:18:   required from ‘void std::sort(_RAIter)’",
      "a.cc:4:12:   required from here",
      "a.cc:4:58: warning: unused variable ‘unused’ [-Wunused-variable]",
    ])
  })
}

test "nor is an excerpt of line 10,002" with scenarios {
  with_project(() => {
    line = `  const char *start = "09:30:00";`
    expect_one_question("a.c", "\n".repeat(10_000) + "void f(void) \{\n{line}\n}\n", [
      "a.c: In function ‘f’:",
      "a.c:10002:15: warning: unused variable ‘start’ [-Wunused-variable]",
      "10002 | {line}",
      "      |               ^~~~~",
    ])
  })
}

const unused = "a.cc:2:7: warning: unused variable ‘unused’ [-Wunused-variable]"
const spare = "a.cc:3:7: warning: unused variable ‘spare’ [-Wunused-variable]"

fn instantiation(argument: Str, line: Int) -> Text {
  """
    a.cc: In instantiation of ‘int half(T) [with T = {argument}]’:
    a.cc:{line}:22:   required from here
    {unused}
        2 |   int unused;
          |       ^~~~~~
    {spare}

    """
}

test "a new use of a template has each of its warnings asked about again" with scenarios {
  with_project(() => {
    one_use = """
      template <class T> int half(T x) \{
        int unused;
        int spare;
        return x / 2;
      }
      int f() \{ return half(1); }

      """
    write_file("a.cc", one_use)
    write_file("list", instantiation("int", 6))
    expect print("queue") == found(["{unused} (used at a.cc:6:22)", "{spare} (used at a.cc:6:22)"])
    judge_by("ee", "2 of 2 judged")

    write_file("a.cc", one_use + "int g() \{ return half(1L); }\n")
    write_file("list", instantiation("int", 6) + instantiation("long int", 7))
    expect report_of_a_run() == ["4 to judge, 0 to fix, 0 excused, 0 waiting, 0 gone"]
  })
}

test "a warning about a whole file keeps its verdict when the first line changes" with scenarios {
  with_project(() => {
    for top in ["", "#include <b>\n", "#include <c>\n"] {
      write_file("a.cc", "{top}#include <a>\nint x;\n")
      write_file("list", "a.cc:0: No copyright\n")
      if top.is_empty() { judge_by("e", "1 of 1 judged") }
      expect report_of_a_run() == one_excused
    }

    expect print("excused") == found(["a.cc:1: No copyright"])
    press(start("list", "q quit"), "\x1b[C\x1b[C", "> 1 │ #include <c>")
  })
}

test "a warning about a whole file is gone with its file, and returns with another text"
    with scenarios {
  with_project(() => {
    write_file("a.cc", "int x;\n")
    write_file("list", "a.cc:0: No copyright\n")
    judge_by("e", "1 of 1 judged")

    remove_file("a.cc")
    write_file("list", "")
    app = start("list", "Gone 1")
    press(app, "\x1b[C".repeat(4), "It was about the whole file.")
    expect final_report(app) == [
      "Gone (excused): a.cc:1: No copyright",
      "0 to judge, 0 to fix, 0 excused, 0 waiting, 1 gone",
    ]

    write_file("a.cc", "int y;\n")
    write_file("list", "a.cc:0: No copyright\n")
    expect report_of_a_run() == one_excused
  })
}

test "a warning about a whole file follows a rename, and outlasts the one on line 1"
    with scenarios {
  with_project(() => {
    write_file("a.py", "import os\n")
    write_file("list", "a.py:0: No copyright\na.py:1: Unused import\n")
    judge_by("ef", "2 of 2 judged")

    remove_file("a.py")
    list = "lib/b.py:0: No copyright\nlib/b.py:1: Unused import\n"
    write_file("lib/b.py", "import os\n")
    write_file("list", list)
    expect report_of_a_run() == ["0 to judge, 1 to fix, 1 excused, 0 waiting, 0 gone"]

    write_file("lib/b.py", "import re\n")
    write_file("list", list)
    expect report_of_a_run() == ["1 to judge, 0 to fix, 1 excused, 0 waiting, 0 gone"]
    expect print("queue") == found(["lib/b.py:1: Unused import"])
  })
}

const unused_in_header = "h.h:2:7: warning: unused variable ‘unused’ [-Wunused-variable]"
const int_use = "#include \"h.h\"\nint f() \{ return half(1); }\n"

// Writes a template in h.h, and a use of it in each of a.cc and b.cc.
fn write_template() {
  write_file("h.h", "template <class T> int half(T x) \{\n  int unused;\n  return x / 2;\n}\n")
  write_file("a.cc", int_use)
  write_file("b.cc", "#include \"h.h\"\nint g() \{ return half(1L); }\n")
}

// What g++ prints for these files, which use the template in h.h.
fn template_list(paths: [Str]) -> Text {
  paths
    .map(path => """
      In file included from {path}:1:
      h.h: In instantiation of ‘int half(T) [with T = {if path == "b.cc" { "long " } else { "" }}int]’:
      {path}:2:22:   required from here
      {unused_in_header}
          2 |   int unused;
            |       ^~~~~~

      """)
    .join("")
}

fn found_template_use(path: Str) -> CommandResult {
  found(["{unused_in_header} (used at {path}:2:22)"])
}

// Starts after a run that has excused the template's use in a.cc, and marked that in b.cc to fix.
fn with_judged_template(scene: fn()) {
  with_project(() => {
    write_template()
    write_file("list", template_list(["a.cc", "b.cc"]))
    judge_by("ef", "2 of 2 judged")
    scene()
  })
}

test "a template's uses keep their verdicts when one's file is renamed" with scenarios {
  with_judged_template(() => {
    remove_file("a.cc")
    write_file("z.cc", int_use)
    write_file("list", template_list(["b.cc", "z.cc"]))
    expect report_of_a_run() == ["0 to judge, 1 to fix, 1 excused, 0 waiting, 0 gone"]
    expect print("excused") == found_template_use("z.cc")
    expect print("fix") == found_template_use("b.cc")
  })
}

test "a filter looks at a warning's own file and message, and not at its uses" with scenarios {
  with_judged_template(() => {
    expect print("excused --only a.cc") == nothing_found
    expect print("excused --only in:a.cc") == nothing_found
    expect print("excused --only in:h.h") == found_template_use("a.cc")
  })
}

test "a list with only some uses costs their verdicts on the screen, but not with --print"
    with scenarios {
  with_judged_template(() => {
    (short, whole) = (template_list(["b.cc"]), template_list(["a.cc", "b.cc"]))
    write_file("list", short)
    expect print("queue") == found_template_use("b.cc")
    write_file("list", whole)
    expect print("queue") == nothing_found

    write_file("list", short)
    _ = report_of_a_run()
    write_file("list", whole)
    app = start("list", "q quit")
    press(app, "E", "Nothing to judge as a set: 2 left out")
    expect final_report(app) == ["2 to judge, 0 to fix, 0 excused, 0 waiting, 0 gone"]
  })
}

// An earlier release wrote this. It has uses, a warning on line 0, a reminder and a warning that's
// gone.
const old_store = embed "end_to_end/old_store/"

test "a store from an earlier release is read, and left as it was to the byte" with scenarios {
  with_project(() => {
    write_template()
    write_file("a.py", "print(11)\neval(s)\n")
    write_file(
      "list",
      template_list(["a.cc", "b.cc"]) + "a.py:0: No copyright\na.py:1: T201 print\n",
    )
    for (name, bytes) in old_store { write_file(".judged/{name}", bytes) }

    before = disk_contents()
    expect final_report(start("list", "Old line: print(1)"))
      == ["1 to judge, 1 to fix, 2 excused, 0 waiting, 0 gone"]
    expect disk_contents() == before
  })
}
