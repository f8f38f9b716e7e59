// How a run on the screen starts, reports and stops. The other tests of the real main are in
// end_to_end/, by subject.
import tasks
import server/scenarios { becomes_true, read_file, run_command, start_command, write_file }
import ./end_to_end/driver { final_report, press, quit, screen, start }

pub fn with_project(scene: fn()) {
  files = [("a.py", "import os\nx=1\n"), ("list", "a.py:1: unused\na.py:2: cramped\n")]
  scenarios.run(main, autostart: false, files: files.map(x => (x.0, x.1.bytes)), scene)
}

test "verdicts last from run to run as lines move" with scenarios {
  with_project(() => {
    first = start("list", "0 of 2 judged")
    press(first, "ef", "2 of 2 judged")
    quit(first)

    write_file("a.py", "import re\nimport os\n\nx = 1\n")
    write_file("list", "a.py:1: unused\n./a.py:2: unused\na.py:4: cramped\n")
    expect screen(start("list", "2 of 3 judged")).contains("> 1 │ import re")
  })
}

test "a wait lasts as long as --wait says" with scenarios {
  with_project(() => {
    first = start("list --wait 2", "wait 2 days")
    press(first, "we", "2 of 2 judged")
    quit(first)

    _ = tasks.sleep(24h)
    quit(start("list", "2 of 2 judged"))
    _ = tasks.sleep(24h)
    quit(start("list", "The wait is over."))
  })
}

test "--only hides warnings for one run, and leaves the report whole" with scenarios {
  with_project(() => {
    first = start("list --only cramped", "Filter: cramped")
    press(first, "e", "The filter hides 1 warning.")
    expect final_report(first) == ["1 to judge, 0 to fix, 1 excused, 0 waiting, 0 gone"]
    expect not screen(start("list", "Queue 1")).contains("Filter")
  })
}

test "warnings that have disappeared are reported at the end, once" with scenarios {
  with_project(() => {
    first = start("list", "0 of 2 judged")
    press(first, "f", "1 of 2 judged")
    quit(first)
    expect screen(first).trim() == "1 to judge, 1 to fix, 0 excused, 0 waiting, 0 gone"

    write_file("list", "")
    second = start("list", "Gone 2")
    quit(second)
    expect screen(second).trim().lines() == [
      "Gone (to fix): a.py:1: unused",
      "Gone (not judged): a.py:2: cramped",
      "0 to judge, 0 to fix, 0 excused, 0 waiting, 2 gone",
    ]

    quit(start("list", "Gone 0"))

    // The checker had only crashed, and the verdict is still there.
    write_file("list", "a.py:1: unused\n")
    quit(start("list", "To fix 1"))
  })
}

test "a message can't send escape sequences to the terminal" with scenarios {
  with_project(() => {
    write_file("list", "a.py:1: bad \x1b]0;title\x07")
    first = start("list", "0 of 1 judged")
    quit(first)
    write_file("list", "")
    second = start("list", "Gone 1")
    quit(second)
    expect not (first.terminal_output() + second.terminal_output()).contains("\x1b]0;title")
  })
}

test "it warns of a list that's out of date, has another format or names a missing file"
    with scenarios {
  with_project(() => {
    _ = tasks.sleep(1m)
    write_file("a.py", "new\nimport os\nx=1\n")
    quit(start("list", "a.py is newer than the list"))
    write_file("list", "a.py(1,1): unused")
    quit(start("list", "No line of the list has the form"))
    write_file("list", "b.py:1: unused")
    quit(start("list", "Skipped 1 warning."))
  })
}

test "it says what's wrong if it can't start" with scenarios {
  with_project(() => {
    for (arguments, code, message) in [
      ("list", 1, "can't use the terminal"),
      ("nothing", 1, "can't read the warnings"),
      ("list --store a.py", 1, "can't open the verdicts"),
      ("list --wait 0", 2, "--wait"),
    ] {
      outcome = run_command(arguments)
      expect outcome.exit_code == code and outcome.stderr.contains(message)
    }
  })
}

test "a damaged store stops the run, and is left alone" with scenarios {
  with_project(() => {
    name = ".judged/{"0".repeat(32)}.json"
    write_file(name, "<<<<<<< ours")
    outcome = run_command("list")
    expect outcome.exit_code == 1 and outcome.stderr.contains("is damaged")
    expect read_file(name) == "<<<<<<< ours"
  })
}

test "of two copies that start together, one is refused" with scenarios {
  with_project(() => {
    copies = [start_command("list", has_terminal: true), start_command("list", has_terminal: true)]
    expect becomes_true(5s, () => copies.any(app => app.exit_code() == 1))
    (refused, running) = if copies[0].exit_code() == 1 {
      (copies[0], copies[1])
    } else {
      (copies[1], copies[0])
    }

    expect (refused.terminal_output() + refused.stderr()).contains("another copy")
    press(running, "e", "1 of 2 judged")

    // Another store is another matter.
    quit(start("list --store other", "0 of 2 judged"))
  })
}

test "Ctrl-C isn't a success" with scenarios {
  with_project(() => {
    app = start("list", "0 of 2 judged")
    app.type_text(each("", "/a", "E") + "\x03")
    expect app.wait_for_exit(5s) == 130
  })
}

test "a verdict survives a signal" with scenarios {
  with_project(() => {
    first = start("list", "0 of 2 judged")
    press(first, "e", "1 of 2 judged")
    first.signal(each(:kill, :term, :hup))
    expect first.wait_for_exit(10s) is some(code) and code != 0
    quit(start("list", "1 of 2 judged"))
  })
}

test "a run that's killed before any verdict leaves its report to the next" with scenarios {
  with_project(() => {
    quit(start("list", "0 of 2 judged"))
    write_file("list", "a.py:2: cramped\n")
    killed = start("list", "Gone 1")
    killed.signal(:kill)
    expect killed.wait_for_exit(10s) is not none
    quit(start("list", "Gone 1"))
  })
}

test "a run that's killed after a verdict leaves its report to the next too" with scenarios {
  with_project(() => {
    quit(start("list", "0 of 2 judged"))
    write_file("list", "a.py:2: cramped\n")
    killed = start("list", "Gone 1")
    press(killed, "e", "1 of 1 judged")
    killed.signal(:kill)
    expect killed.wait_for_exit(10s) is not none

    next = start("list", "Gone 1")
    quit(next)
    expect screen(next).contains("Gone (not judged): a.py:1: unused")
    quit(start("list", "Gone 0"))
  })
}
