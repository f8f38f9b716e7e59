// Files that are renamed between two runs.
import tasks
import time
import server/scenarios { main_host, remove_file, run_command, write_file }
import ../helpers { sample_list }
import ./driver { final_report, found, nothing_found, press, print, report_of_a_run, screen, start }
import ./samples { a_text, b_text, with_verdicts, write_sample }

const all_kept: List<Text> = ["0 to judge, 1 to fix, 2 excused, 1 waiting, 0 gone"]

test "a renamed file keeps its verdicts and their dates, and then its lines are followed"
    with scenarios {
  with_verdicts(() => {
    judged_on = time.date(Clock.now())
    until = judged_on.plus_days(30) else panic("it's far from the last date")
    _ = tasks.sleep(24h)
    remove_file("src/a.py")
    write_sample([("src/main.py", a_text), ("src/b.py", b_text)])
    app = start("list", "q quit")
    press(app, "\x1b[C".repeat(3), "It's waiting until {until} (judged {judged_on}).")
    expect screen(app).contains("src/main.py:3")
    expect final_report(app) == all_kept

    write_sample([("src/main.py", "import os\n{a_text}"), ("src/b.py", b_text)])
    expect report_of_a_run() == all_kept
  })
}

test "--print follows a renamed folder, and changes nothing" with scenarios {
  with_verdicts(() => {
    for path in ["src/a.py", "src/b.py"] { remove_file(path) }
    write_sample([("lib/a.py", a_text), ("lib/b.py", b_text)])
    expect print("queue") == nothing_found and print("gone") == nothing_found
    expect print("excused --only in:lib")
      == found(["lib/a.py:2:5: S307 eval", "lib/b.py:1:1: T201 print found"])
  })
}

test "a renamed file's warnings come and go under its new name" with scenarios {
  with_verdicts(() => {
    remove_file("src/a.py")
    sources: List<(Text, Text)> = [("lib/a.py", a_text), ("src/b.py", b_text)]
    write_sample(sources)
    write_file("list", sample_list(sources).replace("2:5: S307 eval", "2:1: N806 short name"))
    expect report_of_a_run() == [
      "Gone (excused): lib/a.py:2:5: S307 eval",
      "1 to judge, 1 to fix, 1 excused, 1 waiting, 1 gone",
    ]

    write_sample(sources)
    expect report_of_a_run() == [
      "Gone (not judged): lib/a.py:2:1: N806 short name",
      "0 to judge, 1 to fix, 2 excused, 1 waiting, 1 gone",
    ]
  })
}

test "a rename is followed after a run that found the file missing" with scenarios {
  with_verdicts(() => {
    remove_file("src/b.py")
    write_sample([("src/a.py", a_text)])
    expect report_of_a_run()[0] == "Gone (excused): src/b.py:1:1: T201 print found"
    write_sample([("src/a.py", a_text), ("lib/b.py", b_text)])
    expect report_of_a_run() == all_kept
  })
}

test "an altered warning keeps its reminder when its file is renamed" with scenarios {
  with_verdicts(() => {
    write_sample([("src/a.py", a_text), ("src/b.py", "print(33)\n")])
    _ = report_of_a_run()
    remove_file("src/b.py")
    write_sample([("src/a.py", a_text), ("src/c.py", "print(33)\n")])
    expect print("queue") == found(["src/c.py:1:1: T201 print found"])
    app = start("list", "Old line: print(3)")
    press(app, "E", "Nothing to judge as a set: 1 left out")
    expect final_report(app) == ["1 to judge, 1 to fix, 1 excused, 1 waiting, 0 gone"]
  })
}

test "a file that's both renamed and edited is gone and new" with scenarios {
  with_verdicts(() => {
    remove_file("src/b.py")
    write_sample([("src/a.py", a_text), ("src/c.py", "{b_text}print(4)\n")])
    expect report_of_a_run() == [
      "Gone (excused): src/b.py:1:1: T201 print found",
      "2 to judge, 1 to fix, 1 excused, 1 waiting, 1 gone",
    ]
  })
}

test "a run that's killed has still saved its renames" with scenarios {
  with_verdicts(() => {
    remove_file("src/a.py")
    write_sample([("lib/a.py", a_text), ("src/b.py", b_text)])
    killed = start("list", "4 of 4 judged")
    killed.signal(:kill)
    expect killed.wait_for_exit(10s) is not none

    write_sample([("lib/a.py", "import os\n{a_text}"), ("src/b.py", b_text)])
    expect report_of_a_run() == all_kept
  })
}

test "a rename that can't be saved stops the run, and loses nothing" with scenarios {
  with_verdicts(() => {
    remove_file("src/a.py")
    write_sample([("lib/a.py", a_text), ("src/b.py", b_text)])
    main_host().edit_disk(disk => { disk.free_bytes = 0 })
    outcome = run_command("list")
    expect outcome.exit_code == 1 and outcome.stderr.contains("can't move the verdicts")

    main_host().edit_disk(disk => { disk.free_bytes = 1_000_000 })
    expect report_of_a_run() == all_kept
  })
}
