// What `--print` prints, and how it exits.
import tasks
import server/scenarios { CommandResult, start_command, write_file }
import ../helpers { sample_list, sample_sources }
import ../main { with_project }
import ./driver { final_report, found, judge_by, nothing_found, press, print, quit, start }
import ./samples { found_template_use, with_judged_template, write_sample }

fn with_sample(scene: fn()) {
  with_project(() => {
    write_sample(sample_sources)
    scene()
  })
}

test "--print needs no terminal and no store, and says by its code whether there's a row"
    with scenarios {
  with_sample(() => {
    expect print("queue --only '!print'")
      == found(["src/a.py:2:5: S307 eval", "src2/c.py:2:5: S307 eval"])
    expect print("queue --only 'eval !in:./src/'") == found(["src2/c.py:2:5: S307 eval"])
    expect print("queue --only -Wunused --store no/such/folder") == nothing_found
    expect print("queue --only ''") == print("queue")
    expect print("fix") == nothing_found
    for tab in ["all", "skipped", "to_fix", ""] { expect print(tab).exit_code == 2 }
  })
}

test "--print follows the verdicts, and leaves what's gone for the screen to report"
    with scenarios {
  with_sample(() => {
    judge_by("/t201 in:src\rEy", "3 of 6 judged")
    write_sample([
      ("src/a.py", "import os\n{sample_sources[0].1}"),
      ("src/b.py", "pass\n"),
      sample_sources[2],
    ])

    expect print("excused")
      == found(["src/a.py:2:1: T201 print found", "src/a.py:4:1: T201 print found"])
    expect print("gone") == found(["src/b.py:1:1: T201 print found"])
    expect print("gone --only eval") == nothing_found
    expect final_report(start("list --only eval", "q quit")) == [
      "Gone (excused): src/b.py:1:1: T201 print found",
      "3 to judge, 0 to fix, 2 excused, 0 waiting, 1 gone",
    ]
  })
}

test "--print writes a row as the report does" with scenarios {
  with_project(() => {
    write_file(
      "list",
      "a.py:1: bad \x1b[2J\n./a.py:2:1: odd\nb.c:3:5: note: in expansion of macro 'M'\n",
    )
    rows = ["a.py:1: bad \u{fffd}[2J", "a.py:2:1: odd (used at b.c:3:5)"]
    expect print("queue") == found(rows)

    quit(start("list", "0 of 2 judged"))
    write_file("list", "")
    expect print("gone") == found(rows)
    expect final_report(start("list", "Gone 2"))[..2] == rows.map(row => "Gone (not judged): {row}")
  })
}

test "a filter looks at a warning's own file and message, and not at its uses" with scenarios {
  with_judged_template(() => {
    expect print("excused --only a.cc") == nothing_found
    expect print("excused --only in:a.cc") == nothing_found
    expect print("excused --only in:h.h") == found_template_use("a.cc")
  })
}

test "--print queue passes until a wait is over" with scenarios {
  with_sample(() => {
    judge_by("wfEy", "6 of 6 judged")
    expect print("fix") == found(["src/a.py:2:5: S307 eval"])
    _ = tasks.sleep(24h * 29)
    expect print("queue") == nothing_found
    expect print("waiting") == found(["src/a.py:1:1: T201 print found"])

    _ = tasks.sleep(24h)
    expect print("queue") == found(["src/a.py:1:1: T201 print found"])
    press(start("list", "expired"), "E", "Excuse 1 warning in 1 file? y/n")
  })
}

test "--print fails on a doubtful list, whatever the filter" with scenarios {
  with_sample(() => {
    judge_by("Ey", "6 of 6 judged")
    write_file("list", sample_list(sample_sources) + "lost.py:1:1: S307 eval\n")
    skipped = print("queue --only in:src")
    expect skipped.exit_code == 1
      and skipped.stdout == ""
      and skipped.stderr.contains("Skipped 1 warning")

    write_file("list", "checker: not found\n")
    expect print("queue") == CommandResult {
      exit_code: 1,
      stderr: "No line of the list has the form FILE:LINE: MESSAGE.\n",
    }

    write_file("list", "")
    expect print("queue") == nothing_found

    write_sample(sample_sources)
    _ = tasks.sleep(1m)
    write_file("src2/c.py", sample_sources[2].1)
    expect print("excused --only in:src/b.py") == CommandResult {
      exit_code: 1,
      stdout: "src/b.py:1:1: T201 print found\n",
      stderr: "src2/c.py is newer than the list, so its lines may be wrong. Run the checker again.\n",
    }
  })
}

test "a store that's in use, damaged or not a folder stops --print" with scenarios {
  with_project(() => {
    app = start("list", "0 of 2 judged")
    in_use = print("queue")
    quit(app)
    write_file(".judged/{"0".repeat(32)}.json", "<<<<<<< ours")
    for (outcome, message) in [
      (in_use, "another copy"),
      (print("queue"), "is damaged"),
      (print("queue --store a.py"), "can't open the verdicts"),
    ] {
      expect outcome.exit_code == 1 and outcome.stdout == "" and outcome.stderr.contains(message)
    }
  })
}

test "runs that print don't keep each other out" with scenarios {
  with_sample(() => {
    judge_by("Ey", "6 of 6 judged")
    copies = List.filled_by(3, _ => start_command("list --print queue"))
    for app in copies { expect app.wait_for_exit(5s) == 0 }
  })
}
