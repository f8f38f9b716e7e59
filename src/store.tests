import system { FakeDisk }
import time { Date }
import ./verdicts { Case, Verdict }
import ./warnings { Warning }

with Fs, Disk, FileInfo, FileControl = FakeDisk.new()

fn waiting(path: Str) -> Dossier {
  day = Date { year: 2027, month: 1, day: 6 }
  verdict = Verdict { choice: :wait(Date { ..day, month: 2 }), judged_on: day }
  Dossier {
    path,
    lines: ["x"],
    cases: [Case { warning: Warning { line: 1, message: "bad" }, verdict }],
  }
}

test "what's saved is loaded again, and other files are ignored" {
  _lock = lock("kept")
  save("kept", waiting("a/b.py"))
  save("kept", waiting("a_b.py"))
  io.save("kept/package.json", "[]")
  expect load("kept") == Map.of([waiting("a/b.py"), waiting("a_b.py")], each => (each.path, each))
}

test "a file with nothing to remember is removed" {
  _lock = lock("kept")
  save("kept", waiting("a.py"))
  save("kept", Dossier { path: "a.py", lines: ["x"] })
  expect io.list_names("kept").is_empty()
}

test "a damaged file is refused" {
  _lock = lock("kept")
  good = json.encode(waiting("a.py"))
  bad = each(
    good.first_bytes(30),
    good.replace(`"line":1`, `"line":2`),
    good.replace("a.py", "b.py"),
  )
  io.save("kept/{file_name("a.py")}", bad)
  expect load("kept") fails Failure.damaged(_, _)
}

test "only one run at a time has the folder" {
  _lock = lock("kept")
  expect lock("kept") fails Failure.in_use
}

test "cases that were saved in the checker's order are sorted, with their verdicts" {
  _lock = lock("kept")
  ninth = Case { warning: Warning { line: 1, message: "see line 9" } }
  tenth = Case { ..waiting("a.py").cases[0], warning: Warning { line: 1, message: "see line 10" } }
  save("kept", Dossier { ..waiting("a.py"), cases: [tenth, ninth] })
  save("kept", Dossier { ..waiting("b.py"), dormant: [tenth, ninth] })
  loaded = load("kept")
  expect loaded.get("a.py") is some(first) and first.cases == [ninth, tenth]
  expect loaded.get("b.py") is some(second) and second.dormant == [ninth, tenth]
}

test "readers share the folder, but not with a run that could change it" {
  expect lock_to_read("kept") is none and not io.exists("kept")

  writer = lock("kept")
  expect lock_to_read("kept") fails Failure.in_use
  _ = take writer

  _reader = lock_to_read("kept")
  expect lock_to_read("kept") is not none
  expect lock("kept") fails Failure.in_use
}

fn holding(dossiers: [Dossier]) -> Map<Text, Dossier> {
  Map.of(dossiers, each => (each.path, each))
}

test "dossiers are saved together or not at all, wherever the power or the disk fails" {
  io.make_folders("kept")
  (before, after) = ([waiting("a.py"), waiting("b.py")], [waiting("c.py"), waiting("d.py")])
  save_together("kept", before)

  (is_power_cut, step) = (each(true, false), each(0..32))
  if is_power_cut { Disk.power_loss_after = step } else { Fs.failing_changes = [step] }
  var has_failed = false
  save_together("kept", [
    Dossier { path: "a.py" },
    after[0],
    after[1],
    Dossier { path: "b.py" },
  ]) catch _ {
    has_failed = true
  }

  if is_power_cut { Disk.restart(each(0..6)) } else { Fs.failing_changes = [] }

  loaded = load("kept")
  expect loaded == holding(after) or (has_failed and loaded == holding(before))
  expect step < 31 or not has_failed  // So every step has been tried.

  // The next run finishes the work, and then nothing hides what it saves.
  save_together("kept", [])
  expect load("kept") == loaded
  for path in ["a.py", "b.py", "c.py", "d.py"] { save("kept", Dossier { path }) }
  expect load("kept").is_empty()
}

test "a damaged journal is refused" {
  io.make_folders("kept")
  io.save("kept/{journal_name}", "<<<<<<< ours")
  expect load("kept") fails Failure.damaged(_, _)
}

test "an ordinary dossier has no field that the release before renames would refuse" {
  expect not encode(waiting("a.py")).contains(each("is_retired", "digests", "is_whole_file"))
}
