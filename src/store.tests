import system { FakeDisk }
import time { Date }
import ./verdicts { Case, Verdict }
import ./warnings { Warning }

with Fs, Disk, FileInfo, FileControl = FakeDisk.new()

fn waiting(path: Str) -> Dossier {
  day = Date { year: 2027, month: 1, day: 6 }
  verdict = Verdict { choice: :wait(Date { ..day, month: 2 }), judged_on: day }
  Dossier {
    path,
    lines: ["x"],
    cases: [Case { warning: Warning { line: 1, message: "bad" }, verdict }],
  }
}

test "what's saved is loaded again, and other files are ignored" {
  _lock = lock("kept")
  save("kept", waiting("a/b.py"))
  save("kept", waiting("a_b.py"))
  io.save("kept/package.json", "[]")
  expect load("kept") == Map.of([waiting("a/b.py"), waiting("a_b.py")], each => (each.path, each))
}

test "a file with nothing to remember is removed" {
  _lock = lock("kept")
  save("kept", waiting("a.py"))
  save("kept", Dossier { path: "a.py", lines: ["x"] })
  expect io.list_names("kept").is_empty()
}

test "a damaged file is refused" {
  _lock = lock("kept")
  good = json.encode(waiting("a.py"))
  bad = each(
    good.first_bytes(30),
    good.replace(`"line":1`, `"line":2`),
    good.replace("a.py", "b.py"),
  )
  io.save("kept/{file_name("a.py")}", bad)
  expect load("kept") fails Failure.damaged(_, _)
}

test "only one run at a time has the folder" {
  _lock = lock("kept")
  expect lock("kept") fails Failure.in_use
}

test "cases that were saved in the checker's order are sorted, with their verdicts" {
  _lock = lock("kept")
  ninth = Case { warning: Warning { line: 1, message: "see line 9" } }
  tenth = Case { ..waiting("a.py").cases[0], warning: Warning { line: 1, message: "see line 10" } }
  save("kept", Dossier { ..waiting("a.py"), cases: [tenth, ninth] })
  save("kept", Dossier { ..waiting("b.py"), dormant: [tenth, ninth] })
  loaded = load("kept")
  expect loaded.get("a.py") is some(first) and first.cases == [ninth, tenth]
  expect loaded.get("b.py") is some(second) and second.dormant == [ninth, tenth]
}

test "readers share the folder, but not with a run that could change it" {
  expect lock_to_read("kept") is none and not io.exists("kept")

  writer = lock("kept")
  expect lock_to_read("kept") fails Failure.in_use
  _ = take writer

  _reader = lock_to_read("kept")
  expect lock_to_read("kept") is not none
  expect lock("kept") fails Failure.in_use
}
