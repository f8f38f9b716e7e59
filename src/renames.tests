// These take whole runs through the store, since a rename depends on what that has kept.
import file_details
import io
import system { FakeDisk }
import time { Date }
import ./fake_project { judge, open, places, run, write_copies, write_project }
import ./filters { Filter }
import ./helpers { day }
import ./report
import ./store

with Fs, Disk, FileInfo, FileControl = FakeDisk.new()

const one = "print(1)\n"
const two = "print(1)\neval(s)\n"

test "line endings and a byte order mark don't count, but spacing does" {
  write_copies(two, ["p/a"])
  judge("fe")
  write_copies("\u{feff}print(1)\r\neval(s)\r\n", ["p/b"])
  expect run() == ["fix p/b:1", "excused p/b:2"]
  write_copies(each("print(1) \neval(s)\n", "{two}\n", two.trim()), ["p/c"])
  expect run() == ["new p/c:1", "new p/c:2", "gone p/b:1", "gone p/b:2"]
}

test "a path never counts for more than the lines" {
  write_project([("p/src/a", one), ("p/src/b", two)])
  judge("eff")
  write_project([("p/lib/a", two), ("p/lib/b", one)])
  expect run() == ["fix p/lib/a:1", "fix p/lib/a:2", "excused p/lib/b:1"]
}

test "the old name is forgotten, so it can be used again" {
  write_copies(one, ["p/a"])
  judge("e")
  write_copies(one, ["p/b"])
  expect run() == ["excused p/b:1"] and store.load("kept").keys() == ["p/b"]
  write_copies(one, ["p/a"])
  expect run() == ["excused p/a:1"]
  write_copies(one, ["p/a", "p/b"])
  expect run() == ["excused p/a:1", "new p/b:1"]
}

test "it isn't a rename if anything may still have the old name" {
  write_copies(one, ["p/old/a"])
  judge("e")
  write_copies(one, ["p/b"])
  io.make_folders("p/old")
  match each(0..4) {
    0 => io.save("p/old/a", "edited")
    1 => io.make_folders("p/old/a")
    2 => file_details.make_symlink("nowhere", "p/old/a")
    else => file_details.chmod("p/old", 0)
  }

  expect run() == ["new p/b:1", "gone p/old/a:1"]
}

test "a file that the store knows doesn't take another's verdicts" {
  write_copies(one, ["p/a", "p/b"])
  judge("ef")
  write_copies(one, ["p/b"])
  expect run() == ["fix p/b:1", "gone p/a:1"]
}

test "a file can be renamed to the name of a deleted one that was never judged" {
  write_project([("p/a", one), ("p/b", two)])
  _ = run()
  write_project([("p/a", one)])
  judge("e")
  write_project([("p/b", one)])
  expect run() == ["excused p/b:1"]
}

test "an unjudged file that returns doesn't get the excuse of one with the same lines" {
  write_copies(one, ["p/a", "p/b"])
  _ = run()
  write_copies(one, ["p/a"])
  judge("e")
  (name, status) = each(("p/b", "new"), ("p/c", "ambiguous"))
  write_copies(one, [name])
  expect run()[0] == "{status} {name}:1"
}

test "the verdicts on warnings that have disappeared go along" {
  write_copies(two, ["p/a"])
  judge("fe")
  io.save("list", "p/a:1:1: T201 print found")
  expect run() == ["fix p/a:1", "gone p/a:2"]
  write_copies(two, ["p/b"])
  io.save("list", "p/b:1:1: T201 print found")
  expect run() == ["fix p/b:1"]
  write_copies(two, ["p/b"])
  expect run() == ["fix p/b:1", "excused p/b:2"]
}

test "what a killed run didn't report is reported under the new name" {
  write_copies(two, ["p/a"])
  judge("fe")
  io.save("list", "p/a:1:1: T201 print found")
  var killed = open()
  _ = killed.judge(killed.ids(:to_fix), Verdict { choice: :excuse, judged_on: day })
  write_copies(two, ["p/b"])
  io.save("list", "p/b:1:1: T201 print found")
  expect report.rows(open(), :gone, Filter("")) == ["p/b:2:5: S307 eval"]
  expect run() == ["excused p/b:1", "gone p/b:2"]
}

test "a rename is followed even if a stale list has its warnings skipped" {
  write_copies(one, ["p/a"])
  judge("e")
  write_copies(one, ["p/b"])
  io.save("list", "p/a:1:1: T201 print found\np/b:9:1: T201 print found")
  expect run() == []
  write_copies(one, ["p/b"])
  expect run() == ["excused p/b:1"]
}

test "a warning that mentions its own file keeps its verdict, even while it's away" {
  write_copies(two, ["p/a.py"])
  io.save("list", "p/a.py:1: `p/a.py` has no package\np/a.py:2: see ./p/a.py:1")
  judge("fe")
  write_copies(two, ["p/b.py"])
  io.save("list", "p/b.py:1: `p/b.py` has no package")
  expect report.rows(open(), :gone, Filter("")) == ["p/b.py:2: see ./p/b.py:1"]
  expect run() == ["fix p/b.py:1", "gone p/b.py:2"]
  io.save("list", "p/b.py:1: `p/b.py` has no package\np/b.py:2: see ./p/b.py:1")
  expect run() == ["fix p/b.py:1", "excused p/b.py:2"]
}

test "a warning that goes on mentioning the old name keeps its verdict" {
  for name in ["p/a.py", "p/b.py"] {
    write_copies(one, [name])
    io.save("list", "{name}:1: the string 'p/a.py' is a path")
    if name == "p/a.py" { judge("e") }
  }

  expect run() == ["excused p/b.py:1"]
}

test "only a whole path is renamed in a message" {
  change = NameChange { from: "a.c", to: "b.c", listed: Set() }
  expect change.apply_in("a.c, ‘a.c’, ./a.c:3 or /top/a.c.") == "b.c, ‘b.c’, ./b.c:3 or /top/b.c."
  others = "data.c, a.cpp, a.c.in or src/a.c"
  expect change.apply_in(others) == others
  expect NameChange { ..change, from: "test" }.apply_in("a test") == "a test"
}

test "files with the same lines each keep their own verdicts in a renamed folder" {
  write_copies(one, ["p/src/a", "p/src/init", "p/src/x/init", "p/src/y/init"])
  judge("efef")
  write_copies(one, ["p/lib/a", "p/lib/init", "p/lib/x/init", "p/lib/y/init", "p/lib/z"])
  expect run() == [
    "excused p/lib/a:1",
    "fix p/lib/init:1",
    "excused p/lib/x/init:1",
    "fix p/lib/y/init:1",
    "new p/lib/z:1",
  ]
}

test "a list that has only one of two such files leaves the other's verdict for later" {
  write_copies(one, ["p/src/x/init", "p/src/y/init"])
  judge("ef")
  write_copies(one, ["p/lib/y/init"])
  expect run() == ["fix p/lib/y/init:1", "gone p/src/x/init:1"]
  write_copies(one, ["p/lib/x/init", "p/lib/y/init"])
  expect run() == ["excused p/lib/x/init:1", "fix p/lib/y/init:1"]
}

test "if one file has become two, both are asked about and nothing is gone" {
  write_copies(one, ["p/src/a"])
  judge("e")
  write_copies(one, ["p/lib/a", "p/src/b"])
  if each(true, false) { _ = open() }  // This run is killed.
  for _ in 0..2 {
    expect run() == ["ambiguous p/lib/a:1", "ambiguous p/src/b:1"]
  }

  // The old name has no part in a later rename, and has its verdict if it returns.
  judge("ff")
  write_copies(one, ["p/lib/a", "p/src/c"])
  expect run() == ["fix p/lib/a:1", "fix p/src/c:1"]
  write_copies(one, ["p/lib/a", "p/src/a", "p/src/c", "p/src/d"])
  expect run() == ["fix p/lib/a:1", "excused p/src/a:1", "fix p/src/c:1", "new p/src/d:1"]
  write_copies(one, ["p/lib/a", "p/src/c", "p/src/d", "p/src/e"])
  expect run() == ["fix p/lib/a:1", "fix p/src/c:1", "new p/src/d:1", "excused p/src/e:1"]
}

test "if two files have become one, it's asked about and one warning is gone" {
  write_copies(one, ["p/a", "p/b"])
  if each(true, false) { judge("ef") } else { _ = run() }
  status = if open().ids(:queued).is_empty() { "ambiguous" } else { "new" }
  write_copies(one, ["p/c"])
  if each(true, false) { _ = open() }  // This run is killed.
  expect run() == ["{status} p/c:1", "gone p/b:1"]
  expect run() == ["{status} p/c:1"]
}

test "two files that could be either way round are asked about, and nothing is gone" {
  write_copies(two, ["p/a", "p/b"])
  io.save("list", "p/a:1:1: T201 print found\np/b:2:5: S307 eval")
  judge("ef")
  write_copies(two, ["p/c", "p/d"])
  io.save("list", "p/c:2:5: S307 eval\np/d:1:1: T201 print found\np/d:3: other")
  expect run() == ["ambiguous p/c:2", "ambiguous p/d:1", "new p/d:3"]
}

test "a tie between paths only leaves those files in doubt" {
  write_copies(one, ["p/src/init", "p/src/x/init"])
  judge("ef")
  write_copies(one, ["p/lib/init", "p/lib/x/init", "p/lib/z/init"])
  expect run() == ["ambiguous p/lib/init:1", "fix p/lib/x/init:1", "ambiguous p/lib/z/init:1"]
}

test "a list that's out of date can't put a reminder past a file's end" {
  write_copies(one, ["p/a"])
  judge("e")
  write_copies(one, ["p/b", "p/c"])
  io.save("list", "p/b:1:1: T201 print found\np/c:1:1: T201 print found\np/c:9:1: T201 print found")
  expect run() == ["ambiguous p/b:1"]
  write_copies(one, ["p/b", "p/c"])
  expect run() == ["ambiguous p/b:1", "ambiguous p/c:1"]
}

test "however identical files move, no verdict is doubled, and only a drop in their number is gone" (
  layouts: [[Bool; 6]; 2],
  rest: List<[Bool; 6]>,
) {
  var known = Set<Text>(), before = List<Text>(), given = 0
  for layout in layouts[..] + rest.first_items(3) {
    paths = places.filter(path => places.find(path) is some(at) and layout[at])
    write_copies(one, paths)
    var desk = open()
    left = before.count(path => not paths.has(path))
    arrived = paths.count(path => not known.has(path))
    expect desk.survey.gone.size <= left and desk.survey.gone.size >= before.size - paths.size

    // That's exact unless the store also has a file that was deleted earlier.
    if known.size == before.size { expect desk.survey.gone.size == max(left - arrived, 0) }

    for id in desk.ids(:queued) {
      given += 1
      _ = desk.judge([id], Verdict { choice: :excuse, judged_on: Date.from_day_number(given) })
    }

    desk.close()
    kept = store.load("kept")
    dates = kept.values().flat_map(file => file.known().filter_map(each => each.verdict?.judged_on))
    expect dates.size == given and Set.of(dates).size == given
    (known, before) = (Set.of(kept.keys()), paths)
  }
}

// What happens to a file before a run. An edit gives it these lines.
type Change = keep | rename | rewrite([u8; 3])

// `listed` says which of each file's three lines are flagged.
data Step { changes: [Change; 2], listed: [Bool; 3], judges: Bool, is_killed: Bool }

// Returns each run's cases, kept verdicts and gone warnings, without their paths.
fn history(steps: [Step], follows_renames: Bool) -> List<(List<Case>, List<Case>, List<Case>)> {
  io.remove_tree("kept")
  var names = [0, 0], bodies = [[u8(0), 1, 2]; 2]
  var seen = List<(List<Case>, List<Case>, List<Case>)>()
  for number, step in steps {
    var sources = List<(Text, Text)>(), list = ""
    for file, change in step.changes {
      if change is :rewrite(body) { bodies[file] = body }
      if change is :rename and follows_renames { names[file] = (names[file] + 1) % 3 }
      path = "p/{file}/{names[file]}.py"
      sources.push((path, "file {file}\n" + bodies[file].map(line => "x{line % 4}\n").join("")))
      list.add("{path}:1: {path} has no header\n")
      for at in 0..3 {
        if step.listed[at] { list.add("{path}:{at + 2}: bad\n") }
      }
    }

    write_project(sources, list)
    var desk = open()
    seen.push(
      (
        desk.survey.dossiers.flat_map(file => file.cases.filter(each => each.warning.line > 1)),
        desk.survey.dossiers.flat_map(file => file.dormant),
        desk.survey.gone.map(gone => gone.former),
      )
    )

    if step.judges {
      verdict = Verdict { choice: :excuse, judged_on: Date.from_day_number(number) }
      expect desk.judge(desk.ids(:queued), verdict).problem is none
    }

    // The store only remembers an edit once a run has saved it.
    if not step.is_killed or step.changes.any(change => change is :rewrite(_)) { desk.close() }
  }

  seen
}

test "every run is as it would have been with no renames" (steps: List<Step>) {
  expect history(steps.first_items(6), true) == history(steps.first_items(6), false)
}
