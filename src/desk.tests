import io
import system { FakeDisk }
import ./fake_project { open, write_project }
import ./helpers { day }

with Fs, Disk, FileInfo, FileControl = FakeDisk.new()

const excuse = Verdict { choice: :excuse, judged_on: day }
const first = CaseId { file: 0, index: 0 }
const second = CaseId { file: 0, index: 1 }
const other = CaseId { file: 1, index: 0 }
const all_three: List<CaseId> = [first, second, other]

fn write_three_warnings() {
  write_project([("a.py", "x\ny\n"), ("b.py", "z\n")], "a.py:1: bad\na.py:2: bad\nb.py:1: bad\n")
}

fn all_of(ids: [CaseId]) -> Outcome { Outcome { changed: ids, problem: none } }

test "a verdict takes its warning out of the queue, and is saved at once" {
  write_three_warnings()
  var desk = open()
  expect desk.judge([second], excuse) == all_of([second])
  expect desk.ids(:queued) == [first, other] and desk.ids(:excused) == [second]
  expect open().ids(:excused) == [second]
}

test "a warning returns to the queue when its wait is over" {
  write_three_warnings()
  var desk = open()
  _ = desk.judge([first], Verdict { choice: :wait(Date { ..day, day: 9 }), judged_on: day })
  expect open(Date { ..day, day: 8 }).ids(:waiting) == [first]
  expect open(Date { ..day, day: 9 }).ids(:queued) == [first, second, other]
}

test "undo takes verdicts back one at a time, on the disk too" {
  write_three_warnings()
  var desk = open()
  _ = desk.judge([first], excuse)
  _ = desk.judge([first], Verdict { ..excuse, choice: :fix })
  expect desk.undo() == all_of([first]) and open().ids(:excused) == [first]
  expect desk.undo() == all_of([first]) and open().ids(:queued).size == 3 and not desk.can_undo()
}

test "a verdict that can't be saved doesn't count, wherever the save fails" {
  write_three_warnings()
  open().close()
  var desk = open()
  Fs.failing_changes = [each(0..8)]
  if desk.judge([first], excuse).problem is not none {
    Fs.failing_changes = []
    desk.close()
    expect desk.ids(:excused).is_empty() and open().ids(:excused).is_empty()
    return
  }

  expect open().ids(:excused) == [first]
}

test "an undo that can't be saved leaves the verdict, and can be tried again" {
  write_three_warnings()
  var desk = open()
  _ = desk.judge([first], excuse)
  Fs.failing_changes = [each(0..8)]
  if desk.undo().problem is not none {
    Fs.failing_changes = []
    desk.close()
    expect desk.ids(:excused) == [first] and open().ids(:excused) == [first]
    expect desk.undo() == all_of([first])
  }

  expect open().ids(:excused).is_empty() and not desk.can_undo()
}

test "a power cut loses no verdict that was accepted" {
  write_three_warnings()
  var desk = open(), accepted = List<CaseId>()
  Disk.power_loss_after = each(0..20)
  for id in [first, second, other] {
    if desk.judge([id], excuse).problem is not none { break }
    accepted.push(id)
  }

  Disk.restart(each(0..10))
  excused = open().ids(:excused)
  expect excused.first_items(accepted.size) == accepted and excused.size <= accepted.size + 1
}

test "closing remembers the warnings that weren't judged" {
  write_three_warnings()
  open().close()
  io.save("list", "")
  expect open().survey.gone.size == 3
}

// Which of three warnings a run's list has, and what happens in that run.
data Run { listed: [Bool; 3], judges: Bool, undoes: Bool, is_killed: Bool }

test "whichever runs are killed, what has gone since the last report is in the next" (
  runs: List<Run>,
) {
  write_three_warnings()
  all: List<Text> = ["a.py:1: bad", "a.py:2: bad", "b.py:1: bad"]

  // A warning that only killed runs saw may be reported or not.
  var at_last_report = List<Text>(), seen_since = List<Text>()
  for run in runs.first_items(8) {
    listed = all.filter(line => all.find(line) is some(at) and run.listed[at])
    io.save("list", listed.join("\n"))
    var desk = open()
    gone = desk.survey.gone.map(each => each.former.warning.listed_as(each.path))
    expect at_last_report.all(line => listed.has(line) or gone.has(line))
    expect gone.all(line => seen_since.has(line) and not listed.has(line))
    expect Set.of(gone).size == gone.size

    if run.judges and (desk.ids(:queued) + desk.ids(:excused)).first() is some(id) {
      expect desk.judge([id], excuse) == all_of([id])
      if run.undoes { expect desk.undo() == all_of([id]) }
    }

    if run.is_killed {
      seen_since.extend(listed)
    } else {
      desk.close()
      (at_last_report, seen_since) = (listed, listed)
    }
  }
}

test "one undo takes back a set, and restores each earlier verdict with its date" {
  write_three_warnings()
  var desk = open()
  _ = desk.judge([second], Verdict { choice: :fix, judged_on: Date { ..day, day: 1 } })
  before = copy desk.survey.dossiers
  expect desk.judge(all_three, excuse) == all_of(all_three) and open().ids(:excused) == all_three
  expect desk.undo() == all_of(all_three)
  expect desk.survey.dossiers == before and open().survey.dossiers == before
}

test "wherever a set's save fails, the files before it stand, and are what undo takes back" {
  write_three_warnings()
  var desk = open()
  Fs.failing_changes = [each(0..14)]
  Outcome { changed, problem } = desk.judge(all_three, excuse)
  Fs.failing_changes = []
  expect changed == all_three.first_items(changed.size) and changed.size != 1
  expect (problem is none) == (changed.size == 3)

  desk.close()
  expect desk.ids(:excused) == changed and open().ids(:excused) == changed
  if not changed.is_empty() { expect desk.undo() == all_of(changed) }
  expect open().ids(:queued).size == 3 and not desk.can_undo()
}

test "wherever a set's undo fails, the rest is left for the next" {
  write_three_warnings()
  var desk = open()
  _ = desk.judge(all_three, excuse)
  Fs.failing_changes = [each(0..14)]
  Outcome { changed, problem } = desk.undo()
  Fs.failing_changes = []
  rest = all_three[changed.size..]
  expect changed + rest == all_three and (problem is none) == rest.is_empty()

  desk.close()
  expect desk.ids(:excused) == rest and open().ids(:excused) == rest
  if not rest.is_empty() { expect desk.undo() == all_of(rest) }
  expect open().ids(:queued) == all_three and not desk.can_undo()
}

test "a power cut loses none of a set's verdicts that were accepted, and splits no file's" {
  write_three_warnings()
  var desk = open()
  Disk.power_loss_after = each(0..14)
  accepted = desk.judge(all_three, excuse).changed
  Disk.restart(each(0..10))
  excused = open().ids(:excused)
  expect excused == all_three.first_items(excused.size)
  expect accepted.size <= excused.size and excused.size != 1
}
