import io
import system { FakeDisk }

with Fs, Disk, FileInfo, FileControl = FakeDisk.new()

const day = Date { year: 2027, month: 1, day: 6 }
const excuse = Verdict { choice: :excuse, judged_on: day }
const first = CaseId { file: 0, index: 0 }
const second = CaseId { file: 0, index: 1 }
const other = CaseId { file: 1, index: 0 }

fn write_project() {
  io.make_folders("kept")
  io.save("a.py", "x\ny\n")
  io.save("b.py", "z\n")
  io.save("list", "a.py:1: bad\na.py:2: bad\nb.py:1: bad\n")
}

fn open(today: Date = day) -> Desk {
  Desk(survey.take_survey("list", store.load("kept")), "kept", today)
}

test "a verdict takes its warning out of the queue, and is saved at once" {
  write_project()
  var desk = open()
  desk.judge(second, excuse)
  expect desk.ids(:queued) == [first, other] and desk.ids(:excused) == [second]
  expect open().ids(:excused) == [second]
}

test "a warning returns to the queue when its wait is over" {
  write_project()
  var desk = open()
  desk.judge(first, Verdict { choice: :wait(Date { ..day, day: 9 }), judged_on: day })
  expect open(Date { ..day, day: 8 }).ids(:waiting) == [first]
  expect open(Date { ..day, day: 9 }).ids(:queued) == [first, second, other]
}

test "undo takes verdicts back one at a time, on the disk too" {
  write_project()
  var desk = open()
  desk.judge(first, excuse)
  desk.judge(first, Verdict { ..excuse, choice: :fix })
  expect desk.undo() == first and open().ids(:excused) == [first]
  expect desk.undo() == first and open().ids(:queued).size == 3 and not desk.can_undo()
}

test "a verdict that can't be saved doesn't count, wherever the save fails" {
  write_project()
  open().close()
  var desk = open()
  Fs.failing_changes = [each(0..8)]
  desk.judge(first, excuse) catch _ {
    Fs.failing_changes = []
    desk.close()
    expect desk.ids(:excused).is_empty() and open().ids(:excused).is_empty()
    return
  }

  expect open().ids(:excused) == [first]
}

test "an undo that can't be saved leaves the verdict, and can be tried again" {
  write_project()
  var desk = open()
  desk.judge(first, excuse)
  Fs.failing_changes = [each(0..8)]
  _ = desk.undo() catch _ {
    Fs.failing_changes = []
    desk.close()
    expect desk.ids(:excused) == [first] and open().ids(:excused) == [first]
    desk.undo()
  }

  expect open().ids(:excused).is_empty() and not desk.can_undo()
}

test "a power cut loses no verdict that was accepted" {
  write_project()
  var desk = open(), accepted = List<CaseId>()
  Disk.power_loss_after = each(0..20)
  for id in [first, second, other] {
    desk.judge(id, excuse) catch _ { break }
    accepted.push(id)
  }

  Disk.restart(each(0..10))
  excused = open().ids(:excused)
  expect excused.first_items(accepted.size) == accepted and excused.size <= accepted.size + 1
}

test "closing remembers the warnings that weren't judged" {
  write_project()
  open().close()
  io.save("list", "")
  expect open().survey.gone.size == 3
}

// Which of three warnings a run's list has, and what happens in that run.
data Run { listed: [Bool; 3], judges: Bool, undoes: Bool, is_killed: Bool }

test "whichever runs are killed, what has gone since the last report is in the next" (
  runs: List<Run>,
) {
  write_project()
  all: List<Text> = ["a.py:1: bad", "a.py:2: bad", "b.py:1: bad"]

  // A warning that only killed runs saw may be reported or not.
  var at_last_report = List<Text>(), seen_since = List<Text>()
  for run in runs.first_items(8) {
    listed = all.filter(line => all.find(line) is some(at) and run.listed[at])
    io.save("list", listed.join("\n"))
    var desk = open()
    gone = desk.survey.gone.map(each => each.former.warning.listed_as(each.path))
    expect at_last_report.all(line => listed.has(line) or gone.has(line))
    expect gone.all(line => seen_since.has(line) and not listed.has(line))
    expect Set.of(gone).size == gone.size

    if run.judges and (desk.ids(:queued) + desk.ids(:excused)).first() is some(id) {
      desk.judge(id, excuse)
      if run.undoes { _ = desk.undo() }
    }

    if run.is_killed {
      seen_since.extend(listed)
    } else {
      desk.close()
      (at_last_report, seen_since) = (listed, listed)
    }
  }
}
