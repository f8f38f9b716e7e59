// A Session runs the view with no terminal.
import codec
import io
import sha256
import system { FakeDisk }
import extra/tui { Frame }
import ./fake_project { open, write_project }
import ./helpers { day, sample_sources }
import ./store
import ./verdicts { Case }

with Fs, Disk, FileInfo, FileControl = FakeDisk.new()

const right = "\x1b[C"
const left = "\x1b[D"
const down = "\x1b[B"
const escape = "\x1b"
const backspace = "\x7f"

fn write_one_file(
  source: Str = "import os\nx=1\ny=2\n",
  list: Str = "a.py:1: unused\na.py:2: cramped\na.py:3: cramped",
) {
  write_project([("a.py", source)], list)
}

// A run on the screen, which a test types into.
data App { desk: Desk, screen: Screen, session: ui.Session }

fn App.new(
  today: Date = day,
  wait_days: WaitDays = 30,
  only: Str = "",
  size: (Int, Int) = (80, 24),
) -> App {
  App { desk: open(today), screen: Screen(wait_days, Filter(only)), session: ui.Session.new(size) }
}

fn App.draw(edit self, today: Date = day) -> Frame {
  @session.render((edit provider) => with ui.View = edit provider {
    show(edit @screen, edit @desk, today)
  })
}

// Types the keys, and returns the text on the screen.
fn App.press(edit self, keys: Str, today: Date = day) -> Text {
  @session.send_keys(keys, uses_alt: false)
  @draw(today).text()
}

fn App.totals(self) -> Text { report.summary(@desk).trim() }

// Starts a run, and returns the text on the screen after these keys are typed.
fn screen_after(keys: Str, today: Date = day, wait_days: WaitDays = 30, only: Str = "") -> Text {
  var app = App(today, wait_days, only)
  app.press(keys, today)
}

fn has_all(screen: Str, texts: [Str]) -> Bool { texts.all(text => screen.contains(text)) }

test "the first warning is shown in context, with the keys" {
  write_one_file()
  expect has_all(screen_after(""), [
    "0 of 3 judged", "Not judged yet.", "> 1 │ import os", "  2 │ x=1", "wait 30 days",
  ])
}

test "a long message leaves room for the code, and a taller screen shows all of it" {
  write_one_file(list: "a.py:1: {"long ".repeat(100)}ending")
  expect screen_after("").contains("> 1 │ import os")

  var app = App(size: (80, 50))
  expect app.press("").contains("ending")
}

test "a warning in a macro says which use it's about" {
  write_one_file(list: "a.py:1:1: bad\na.py:3:5: note: in expansion of macro 'M'")
  expect screen_after("").contains("bad (used at a.py:3:5)")
}

test "each verdict moves on to the next warning" {
  write_one_file()
  expect has_all(screen_after("f"), ["a.py:1 is to fix.", "> 2 │"])
  expect has_all(screen_after("ew"), [
    "a.py:3 is waiting until 2027-02-05.",
    "3 of 3 judged",
    "Nothing is left",
  ])
}

test "a warning can be passed over" {
  write_one_file()
  expect has_all(screen_after("{down}e"), ["a.py:2 is excused.", "> 3 │"])
  expect has_all(screen_after("{down}e"), ["a.py:3 is excused.", "> 1 │"])
}

test "undo returns to the warning" {
  write_one_file()
  expect has_all(screen_after("{down}eeeeuu"), [
    "Took back the verdict on a.py:3.",
    "1 of 3",
    "> 3 │",
  ])
}

test "it says why it's asking again" {
  write_one_file()
  _ = screen_after("wef")
  write_one_file(
    "import os\nx=5\ny=2\ny=2\n",
    "a.py:1: unused\na.py:2: cramped\na.py:3: cramped\na.py:4: cramped",
  )
  later = Date { ..day, month: 3 }
  expect has_all(screen_after("", later), [
    "expired",
    "The wait is over. It was waiting until 2027-02-05",
  ])
  expect has_all(screen_after(down, later), [
    "altered",
    "It was excused (judged 2027-01-06).",
    "Old line: x=1",
  ])
  expect has_all(screen_after("{down}{down}", later), [
    "ambiguous",
    "may be a warning that was to fix",
  ])
}

test "a verdict can be changed in its tab, and undo goes back there" {
  write_one_file()
  expect has_all(screen_after("fe{right}"), [
    "Queue 1", "To fix 1", "Excused 1", "It's to fix", "> 1 │",
  ])
  expect has_all(screen_after("{right}w"), [
    "To fix 0",
    "Waiting 1",
    "No warning is marked to fix.",
  ])
  expect has_all(screen_after("{right}{right}f{left}{left}u"), [
    "Excused 1", "It's excused", "> 2 │",
  ])
}

test "the Gone tab has each warning that disappeared, with its verdict and its line" {
  write_one_file()
  _ = screen_after("f")
  write_one_file("x=1\ny=2\n", "a.py:1: cramped\na.py:2: cramped")
  expect has_all(screen_after("{right.repeat(4)}e"), [
    "Gone 1", "to fix", "unused", "import os", "0 of 2",
  ])
}

test "the Skipped tab says why" {
  write_one_file(list: "Checking...\nb.py:1: bad")
  expect has_all(screen_after(right.repeat(5)), ["Skipped 2", "b.py:1: bad", "no such file"])
  expect has_all(screen_after(right.repeat(5) + down), ["Checking...", "isn't a warning"])
}

test "a verdict that can't be saved leaves the question on the screen" {
  write_one_file()
  Fs.free_bytes = 0
  expect has_all(screen_after("e"), ["Not saved", "0 of 3", "> 1 │"])
}

test "an undo that can't be saved says so, and the verdict stays" {
  write_one_file()
  var app = App()
  _ = app.press("e")
  Fs.free_bytes = 0
  expect has_all(app.press("u"), ["not undone", "1 of 3"])
}

test "a wait can't end after the last date" {
  write_one_file()
  expect has_all(screen_after("w", wait_days: Int.max_value()), ["after the year 9999", "0 of 3"])
}

test "whatever is pressed, at any size, the disk agrees with the screen" (
  choices: List<u8>,
  columns: u8,
  rows: u8,
) {
  write_one_file()
  var app = App(size: (columns % 100, rows % 30))
  _ = app.draw()
  for choice in choices.first_items(40) {
    events = app.session.active_events()
    app.session.send_event(events[choice % events.size])
    _ = app.draw()
  }

  expect open(day).survey.dossiers == app.desk.survey.dossiers
}

test "the second file's warning is shown with its own place and code, and is the one judged" {
  write_one_file("x = eval(first)\n", "a.py:1:1: S307 eval\nb.py:1:1: S307 eval")
  io.save("b.py", "y = eval(second)\n")
  expect has_all(screen_after(""), ["a.py:1 ", "b.py:1 "])

  picked = screen_after(down)
  expect has_all(picked, ["╭ b.py:1:1 ", "> 1 │ y = eval(second)"])
  expect not picked.contains("eval(first)")

  expect screen_after("{down}e").contains("b.py:1:1 is excused.")
  standings = open(day).survey.dossiers.map(each => (each.path, each.cases[0].standing(day)))
  expect standings == [("a.py", :queued), ("b.py", :excused)]
}

table Key     | typed: Str {
  up          | "\x1b[A"
  down        | "\x1b[B"
  left        | "\x1b[D"
  right       | "\x1b[C"
  fix         | "f"
  excuse      | "e"
  wait        | "w"
  undo        | "u"
  scroll_up   | "["
  scroll_down | "]"
}

type Keys = List<Key> where it.size <= 25

// Each line of code and each message names its own place.
fn write_three_files() {
  var sources = List<(Text, Text)>(), list = ""
  for (path, flagged) in [("a.py", [1, 3]), ("b.py", [2, 3]), ("c.py", [1, 2])] {
    sources.push((path, [1, 2, 3].map(line => "code of {path}:{line}\n").join("")))
    for line in flagged { list.add("{path}:{line}:1: about {path}:{line}\n") }
  }

  write_project(sources, list)
}

// Returns the path and the line of each warning whose saved verdict was given on this date.
fn saved_on(date: Date) -> List<(Text, Size)> {
  store.load("kept").values().flat_map(dossier => {
    judged = dossier.cases.filter(each => each.verdict?.judged_on == date)
    judged.map(each => (dossier.path, Size(each.warning.line)))
  })
}

fn expect_shown_is_judged(keys: [Key]) {
  write_three_files()
  var app = App(size: (80, 30))
  var shown = app.draw()
  for step, key in keys {
    // Each key is pressed on a date of its own, which tells its verdict from the others.
    today = day.plus_days(step) else panic("there are few steps")
    (text, selected) = (shown.text(), ui.highlighted_text(shown))
    app.session.send_keys(key.typed)
    shown = app.draw(today)

    judged = saved_on(today)
    expect judged.size == Int(key is :fix | :excuse | :wait and text.contains("f fix"))
    for (path, line) in judged {
      place = "{path}:{line}"
      expect selected.contains("{place} about {place}")
      expect has_all(text, ["╭ {place}:1 ", "│about {place} ", "> {line} │ code of {place}"])
      expect text.count("code of") == text.count("code of {path}")
      expect shown.text().contains("{place}:1 is ")
    }
  }
}

test "on any row, a key judges the warning whose row, place and code were shown" {
  expect_shown_is_judged(List.filled(each(0..6), Key.down) + [each(Key.fix, Key.excuse, Key.wait)])
}

test "whatever was pressed before, a key judges the warning that was shown" (keys: Keys) {
  expect_shown_is_judged(keys)
}

test "a filter hides rows and their counts, but not the progress" {
  write_one_file()
  shown = screen_after("", only: "CRAMP")
  expect has_all(shown, ["Filter: CRAMP", "Queue 2", "0 of 3 judged", "> 2 │"])
  expect not shown.contains("unused")
  expect has_all(screen_after("{down}e", only: "cramp"), ["a.py:3 is excused.", "Excused 1"])
  expect not screen_after("").contains("Filter:")
}

test "a tab that the filter empties says how many of its warnings are hidden" {
  write_one_file()
  _ = screen_after("f")
  hidden = screen_after("e", only: "nothing")
  expect has_all(hidden, ["The filter hides 2 warnings.", "Queue 0", "To fix 0", "1 of 3 judged"])
  expect not hidden.contains("f fix")
  expect screen_after(right, only: "nothing").contains("The filter hides 1 warning.")
  expect screen_after(right.repeat(2), only: "nothing").contains("No warning is excused.")
}

test "a filter applies to Gone, and not to Skipped or the cautions" {
  write_one_file()
  _ = screen_after("f")
  write_one_file(list: "b.py:1: bad")
  gone = screen_after(right.repeat(4), only: "cramped in:a.py")
  expect has_all(gone, ["Gone 2", "╭ a.py:2 ", "Old line: x=1"]) and not gone.contains("unused")
  expect screen_after(right.repeat(4), only: "in:b.py").contains("The filter hides 3 warnings.")
  expect has_all(screen_after(right.repeat(5), only: "nothing"), [
    "Skipped 1 warning.", "b.py:1: bad", "Filter: nothing",
  ])
}

test "an undo returns to its warning among the filter's rows" {
  write_one_file()
  expect has_all(screen_after("eu", only: "cramped"), ["Filter: cramped", "Queue 2", "> 2 │"])
}

test "the filter's line holds the current filter, which only Enter changes" {
  write_one_file()
  var app = App()
  expect has_all(app.press("/crampx{backspace}"), ["Filter: cramp", "Queue 3", "Esc cancel"])
  expect has_all(app.press("\r"), ["Filter: cramp", "Queue 2", "/ filter"])
  expect app.press("/ more").contains("Filter: cramp more")

  kept = app.press(escape)
  expect has_all(kept, ["Filter: cramp", "Queue 2"]) and not kept.contains("more")

  cleared = app.press("/{backspace.repeat(5)}\r")
  expect cleared.contains("Queue 3") and not cleared.contains("Filter:")
}

test "on the filter's line, at any size, characters are only text" {
  write_one_file()
  var app = App(size: each((80, 24), (10, 2), (0, 0)))
  _ = app.press("e/few\tu q/[]FEWyé\r")
  expect app.screen.filter.text == "fewu q/[]FEWyé"
  expect app.desk.ids(:queued).size == 2 and not app.session.has_quit()
}

test "a new filter starts at the first row, and the arrows work again" {
  write_one_file()
  expect screen_after("{down}{down}/cramp\r").contains("> 2 │")
  expect screen_after("/cramp\r{down}").contains("> 3 │")
  expect screen_after("/nothing\r/{backspace.repeat(7)}\r{down}").contains("> 2 │")
}

test "an undo clears a filter that would hide its warning" {
  write_one_file()
  shown = screen_after("e/cramp\ru")
  expect has_all(shown, ["Queue 3", "> 1 │"]) and not shown.contains("Filter:")
}

// Returns the status and the place of each row on the screen.
fn listed(screen: Str) -> List<Text> {
  screen.lines().filter_map(line => {
    [status, place, "T201" | "S307", ..] = line.words().list() else return none
    "{status} {place}"
  })
}

test "a set is asked about, and y judges each of its rows" {
  write_project(sample_sources)
  var app = App()
  expect listed(app.press("/t201 in:src\r"))
    == ["new src/a.py:1", "new src/a.py:3", "new src/b.py:1"]
  expect app.press("E").lines().any(line => line.trim() == "Excuse 3 warnings in 2 files? y/n")
  expect has_all(app.press("y"), [
    "3 of 6 judged",
    "The filter hides 3 warnings.",
    "3 warnings are excused.",
  ])
  expect App().totals() == "3 to judge, 0 to fix, 3 excused, 0 waiting, 0 gone"
}

test "any other key only cancels the question" {
  write_project(sample_sources)
  var app = App()
  before = app.press("f/t201\rE{escape}")
  key = each(
    "n",
    "e",
    "q",
    "u",
    "Y",
    "E",
    "/",
    "]",
    "\r",
    "\t",
    "\x19",
    escape,
    down,
    right,
    "\x1b[200~y\x1b[201~",
  )
  expect app.press("E{key}") == before and app.press("y") == before
  expect before.contains("1 of 6 judged") and not app.session.has_quit()
}

test "one undo takes back a set, and clears a filter that hides any of it" {
  write_project(sample_sources)
  var app = App()
  expect has_all(app.press("/queue few{escape}"), ["0 of 6 judged", "Queue 6"])
  expect app.press("fW").contains("Wait on 5 warnings in 3 files? y/n")
  expect has_all(app.press("y"), ["To fix 1", "Waiting 5", "waiting until 2027-02-05"])

  waiting = open(day).survey.dossiers
  expect has_all(app.press("{right.repeat(3)}Ey", Date { ..day, day: 7 }), [
    "Excused 5", "Waiting 0",
  ])

  restored = app.press("/eval\ru")
  expect has_all(restored, ["Took back 5 verdicts.", "Waiting 5", "╭ src/a.py:2:5 "])
  expect not restored.contains("Filter:") and open(day).survey.dossiers == waiting
  expect has_all(app.press("u"), ["Queue 5", "To fix 1", "Waiting 0"])
  expect has_all(app.press("u"), ["Queue 6", "Took back the verdict on src/a.py:1:1."])
}

test "a set leaves out what's altered, and doesn't cover a warning that turns up later" {
  write_project(sample_sources)
  _ = screen_after("Ey", only: "t201 in:src")
  write_project([
    ("src/a.py", "print(1)\nx = eval(s)\nprint(22)\n"),
    ("src/b.py", "print(3)\nprint(5)\n"),
    sample_sources[2],
  ])

  var app = App()
  expect listed(app.press("/t201\r")) == ["altered src/a.py:3", "new src/b.py:2", "new src2/c.py:1"]
  expect app.press("F")
    .contains("Fix 2 warnings in 2 files? y/n  (1 left out as altered or ambiguous)")

  refused = app.press("yF")
  expect refused.contains("Nothing to judge as a set: 1 left out") and not refused.contains("y/n")
  expect listed(app.press("y")) == ["altered src/a.py:3"]
  expect app.totals() == "3 to judge, 2 to fix, 2 excused, 0 waiting, 0 gone"
}

test "a set leaves out what's ambiguous, and includes what has expired" {
  write_one_file()
  _ = screen_after("wef")
  write_one_file("import os\nx=1\ny=2\ny=2\n", "a.py:1: unused\na.py:3: cramped\na.py:4: cramped")
  later = Date { ..day, month: 3 }
  expect screen_after("E", later).contains("Excuse 1 warning in 1 file? y/n  (2 left out")
  expect has_all(screen_after("Ey", later), ["a.py:1 is excused.", "Queue 2", "ambiguous"])
}

test "a set's keys do nothing in a tab that has no warnings to judge" {
  write_one_file(list: "a.py:1: unused\nChecking...")
  expect screen_after("{right.repeat(each(1..6))}Ey").contains("0 of 1 judged")
}

test "a set's wait can't end after the last date either" {
  write_one_file()
  expect has_all(screen_after("Wy", wait_days: Int.max_value()), ["after the year 9999", "0 of 3"])
}

// Puts a folder where the store would save this source file's verdicts.
fn block_saves_of(path: Str) -> Path {
  blocked: Path = "kept/{codec.hex(sha256.sha256(path)[..16])}.json"
  io.remove(blocked)
  io.make_folders(blocked)
  blocked
}

test "a set stops at a file that can't be saved, and undo takes back what was judged" {
  write_project(sample_sources)
  var app = App()
  blocked = block_saves_of("src/b.py")
  expect app.press("E").contains("Excuse 6 warnings in 3 files? y/n")

  stopped = app.press("y")
  expect stopped.contains("Judged 3 warnings, then stopped. Not saved: it's a folder")
  expect listed(stopped) == ["new src/b.py:1", "new src2/c.py:1", "new src2/c.py:2"]

  io.remove(blocked)
  expect open(day).ids(:excused) == [0, 1, 2].map(index => CaseId { file: 0, index })
  expect has_all(app.press("u"), ["Took back 3 verdicts.", "Queue 6"]) and not app.desk.can_undo()
}

test "an undo that fails partway says so, and leaves the rest for the next" {
  write_project(sample_sources)
  var app = App()
  _ = app.press("Ey")
  blocked = block_saves_of("src/b.py")
  expect has_all(app.press("u"), ["Took back 3 verdicts.", "not undone: it's a folder", "Queue 3"])

  io.remove(blocked)
  expect has_all(app.press("u"), ["Took back 3 verdicts.", "Queue 6"]) and not app.desk.can_undo()
}

test "the help has every key, and fits 80 by 24 with two cautions and a filter" {
  write_one_file(list: "a.py:1: unused\na.py:2: unused\nb.py:1: unused")
  Fs.time += 60_000_000_000
  io.save("a.py", "import os\nimport re\n")
  expect has_all(screen_after("e", only: "unused"), [
    "Skipped 1 warning.",
    "a.py is newer",
    "Filter: unused",
    "> 2 │ import re",
    "f fix  e excuse  w wait 30 days  F E W every row  [] scroll",
    "u undo  / filter  ↑↓ pick  ←→ tab  q quit",
  ])
}

// A filter, and the rows of the sample that it matches.
table Only  | text: Str            | rows: List<Size> {
  every_row | ""                   | [0, 1, 2, 3, 4, 5]
  prints    | "PRINT"              | [0, 2, 3, 4]
  folder    | "in:src"             | [0, 1, 2, 3]
  others    | "!eval !in:src/a.py" | [3, 4]
  nothing   | "nothing"            | []
}

type Step =
  | filter(Only)
  | next_tab
  | judge_one(Action)
  | judge_set(Action)
  | cancel_set(Action)
  | undo

type Steps = List<Step> where it.size <= 15

fn saved_cases() -> List<Case> { open(day).survey.dossiers.flat_map(dossier => dossier.cases) }

test "whatever came before, a set changes just the rows that it counted, and undo puts them back" (
  steps: Steps,
) {
  write_project(sample_sources)
  _ = screen_after("{down}{down}e")
  write_project([("src/a.py", "print(1)\nx = eval(s)\nprint(22)\n")] + sample_sources[1..])
  altered = 2

  var app = App(), history = List<List<Case>>()
  for at, step in steps {
    // Each step has a date of its own, which tells its verdicts from the others.
    today = day.plus_days(at + 1) else panic("there are few steps")
    before = saved_cases()
    only = Only.all.first_where(each => each.text == app.screen.filter.text)
      else panic("no other was typed")
    shown = only.rows.filter(row => before[row].standing(day) == app.screen.tab.standing)
    counted = shown.filter(row => row != altered or before[row].verdict is not none)
    var expected = copy before
    match step {
      :filter(chosen) => _ = app.press("/{backspace.repeat(only.text.size)}{chosen.text}\r")
      :next_tab => _ = app.press(right)
      :cancel_set(action) => _ = app.press("{action.set_key}n")
      :judge_one(action) => if not shown.is_empty() {
        row = shown[app.screen.row()]
        _ = app.press("{action.key}", today)
        expected[row] = with_verdict(before[row], action, today)
        history.push(before)
      }
      :judge_set(action) => {
        asked = app.press("{action.set_key}")
        expect asked.contains(" {counted.size.with_noun("warning")} in ") == not counted.is_empty()
        _ = app.press("y", today)
        for row in counted { expected[row] = with_verdict(before[row], action, today) }
        if not counted.is_empty() { history.push(before) }
      }
      :undo => {
        _ = app.press("u")
        if history.pop() is some(earlier) { expected = copy earlier }
        is_hidden =
          Only.every_row.rows.any(row => expected[row] != before[row] and not only.rows.has(row))
        expect app.screen.filter.text == if is_hidden { "" } else { only.text }
      }
    }

    expect saved_cases() == expected
  }
}

fn with_verdict(former: Case, action: Action, today: Date) -> Case {
  choice: Choice = match action {
    :fix => :fix
    :excuse => :excuse
    :wait => :wait(today.plus_days(30) else panic("it's far from the last date"))
  }

  Case { warning: former.warning, verdict: Verdict { choice, judged_on: today } }
}

test "a click can't change the tab under a question, nor take the keys from the filter's line" {
  write_one_file()
  var app = App()
  click_on_tab = "\x1b[<0;14;2M\x1b[<0;14;2m"
  expect has_all(app.press("E{click_on_tab}"), ["Excuse 3 warnings", "> 1 │"])
  expect app.press("n/a\x1b[<0;14;7M\x1b[<0;14;7me").contains("Filter: ae")
  expect app.press(escape).contains("0 of 3")
    and app.press(click_on_tab).contains("No warning is marked to fix.")
}
