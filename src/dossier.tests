import time { Date }
import ./helpers { annotated, day }
import ./verdicts { Verdict }

const excuse = Verdict { choice: :excuse, judged_on: day }

fn Dossier.next(self, marked: [Str]) -> Update {
  (lines, found) = annotated(marked)
  @updated(lines, found, UseFiles {})
}

fn all_excused(marked: [Str]) -> Dossier {
  fresh = Dossier { path: "a.py" }.next(marked).dossier
  Dossier { ..fresh, cases: fresh.cases.map(each => Case { ..each, verdict: excuse }) }
}

fn Update.excused(self) -> List<Bool> { @dossier.cases.map(each => each.verdict == excuse) }

fn Update.gone_code(self) -> List<Text> { @gone.map(each => each.code) }

test "verdicts follow their lines, and a new warning has none" {
  update = all_excused(["x <- bad", "y <- bad"]).next(["z <- bad", "y <- bad", "x <- bad"])
  expect update.excused() == [false, true, true] and update.gone.is_empty()
  expect update.dossier.cases.map(each => each.warning.line) == [1, 2, 3]
}

test "an altered warning is asked about with a reminder, and isn't reported as gone" {
  update = all_excused(["x=1 <- bad"]).next(["x=2 <- bad"])
  reminder = Earlier { doubt: :line_changed, code: "x=1", message: "bad", verdict: excuse }
  expect update.excused() == [false] and update.gone.is_empty()
  expect update.dossier.cases[0].earlier == reminder

  // The reminder lasts until the question is answered.
  expect update.dossier.next(["x=2 <- bad"]).dossier.cases[0].earlier == reminder
  expect update.dossier.next(["x=3 <- bad"]).dossier.cases[0].earlier == reminder
}

test "a warning that disappears is reported once, judged or not" {
  update = all_excused(["x <- bad", "y <- bad", "z <- bad"]).next(["y", "z <- bad", "w <- other"])
  expect update.gone_code() == ["x", "y"]
  expect update.dossier.next(["y", "z <- bad", "w"]).gone_code() == ["w"]
}

test "when one of two copies goes, one is reported and the other is asked about" {
  update = all_excused(["x <- bad", "x <- bad"]).next(["x <- bad"])
  expect update.excused() == [false] and update.gone_code() == ["x"]
}

test "a repeated line that's swapped with its neighbor is asked about, and isn't gone" {
  flagged = "x = eval(y) <- bad"
  judged = all_excused(["def f():", flagged, "a()", "", "def g():", flagged, "b()"])
  update = judged.next(["def f():", "a()", flagged, "", "def g():", flagged, "b()"])
  expect update.gone.is_empty() and update.excused() == [false, true]
  expect update.dossier.cases[0].earlier?.doubt == :ambiguous
}

test "a warning that's fixed is gone, even if a new function has one like it" {
  judged = all_excused(["def f():", "x <- bad", "", "def g():", "x <- bad"])
  update = judged.next(["def f():", "y", "", "def g():", "x <- bad", "", "def h():", "x <- bad"])
  expect update.gone.map(each => each.former.warning.line) == [2]
  expect update.excused() == [true, false] and update.dossier.cases[1].earlier is none
}

test "a verdict survives runs that leave its warning out, while its line stays" {
  quiet = all_excused(["x <- bad", "y <- bad"]).next(["new", "x", "y2"]).dossier.next(["x", "y2"])
  expect quiet.dossier.next(["new", "x <- bad", "y <- bad"]).excused() == [true, false]
}

test "a list with only some of a line's repeats has them all asked about again" {
  partial = all_excused(["x <- bad <- bad"]).next(["x <- bad"]).dossier
  whole = partial.next(["x <- bad <- bad"])
  expect whole.excused() == [false, false]
  expect whole.dossier.cases.all(each => each.earlier?.verdict == excuse)
}

test "a list from before an edit loses no verdict" {
  judged = all_excused(["import a <- 'a' is unused", "import b <- 'b' is unused"])
  stale = judged.next(["new <- 'a' is unused", "import a <- 'b' is unused", "import b"]).dossier
  expect stale.next(["new", "import a <- 'a' is unused", "import b <- 'b' is unused"]).excused()
    == [true, true]
}

table Line  | text: Str {
  plain_a   | "a"
  plain_x   | "x"
  blank     | ""
  flagged_x | "x <- bad"
  spaced_x  | " x <- bad"
  twice_x   | "x <- bad <- bad"
  other_x   | "x <- worse"
  flagged_y | "y <- bad"
}

fn marked_lines(lines: [Line]) -> List<Str> { lines.map(line => line.text) }

test "a run with nothing changed changes nothing" (first: List<Line>, second: List<Line>) {
  dossier = all_excused(marked_lines(first)).next(marked_lines(second)).dossier
  expect dossier.next(marked_lines(second)) == Update { dossier, gone: [] }
}

// Each verdict has a date of its own.
fn all_judged_apart(lines: [Line]) -> Dossier {
  var dossier = all_excused(marked_lines(lines))
  for at, edit each in dossier.cases {
    each.verdict = Verdict { ..excuse, judged_on: Date.from_day_number(at) }
  }

  dossier
}

test "each verdict returns to its own warning after a list that left some lines out" (
  lines: List<(Line, Bool)>,
) {
  whole = lines.map(each => each.0)
  partial = lines.map(((line, is_listed)) => {
    if is_listed { line.text } else { line.text.cut_text(" <- ").0 }
  })

  judged = all_judged_apart(whole)
  update = judged.next(partial).dossier.next(marked_lines(whole))
  expect update == Update { dossier: judged, gone: [] }
}

test "no verdict is ever duplicated, over many runs" (first: List<Line>, runs: List<List<Line>>) {
  var dossier = all_judged_apart(first)
  for run in runs {
    dossier = dossier.next(marked_lines(run)).dossier
    dates = (dossier.cases + dossier.dormant).filter_map(each => each.verdict?.judged_on)
    expect Set.of(dates).size == dates.size
  }
}

test "every old warning is carried, asked about again or reported" (
  first: List<Line>,
  second: List<Line>,
) {
  before = all_excused(marked_lines(first))
  update = before.next(marked_lines(second))
  cases = update.dossier.cases
  accounted =
    cases.count(each => each.verdict is not none or each.earlier is not none) + update.gone.size

  // Several new warnings can be ambiguous matches of one old one.
  ambiguous = cases.count(each => each.earlier?.doubt == :ambiguous)
  expect accounted - max(ambiguous - 1, 0) <= before.cases.size <= accounted
}

test "no warning is gone or new when lines are only reordered" (ranked: List<(Line, u8)>) {
  // A checker says the same about equal lines.
  kept = ranked.filter(((line, _)) => line is :plain_a | :blank | :twice_x | :flagged_y)
  before = all_excused(marked_lines(kept.map(each => each.0)))
  update = before.next(marked_lines(kept.sorted_by(each => each.1).map(each => each.0)))
  expect update.gone.is_empty()
  expect update.dossier.cases.all(each => each.verdict is not none or each.earlier is not none)
}

// `rank` orders a function's lines after the edit.
data Statement { line: Line, rank: u8, is_fixed: Bool, has_new_line_above: Bool }

test "just the fixed warnings are gone, as lines are shuffled and added within functions" (
  functions: List<List<Statement>>,
) {
  var before = List<Text>(), after = List<Text>(), fixed = 0
  for number, statements in functions {
    body = statements.filter(each => each.line is :plain_a | :flagged_x | :flagged_y)
    before.extend(["def f{number}():"] + body.map(each => "{each.line.text}") + [""])
    after.push("def f{number}():")
    for each in body.sorted_by(each => each.rank) {
      if each.has_new_line_above { after.push("log({after.size})") }
      if each.is_fixed and each.line is :flagged_y {
        fixed += 1
      } else {
        after.push(each.line.text)
      }
    }

    after.push("")
  }

  update = all_excused(before.map(line => line[..])).next(after.map(line => line[..]))
  expect update.gone_code() == List.filled(fixed, "y")
}

test "a warning that wasn't reported is still owed, unless it has come back" {
  update = all_excused(["a", "x <- bad", "b", "x <- bad", "c", "x <- bad"])
    .next(["a", "x <- bad", "b", "c"])
  killed = Dossier { ..update.dossier, unreported: update.gone }
  expect killed.next(["a", "x <- bad", "b", "y <- bad", "c"]).gone_code() == ["x", "x"]
  expect killed.next(["a", "x <- bad", "b", "x <- bad", "c"]).gone_code() == ["x"]
}

test "a minified line isn't copied whole for each of its warnings" {
  line = "var a=1;".repeat(20_000)
  update = all_excused([line + " <- bad".repeat(50)]).next(["{line}x" + " <- bad".repeat(25)])
  expect update.gone.size == 25 and update.gone.sum(each => each.code.size) < line.size
  expect json.encode(update.dossier).size < 2 * line.size
}

// The lines around a function's one flagged line. Other functions may have them too.
data Body { above: List<Line>, below: List<Line> }

fn Body.around(self, name: Str, middle: Str) -> List<Text> {
  ["def {name}():"] + unflagged(@above) + [Text(middle)] + unflagged(@below) + ["return {name}", ""]
}

// A function whose only line of its own, besides the first, is `work`.
fn Body.working(self, name: Str, work: Str, works_first: Bool) -> List<Text> {
  middle: List<Text> = if works_first { [work, "eval(s) <- bad"] } else { ["eval(s) <- bad", work] }
  ["def {name}():"] + unflagged(@above) + middle + unflagged(@below) + [""]
}

fn unflagged(lines: [Line]) -> List<Text> {
  lines.filter(line => line is :plain_a | :plain_x).map(line => Text(line.text))
}

test "a new function never gets the excuse of a line that was fixed, wherever it's put" (
  fixed: Body,
  added: Body,
  others: List<(Body, Bool)>,
  fixed_at: u8,
  added_at: u8,
) {
  flagged = "eval(s) <- bad"
  var before = List.filled_by(others.size, at => {
    (body, is_flagged) = others[at]
    body.around("f{at}", if is_flagged { flagged } else { "pass" })
  })

  var after = copy before
  before.insert(fixed_at % (others.size + 1), fixed.around("fixed", flagged))
  after.insert(fixed_at % (others.size + 1), fixed.around("fixed", "int(s)"))
  place = added_at % (after.size + 1)
  after.insert(place, added.around("added", flagged))

  (old_lines, new_lines) = (before.join([]), after.join([]))
  update = all_excused(old_lines.map(line => line[..])).next(new_lines.map(line => line[..]))
  var expected = List.filled(others.count(each => each.1), true)
  expected.insert(after[..place].count(function => function.has(flagged)), false)
  expect update.excused() == expected
  expect update.gone_code() == ["eval(s)"]
}

test "neither a copy of a function nor its edited original is excused, wherever the copy is put" (
  body: Body,
  works_first: Bool,
  others: List<Body>,
  original_at: u8,
  copy_at: u8,
) {
  flagged = "eval(s) <- bad"
  var before = List.filled_by(others.size, at => others[at].around("f{at}", flagged))
  var after = copy before
  (place, copy_place) = (original_at % (others.size + 1), copy_at % (others.size + 2))
  before.insert(place, body.working("original", "work()", works_first))
  after.insert(place, body.working("original", "work(1)", works_first))
  after.insert(copy_place, body.working("copy", "work()", works_first))

  // Without another edit, a copy just below its original would look like inserted lines.
  (old_lines, new_lines) = (before.join([]) + ["version = 1"], after.join([]) + ["version = 2"])
  update = all_excused(old_lines.map(line => line[..])).next(new_lines.map(line => line[..]))
  expect update.excused() == after.map(function => function[0].starts_with("def f"))
  expect update.gone.is_empty()
}
