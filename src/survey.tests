import file_details
import system { FakeDisk }
import time { Date }
import ./verdicts { Verdict }

with Fs, Disk, FileInfo, FileControl = FakeDisk.new()

fn survey_of(list: Str, earlier: Survey = Survey {}) -> Survey {
  io.save("list", list)
  take_survey("list", Map.of(earlier.dossiers, each => (each.path, each)))
}

fn Survey.positions(self) -> List<Text> {
  @dossiers.flat_map(file => file.cases.map(each => each.warning.position_in(file.path)))
}

test "warnings are sorted, and a file has one spelling" {
  io.save("a.py", "x\ny\n")
  io.save("b.py", "")
  survey = survey_of("b.py:1: empty\n./a.py:2:9: bad\na.py:2:1: bad\na.py:1: bad\n4 problems\n")
  expect survey.positions() == ["a.py:1", "a.py:2:1", "a.py:2:9", "b.py:1"]
  expect survey.other_lines == ["4 problems"] and survey.unsaved == Set.of([0, 1])
}

test "an exact repeat counts once if it has a column" {
  io.save("a.h", "x\n")
  expect survey_of("a.h:1:1: bad\n./a.h:1:1: bad").positions() == ["a.h:1:1"]
  expect survey_of("a.h:1: bad\na.h:1: bad").positions() == ["a.h:1", "a.h:1"]
}

test "a run with no change has nothing to save" {
  io.save("a.py", "x\n")
  expect survey_of("a.py:1: bad", survey_of("a.py:1: bad")).unsaved.is_empty()
}

test "the warnings of a file that has left the list are gone" {
  io.save("a.py", "x\n")
  first = survey_of("a.py:1: bad")
  io.remove("a.py")
  expect survey_of("", first).gone.map(each => (each.path, each.code)) == [("a.py", "x")]
}

test "a file that can't be used is skipped, and its warnings aren't gone" {
  io.save("a.py", "x\ny\nz\n")
  first = survey_of("a.py:3: bad")
  if each(true, false) { io.remove("a.py") } else { io.save("a.py", "x\n") }
  second = survey_of("a.py:3: bad", first)
  expect second.skipped.map(each => each.warning.listed_as(each.path)) == ["a.py:3: bad"]
  expect second.dossiers.is_empty() and second.gone.is_empty()
}

test "a list can't name a file outside the project" {
  survey = survey_of("../secret:1: bad\n/etc/passwd:1: bad\n.:1: bad")
  expect survey.skipped.size == 3 and survey.dossiers.is_empty()
}

fn Survey.all_excused(self) -> Survey {
  var judged = copy self
  for edit file in judged.dossiers {
    for edit each in file.cases {
      each.verdict = Verdict { choice: :excuse, judged_on: Date { year: 2027, month: 1, day: 6 } }
    }
  }

  judged
}

type Line = a | b | x | y

// Excuses every warning in each version of a file, and returns the line numbers that each run asked
// about. The Bool says whether a line is flagged. `extra` is added to each list.
fn questions(versions: [List<(Line, Bool)>], extra: Str) -> List<List<Int>> {
  var survey = Survey {}, asked = List<List<Int>>()
  for version in versions {
    var source = "top\n", list = Text(extra)
    for at, (line, is_flagged) in version {
      source.add("{line.name}\n")
      if is_flagged { list.add("a.py:{at + 2}: bad\n") }
    }

    io.save("a.py", source)
    survey = survey_of(list, survey.all_excused())
    cases = survey.dossiers.flat_map(file => file.cases.filter(each => each.verdict is none))
    asked.push(cases.map(each => Int(each.warning.line)).filter(line => line > 1))
  }

  asked
}

test "what's asked doesn't depend on whether the file has some other warning" (
  versions: List<List<(Line, Bool)>>,
) {
  short = versions.map(version => copy version.first_items(3))
  expect questions(short, "") == questions(short, "a.py:1: other\n")
}

test "a header is the same file when gcc names it through .." {
  io.make_folders("src")
  io.make_folders("include")
  io.save("include/a.h", "int u;\n")
  survey = survey_of("src/../include/a.h:1:5: unused", survey_of("include/a.h:1:5: unused"))
  expect survey.positions() == ["include/a.h:1:5"] and survey.gone.is_empty()
}

// Each of these leads back to the folder that it starts from. `link` is a link to src/deep.
table Detour | text: Str {
  dot        | "./"
  slashes    | ".//"
  one_down   | "src/../"
  two_down   | "src/deep/../../"
  linked     | "link/../../"
}

test "every way to a file within the project finds it, and none leads out" (
  detours: List<Detour>,
  is_absolute: Bool,
) {
  io.make_folders("src/deep")
  file_details.make_symlink("src/deep", "link")
  io.save("a.h", "x\n")
  io.save("/a.h", "secret\n")
  top = if is_absolute { "/here/" } else { "" }
  way = top + detours.first_items(8).map(each => each.text).join("")
  survey = survey_of("{way}a.h:1:1: bad\n{way}../a.h:1:2: bad")
  expect survey.positions() == ["a.h:1:1"] and survey.skipped.size == 1
}

test "a file whose name is in Latin-1 is found" {
  name: List<u8> = [0xe9, '.', 'c']
  io.save("./{system.decode_file_name(name)}", "x\n")
  io.save("list", concat([name, ":1: bad"]))
  expect take_survey("list", Map()).positions().size == 1
}

test "a message in Latin-1 doesn't garble its file's name" {
  io.save("é.c", "x\n")
  io.save("list", concat(["é.c:1: ", [u8(0xe8)]]))
  survey = take_survey("list", Map())
  expect survey.positions() == ["é.c:1"] and survey.dossiers[0].cases[0].warning.message == "è"
}

test "a warning below a stray carriage return isn't pinned to the wrong line" {
  // gcc counts `int u;` as line 4.
  io.save("a.c", "/* a */\r/* b */\nint f() \{\nint u;\nreturn 1;\n}\n")
  survey = survey_of("a.c:4:5: warning: unused variable 'u'")
  expect survey.dossiers.is_empty() and survey.skipped[0].reason.contains("carriage return")
}

table Ending | text: Str {
  lf         | "\n"
  cr_lf      | "\r\n"
  cr         | "\r"
  cr_cr_lf   | "\r\r\n"
}

test "however its checker counts lines, a warning is on the flagged one or is skipped" (
  endings: List<Ending>,
  last: Ending,
) {
  above = endings.map(ending => "x{ending.text}").join("")
  by_lf = above.count("\n") + 1
  by_either = above.replace("\r\n", "\n").replace("\r", "\n").count("\n") + 1
  io.save("a.c", "{above}flagged{last.text}{"x\n".repeat(2 * endings.size)}")
  survey = survey_of("a.c:{each(by_lf, by_either)}: bad")
  expect survey.dossiers.all(file => file.lines[file.cases[0].warning.line - 1].contains("flagged"))
  if by_lf == by_either { expect survey.skipped.is_empty() }
}

test "verdicts aren't swapped when the list has two warnings on one line the other way round" {
  io.save("a.py", "a\nb\nc\n")
  (one, two) = ("a.py:3:1: clashes with line 1\n", "a.py:3:1: clashes with line 2\n")
  var first = survey_of(one + two).all_excused()
  first.dossiers[0].cases[1].verdict = none
  excused = survey_of(two + one, first).dossiers[0].cases.filter(each => each.verdict is not none)
  expect excused.map(each => each.warning.message) == ["clashes with line 1"]
}

test "no order of the list moves a verdict, as lines are inserted above" (
  ranks: [[u8; 4]; 2],
  inserted: u8,
) {
  var survey = Survey {}
  for run in 0..2 {
    shift = run * Int(inserted)
    io.save("a.py", "new\n".repeat(shift) + "x\n")
    mentioned = [0, 1, 2, 3].sorted_by(at => ranks[run][at]).map(at => shift + 8 + at)
    survey =
      survey_of(mentioned.map(line => "a.py:{shift + 1}: see line {line}").join("\n"), survey)
    for edit each in survey.dossiers[0].cases {
      line = each.warning.message.words().last()?.to_int() else panic("it ends with a number")
      own = Verdict { choice: :excuse, judged_on: Date.from_day_number(line - shift) }
      if run == 1 { expect each.verdict == own }
      each.verdict = own
    }
  }
}

// What gcc prints when the macro on line 1 is used on this line.
fn use_of_macro(line: Int) -> Text {
  """
    a.c: In function ‘f{line}’:
    a.c:1:24: warning: comparison of integer expressions of different signedness [-Wsign-compare]
        1 | #define LESS(a,b) ((a) < (b))
          |                        ^
    a.c:{line}:34: note: in expansion of macro ‘LESS’

    """
}

test "a new use of a macro isn't covered by the excuse for an old one" {
  io.save("a.c", "#define LESS(a,b) ((a) < (b))\nLESS(i,n)\nLESS(k,m)\n")
  survey = survey_of(use_of_macro(2) + use_of_macro(3), survey_of(use_of_macro(2)).all_excused())
  expect survey.dossiers[0].cases.any(each => each.verdict is none)
}

type UseLine = Int where 2 <= it <= 12

test "there's one question for each use of a macro, however often it's listed" (
  uses_at: List<UseLine>,
) {
  io.save("a.c", "x\n".repeat(12))
  survey = survey_of(uses_at.map(line => use_of_macro(line)).join(""))
  expect survey.positions().size == Set.of(uses_at).size
}

// `is_listed` says whether the list has the warning about the whole file, and `flags_top` whether
// it has the same message on line 1.
data Edit { lines: List<Line>, is_listed: Bool, flags_top: Bool }

test "a warning on line 0 keeps its verdict through any edit, and one on line 1 never gets it" (
  first: List<Line>,
  edits: List<Edit>,
) {
  place = each("a.py:0", "a.py:0:0")
  io.save("a.py", first.map(line => "{line.name}\n").join(""))
  var survey = survey_of("{place}: bad").all_excused(), was_listed = true
  for step in edits {
    io.save("a.py", step.lines.map(line => "{line.name}\n").join(""))
    whole = if step.is_listed { "{place}: bad\n" } else { "" }
    top = if step.flags_top { "a.py:1:1: bad\n" } else { "" }
    survey = survey_of(top + whole, survey)

    judged = survey.dossiers[0].cases.filter(each => each.verdict is not none)
    expect judged.size == whole.count("\n") and judged.all(each => each.warning.column != 1)
    expect survey.gone.any(gone => gone.former.verdict is not none)
      == (was_listed and not step.is_listed)
    was_listed = step.is_listed
  }
}

test "a verdict that an earlier release saved for line 0 still applies, even after an edit" {
  io.save("a.py", "x\n")
  earlier = survey_of("a.py:1: no header").all_excused()
  io.save("a.py", each("x\n", "new\nx\n", "y\n"))
  survey = survey_of("a.py:0: no header", earlier)
  expect survey.gone.is_empty() and survey.dossiers[0].cases[0].verdict is not none
}

test "a verdict on line 1 stays with its line when line 0 gets the same message" {
  io.save("a.py", "x\n")
  earlier = survey_of("a.py:1: bad").all_excused()
  (source, line) = each(("x\n", 1), ("new\nx\n", 2))
  io.save("a.py", source)
  cases = survey_of("a.py:{line}: bad\na.py:0: bad", earlier).dossiers[0].cases
  expect cases.map(each => (each.warning.is_whole_file, each.verdict is none))
    == [(true, true), (false, false)]
}

test "a warning about a whole file is in order among those on line 1, and saved just once" {
  io.save("a.py", "x\n")
  list = "a.py:0: b\na.py:1: c\na.py:1: a"
  first = survey_of(list)
  expect first.dossiers[0].cases.map(each => each.warning.message) == ["a", "b", "c"]
  expect survey_of(list, first).unsaved.is_empty()
}

test "a changed message on line 0 is asked about with a reminder, whatever else has changed" {
  io.save("a.py", "x\n")
  earlier = survey_of("a.py:0: 1 line is too many").all_excused()
  io.save("a.py", "y\nz\n")
  survey = survey_of("a.py:0: 2 line is too many", earlier)
  expect survey.gone.is_empty() and survey.dossiers[0].cases[0].earlier?.doubt == :message_changed
}
