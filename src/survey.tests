import io
import system { FakeDisk }
import time { Date }
import ./fake_project { all_excused, positions, survey_of }
import ./helpers { Line }
import ./verdicts { Verdict }

with Fs, Disk, FileInfo, FileControl = FakeDisk.new()

test "warnings are sorted, and a file has one spelling" {
  io.save("a.py", "x\ny\n")
  io.save("b.py", "")
  survey = survey_of("b.py:1: empty\n./a.py:2:9: bad\na.py:2:1: bad\na.py:1: bad\n4 problems\n")
  expect positions(survey) == ["a.py:1", "a.py:2:1", "a.py:2:9", "b.py:1"]
  expect survey.other_lines == ["4 problems"] and survey.unsaved == Set.of([0, 1])
}

test "an exact repeat counts once if it has a column" {
  io.save("a.h", "x\n")
  expect positions(survey_of("a.h:1:1: bad\n./a.h:1:1: bad")) == ["a.h:1:1"]
  expect positions(survey_of("a.h:1: bad\na.h:1: bad")) == ["a.h:1", "a.h:1"]
}

test "a run with no change has nothing to save" {
  io.save("a.py", "x\n")
  expect survey_of("a.py:1: bad", survey_of("a.py:1: bad")).unsaved.is_empty()
}

test "the warnings of a file that has left the list are gone" {
  io.save("a.py", "x\n")
  first = survey_of("a.py:1: bad")
  io.remove("a.py")
  expect survey_of("", first).gone.map(each => (each.path, each.code)) == [("a.py", "x")]
}

test "a file that can't be used is skipped, and its warnings aren't gone" {
  io.save("a.py", "x\ny\nz\n")
  first = survey_of("a.py:3: bad")
  if each(true, false) { io.remove("a.py") } else { io.save("a.py", "x\n") }
  second = survey_of("a.py:3: bad", first)
  expect second.skipped.map(each => each.warning.listed_as(each.path)) == ["a.py:3: bad"]
  expect second.dossiers.is_empty() and second.gone.is_empty()
}

test "verdicts aren't swapped when the list has two warnings on one line the other way round" {
  io.save("a.py", "a\nb\nc\n")
  (one, two) = ("a.py:3:1: clashes with line 1\n", "a.py:3:1: clashes with line 2\n")
  var first = all_excused(survey_of(one + two))
  first.dossiers[0].cases[1].verdict = none
  excused = survey_of(two + one, first).dossiers[0].cases.filter(each => each.verdict is not none)
  expect excused.map(each => each.warning.message) == ["clashes with line 1"]
}

test "no order of the list moves a verdict, as lines are inserted above" (
  ranks: [[u8; 4]; 2],
  inserted: u8,
) {
  var survey = Survey {}
  for run in 0..2 {
    shift = run * Int(inserted)
    io.save("a.py", "new\n".repeat(shift) + "x\n")
    mentioned = [0, 1, 2, 3].sorted_by(at => ranks[run][at]).map(at => shift + 8 + at)
    survey =
      survey_of(mentioned.map(line => "a.py:{shift + 1}: see line {line}").join("\n"), survey)
    for edit each in survey.dossiers[0].cases {
      line = each.warning.message.words().last()?.to_int() else panic("it ends with a number")
      own = Verdict { choice: :excuse, judged_on: Date.from_day_number(line - shift) }
      if run == 1 { expect each.verdict == own }
      each.verdict = own
    }
  }
}

// Excuses every warning in each version of a file, and returns the line numbers that each run asked
// about. The Bool says whether a line is flagged. `extra` is added to each list.
fn questions(versions: [List<(Line, Bool)>], extra: Str) -> List<List<Int>> {
  var survey = Survey {}, asked = List<List<Int>>()
  for version in versions {
    var source = "top\n", list = Text(extra)
    for at, (line, is_flagged) in version {
      source.add("{line.name}\n")
      if is_flagged { list.add("a.py:{at + 2}: bad\n") }
    }

    io.save("a.py", source)
    survey = survey_of(list, all_excused(survey))
    cases = survey.dossiers.flat_map(file => file.cases.filter(each => each.verdict is none))
    asked.push(cases.map(each => Int(each.warning.line)).filter(line => line > 1))
  }

  asked
}

test "what's asked doesn't depend on whether the file has some other warning" (
  versions: List<List<(Line, Bool)>>,
) {
  short = versions.map(version => copy version.first_items(3))
  expect questions(short, "") == questions(short, "a.py:1: other\n")
}
