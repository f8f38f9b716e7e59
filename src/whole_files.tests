import io
import system { FakeDisk }
import ./fake_project { all_excused, survey_of }
import ./helpers { Line }

with Fs, Disk, FileInfo, FileControl = FakeDisk.new()

test "a warning about a whole file is in order among those on line 1, and saved just once" {
  io.save("a.py", "x\n")
  list = "a.py:0: b\na.py:1: c\na.py:1: a"
  first = survey_of(list)
  expect first.dossiers[0].cases.map(each => each.warning.message) == ["a", "b", "c"]
  expect survey_of(list, first).unsaved.is_empty()
}

test "a changed message on line 0 is asked about with a reminder, whatever else has changed" {
  io.save("a.py", "x\n")
  earlier = all_excused(survey_of("a.py:0: 1 line is too many"))
  io.save("a.py", "y\nz\n")
  survey = survey_of("a.py:0: 2 line is too many", earlier)
  expect survey.gone.is_empty() and survey.dossiers[0].cases[0].earlier?.doubt == :message_changed
}

// `is_listed` says whether the list has the warning about the whole file, and `flags_top` whether
// it has the same message on line 1.
data Edit { lines: List<Line>, is_listed: Bool, flags_top: Bool }

test "a warning on line 0 keeps its verdict through any edit, and one on line 1 never gets it" (
  first: List<Line>,
  edits: List<Edit>,
) {
  place = each("a.py:0", "a.py:0:0")
  io.save("a.py", first.map(line => "{line.name}\n").join(""))
  var survey = all_excused(survey_of("{place}: bad")), was_listed = true
  for step in edits {
    io.save("a.py", step.lines.map(line => "{line.name}\n").join(""))
    whole = if step.is_listed { "{place}: bad\n" } else { "" }
    top = if step.flags_top { "a.py:1:1: bad\n" } else { "" }
    survey = survey_of(top + whole, survey)

    judged = survey.dossiers[0].cases.filter(each => each.verdict is not none)
    expect judged.size == whole.count("\n") and judged.all(each => each.warning.column != 1)
    expect survey.gone.any(gone => gone.former.verdict is not none)
      == (was_listed and not step.is_listed)
    was_listed = step.is_listed
  }
}
