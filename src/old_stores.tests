import io
import system { FakeDisk }
import ./fake_project { all_excused, survey_of }

with Fs, Disk, FileInfo, FileControl = FakeDisk.new()

test "a verdict that an earlier release saved for line 0 still applies, even after an edit" {
  io.save("a.py", "x\n")
  earlier = all_excused(survey_of("a.py:1: no header"))
  io.save("a.py", each("x\n", "new\nx\n", "y\n"))
  survey = survey_of("a.py:0: no header", earlier)
  expect survey.gone.is_empty() and survey.dossiers[0].cases[0].verdict is not none
}

test "a verdict on line 1 stays with its line when line 0 gets the same message" {
  io.save("a.py", "x\n")
  earlier = all_excused(survey_of("a.py:1: bad"))
  (source, line) = each(("x\n", 1), ("new\nx\n", 2))
  io.save("a.py", source)
  cases = survey_of("a.py:{line}: bad\na.py:0: bad", earlier).dossiers[0].cases
  expect cases.map(each => (each.warning.is_whole_file, each.verdict is none))
    == [(true, true), (false, false)]
}
