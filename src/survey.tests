import system { FakeDisk }

with Fs, Disk, FileInfo, FileControl = FakeDisk.new()

fn survey_of(list: Str, earlier: Survey = Survey {}) -> Survey {
  io.save("list", list)
  take_survey("list", Map.of(earlier.dossiers, each => (each.path, each)))
}

fn Survey.positions(self) -> List<Text> {
  @dossiers.flat_map(file => file.cases.map(each => each.warning.position_in(file.path)))
}

test "warnings are sorted, and a file has one spelling" {
  io.save("a.py", "x\ny\n")
  io.save("b.py", "")
  survey = survey_of("b.py:1: empty\n./a.py:2:9: bad\na.py:2:1: bad\na.py:1: bad\n4 problems\n")
  expect survey.positions() == ["a.py:1", "a.py:2:1", "a.py:2:9", "b.py:1"]
  expect survey.other_lines == ["4 problems"] and survey.unsaved == Set.of([0, 1])
}

test "an exact repeat counts once if it has a column" {
  io.save("a.h", "x\n")
  expect survey_of("a.h:1:1: bad\n./a.h:1:1: bad").positions() == ["a.h:1:1"]
  expect survey_of("a.h:1: bad\na.h:1: bad").positions() == ["a.h:1", "a.h:1"]
}

test "a run with no change has nothing to save" {
  io.save("a.py", "x\n")
  expect survey_of("a.py:1: bad", survey_of("a.py:1: bad")).unsaved.is_empty()
}

test "the warnings of a file that has left the list are gone" {
  io.save("a.py", "x\n")
  first = survey_of("a.py:1: bad")
  io.remove("a.py")
  expect survey_of("", first).gone.map(each => (each.path, each.code)) == [("a.py", "x")]
}

test "a file that can't be used is skipped, and its warnings aren't gone" {
  io.save("a.py", "x\ny\nz\n")
  first = survey_of("a.py:3: bad")
  if each(true, false) { io.remove("a.py") } else { io.save("a.py", "x\n") }
  second = survey_of("a.py:3: bad", first)
  expect second.unreadable.map(each => each.warning.listed_as(each.path)) == ["a.py:3: bad"]
  expect second.dossiers.is_empty() and second.gone.is_empty()
}

test "a list can't name a file outside the project" {
  survey = survey_of("../secret:1: bad\n/etc/passwd:1: bad\n.:1: bad")
  expect survey.unreadable.size == 3 and survey.dossiers.is_empty()
}

test "line endings and a byte-order mark are dropped, and Latin-1 is read" {
  expect split_lines(concat(["\u{feff}é\r\n", [u8(0xe8)], "\n"])) == ["é", "è", ""]
}
