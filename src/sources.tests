import file_details
import io
import system { FakeDisk }
import ./fake_project { positions, survey_of }

with Fs, Disk, FileInfo, FileControl = FakeDisk.new()

test "a list can't name a file outside the project" {
  survey = survey_of("../secret:1: bad\n/etc/passwd:1: bad\n.:1: bad")
  expect survey.skipped.size == 3 and survey.dossiers.is_empty()
}

test "a header is the same file when gcc names it through .." {
  io.make_folders("src")
  io.make_folders("include")
  io.save("include/a.h", "int u;\n")
  survey = survey_of("src/../include/a.h:1:5: unused", survey_of("include/a.h:1:5: unused"))
  expect positions(survey) == ["include/a.h:1:5"] and survey.gone.is_empty()
}

// Each of these leads back to the folder that it starts from. `link` is a link to src/deep.
table Detour | text: Str {
  dot        | "./"
  slashes    | ".//"
  one_down   | "src/../"
  two_down   | "src/deep/../../"
  linked     | "link/../../"
}

test "every way to a file within the project finds it, and none leads out" (
  detours: List<Detour>,
  is_absolute: Bool,
) {
  io.make_folders("src/deep")
  file_details.make_symlink("src/deep", "link")
  io.save("a.h", "x\n")
  io.save("/a.h", "secret\n")
  top = if is_absolute { "/here/" } else { "" }
  way = top + detours.first_items(8).map(each => each.text).join("")
  survey = survey_of("{way}a.h:1:1: bad\n{way}../a.h:1:2: bad")
  expect positions(survey) == ["a.h:1:1"] and survey.skipped.size == 1
}

test "a warning below a stray carriage return isn't pinned to the wrong line" {
  // gcc counts `int u;` as line 4.
  io.save("a.c", "/* a */\r/* b */\nint f() \{\nint u;\nreturn 1;\n}\n")
  survey = survey_of("a.c:4:5: warning: unused variable 'u'")
  expect survey.dossiers.is_empty() and survey.skipped[0].reason.contains("carriage return")
}

table Ending | text: Str {
  lf         | "\n"
  cr_lf      | "\r\n"
  cr         | "\r"
  cr_cr_lf   | "\r\r\n"
}

test "however its checker counts lines, a warning is on the flagged one or is skipped" (
  endings: List<Ending>,
  last: Ending,
) {
  above = endings.map(ending => "x{ending.text}").join("")
  by_lf = above.count("\n") + 1
  by_either = above.replace("\r\n", "\n").replace("\r", "\n").count("\n") + 1
  io.save("a.c", "{above}flagged{last.text}{"x\n".repeat(2 * endings.size)}")
  survey = survey_of("a.c:{each(by_lf, by_either)}: bad")
  expect survey.dossiers.all(file => file.lines[file.cases[0].warning.line - 1].contains("flagged"))
  if by_lf == by_either { expect survey.skipped.is_empty() }
}
