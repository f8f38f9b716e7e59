fn listed(path: Str, line: LineNumber, column: Size?, message: Str) -> Listed {
  Listed { path, warning: Warning { line, column, message } }
}

test "a warning has a file, a line, a message and maybe a column" {
  expect parse_line("./a b.py:3:80: E501 line too long")
    == listed("./a b.py", 3, 80, "E501 line too long")
  expect parse_line("a.py:12: error: no attribute: x")
    == listed("a.py", 12, none, "error: no attribute: x")
  expect parse_line("a.py:0:0: no docstring\r") == listed("a.py", 1, 0, "no docstring")
}

test "a compiler's excerpts, notes and totals aren't warnings" {
  listing = parse([
    "In file included from a.c:1:",
    "a.h: In function 'f':",
    "a.h:4:7: warning: unused variable 'x' [-Wunused-variable]",
    `    4 |   char *x = "b.c:1: hello";`,
    "a.h:2:1: note: declared here",
    "",
    "run.sh:9:6: note: Double quote to prevent globbing. [SC2086]",
    "a.c:99999999999999999999: too far",
    "1 warning generated.",
  ])

  expect listing.warnings.map(each => (each.path, each.warning.line)) == [("a.h", 4), ("run.sh", 9)]
  expect listing.other_lines.size == 6
}

test "the gist leaves out line numbers" {
  expect gist("F811 redefinition of 'x' from line 9")
    == gist("F811 redefinition of 'x' from line 10")
  expect gist("first seen at (9:3)") == gist("first seen at (12:3)")
  expect gist("shadows a.c:9:3") == gist("shadows a.c:120:11")
  expect gist("Lines 3-5 repeat lines 7, 8 and 9") == "Lines - repeat lines ,  and "
}

test "the gist keeps other numbers" {
  expect gist("E501 line too long (90 > 79)") == "E501 line too long (90 > 79)"
  expect gist("writes 4 bytes too many") != gist("writes 400 bytes too many")
  expect gist("breaks rule #12") != gist("breaks rule #13")
  expect gist("breaks MISRA:12") != gist("breaks MISRA:13")
  expect gist("deadline 5 is missed") != gist("deadline 6 is missed")
}

test "the rule leaves out names and numbers" {
  expect rule("unused variable ‘é’ (3 times)") == rule("unused variable ‘count’ (12 times)")
  expect rule("unused variable 'x'") != rule("unused import 'x'")
}

test "no line of output makes it panic" (line: Text) {
  listing = parse([line])
  expect listing.warnings.size + listing.other_lines.size == if line.is_blank() { 0 } else { 1 }
  expect gist(line).size <= line.size and rule(line).size <= line.size
}

test "a message's line numbers never count, in any known form, and its other numbers do" (
  lines: [u16; 4],
  count: u16,
) {
  form = each(
    "on line A",
    "(line A)",
    `"line A"`,
    "line #A",
    "(line=A)",
    "line:A",
    "lines A-B, A and B",
    "lines A to B",
    "line A or B",
    "A-B lines",
    "a.c:A:B",
    "Makefile:A",
    "bin/run:A",
    "(A:B)",
  )

  was = form.replace("A", "{lines[0]}").replace("B", "{lines[1]}")
  now = form.replace("A", "{lines[2]}").replace("B", "{lines[3]}")
  expect gist("{was} has {count} lines") == gist("{now} has {count} lines")
  expect gist("{was} has {count} lines") != gist("{was} has {Int(count) + 1} lines")
}
