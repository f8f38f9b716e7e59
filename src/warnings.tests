fn listed(path: Str, line: LineNumber, column: Size?, message: Str) -> Listed {
  Listed { path, warning: Warning { line, column, message } }
}

test "a warning has a file, a line, a message and maybe a column" {
  expect parse_line("./a b.py:3:80: E501 line too long")
    == listed("./a b.py", 3, 80, "E501 line too long")
  expect parse_line("a.py:12: error: no attribute: x")
    == listed("a.py", 12, none, "error: no attribute: x")
  expect parse_line("a.py:0:0: no docstring\r") == Listed {
    path: "a.py",
    warning: Warning { line: 1, column: 0, message: "no docstring", is_whole_file: true },
  }
}

test "a compiler's excerpts, notes and totals aren't warnings" {
  listing = parse([
    "In file included from a.c:1:",
    "a.h: In function 'f':",
    "a.h:4:7: warning: unused variable 'x' [-Wunused-variable]",
    `    4 |   char *x = "b.c:1: hello";`,
    "a.h:2:1: note: declared here",
    "",
    "run.sh:9:6: note: Double quote to prevent globbing. [SC2086]",
    "a.c:99999999999999999999: too far",
    "1 warning generated.",
  ])

  expect listing.warnings.map(each => (each.path, each.warning.line)) == [("a.h", 4), ("run.sh", 9)]
  expect listing.other_lines.size == 6
}

test "the gist leaves out line numbers" {
  expect gist("F811 redefinition of 'x' from line 9")
    == gist("F811 redefinition of 'x' from line 10")
  expect gist("first seen at (9:3)") == gist("first seen at (12:3)")
  expect gist("shadows a.c:9:3") == gist("shadows a.c:120:11")
  expect gist("Lines 3-5 repeat lines 7, 8 and 9") == "Lines - repeat lines ,  and "
}

test "the gist keeps other numbers" {
  expect gist("E501 line too long (90 > 79)") == "E501 line too long (90 > 79)"
  expect gist("writes 4 bytes too many") != gist("writes 400 bytes too many")
  expect gist("breaks rule #12") != gist("breaks rule #13")
  expect gist("breaks MISRA:12") != gist("breaks MISRA:13")
  expect gist("deadline 5 is missed") != gist("deadline 6 is missed")
}

test "the rule leaves out names and numbers" {
  expect rule("unused variable ‘é’ (3 times)") == rule("unused variable ‘count’ (12 times)")
  expect rule("unused variable 'x'") != rule("unused import 'x'")
}

test "no line of output makes it panic" (line: Text) {
  listing = parse([line])
  expect listing.warnings.size + listing.other_lines.size == if line.is_blank() { 0 } else { 1 }
  expect gist(line).size <= line.size and rule(line).size <= line.size
}

test "a message's line numbers never count, in any known form, and its other numbers do" (
  lines: [u16; 4],
  count: u16,
) {
  form = each(
    "on line A",
    "(line A)",
    `"line A"`,
    "line #A",
    "(line=A)",
    "line:A",
    "lines A-B, A and B",
    "lines A to B",
    "line A or B",
    "A-B lines",
    "a.c:A:B",
    "Makefile:A",
    "bin/run:A",
    "(A:B)",
  )

  was = form.replace("A", "{lines[0]}").replace("B", "{lines[1]}")
  now = form.replace("A", "{lines[2]}").replace("B", "{lines[3]}")
  expect gist("{was} has {count} lines") == gist("{now} has {count} lines")
  expect gist("{was} has {count} lines") != gist("{was} has {Int(count) + 1} lines")
}

// What gcc is compiling when it gives a warning. `line` is that of the call.
type Setting =
  | top_level
  | function
  | inlined(line: u8)
  | inlined_twice(line: u8)
  | template(line: u8, steps: List<Step>)

// How g++ got from the use of a template to its warning.
table Step     | text: Str {
  call         | "required from ‘int outer(T) [with T = char]’"
  ascii        | "required from 'int outer(T) [with T = char]'"
  recursion    | "recursively required from ‘int rec() [with int N = 13]’"
  substitution | "required by substitution of ‘template<class T> int s(T) [with T = int]’"
  constraints  | "required by the constraints of ‘template<class T> concept C’"
  satisfaction | "required for the satisfaction of ‘C<T>’ [with T = int]"
  parameters   | "in requirements with ‘T x’ [with T = int]"
  requirements | "in requirements  [with T = int]"
  constant     | "in ‘constexpr’ expansion of ‘sh(n)’"
  skip         | "[ skipping 8 instantiation contexts, use -ftemplate-backtrace-limit=0 to disable ]"
}

// What a warning comes with. The macro and the note are in other files.
type Extra = nothing | macro | note

// Some warnings that have one setting. `starts_unit` says that they're the first of a compilation.
data Passage {
  setting: Setting,
  starts_unit: Bool,
  in_header: Bool,
  first: Extra,
  rest: List<Extra>,
}

// Returns gcc's lines about a setting in this file, and the places of its uses.
fn introduction(setting: Setting, file: Str, unit: Str) -> (List<Text>, List<Text>) {
  match setting {
    :top_level => (["{file}: At top level:"], [])
    :function => (["{file}: In function ‘f’:"], [])
    :inlined(line) =>
      (["In function ‘put’,", "    inlined from ‘f’ at {unit}:{line}:3:"], ["{unit}:{line}:3"])
    :inlined_twice(line) => (
      [
        "In member function 'int A::at(int)',",
        "    inlined from 'int B::at(int)' at b at b.h:7,",
        "    inlined from 'void f()' at {unit}:{line}:3:",
      ],
      ["b at b.h:7", "{unit}:{line}:3"],
    )
    :template(line, steps) => (
      ["{file}: In instantiation of ‘int half(T) [with T = int]’:"]
        + steps.map(step => "/usr/include/t.h:8:55:   {step.text}")
        + ["{unit}:{line}:3:   required from here"],
      ["{unit}:{line}:3"],
    )
  }
}

test "whatever gcc is compiling, each warning is read with just its own uses" (
  passages: List<Passage>,
) {
  var lines = List<Text>(), expected = List<(Text, List<Text>)>(), units = 0
  for passage in passages {
    if passage.starts_unit { units += 1 }
    unit = "u{units}.c"
    file = if passage.in_header { "a.h" } else { unit }
    (heading, calls) = introduction(passage.setting, file, unit)
    if passage.in_header { lines.push("In file included from {unit}:1:") }

    // A compilation starts at the top level, so gcc doesn't say so.
    is_implied = passage.starts_unit and passage.setting is :top_level
    if not is_implied { lines.extend(heading) }
    for at, extra in [passage.first] + passage.rest {
      if extra is :macro and not (is_implied and at == 0) {
        lines.extend([
          "In file included from {unit}:2:",
          "m.h:1:9: warning: bad",
          "{file}:5:1: note: in expansion of macro ‘M’",
        ])
        expected.push(("m.h", ["{file}:5:1"] + calls))
      } else {
        lines.extend(["{file}:5:1: warning: bad", "    5 | x: In y"])
        expected.push((file, calls))
      }

      if extra is :note {
        lines.extend(["In file included from {unit}:3:", "n.h:2:1: note: declared here"])
      }
    }
  }

  expect parse(lines).warnings.map(each => (each.path, each.warning.used_at)) == expected
}

test "the calls that gcc names above a note are only the uses of a warning about a format" {
  (option, uses) = each(("format-overflow=", ["a.c:6:16"]), ("use-after-free", List<Text>()))
  listing = parse([
    "a.c: In function 'g':",
    "a.c:4:6: warning: bad [-W{option}]",
    "In function 'show',",
    "    inlined from 'g' at a.c:6:16:",
    "a.c:3:34: note: the call is here",
    "b.c:1:2: warning: #warning old [-Wcpp]",
  ])

  expect listing.warnings.map(each => each.warning.used_at) == [uses, []]
}

test "an excerpt is never a warning or a use, whatever its line says" (number: u32) {
  code = each(
    `start = "09:30:00";`,
    "a.c:1:2: warning: bad",
    "a.c:1:2: note: in expansion of macro 'M'",
    "a.c:1:2:   required from here",
    "inlined from 'f' at a.c:1:2:",
    "label: In function",
  )

  warning = "a.c:9:1: warning: bad"
  around: List<Text> = ["    inlined from 'f' at a.c:3:1:", warning]
  excerpt = "{"{number}".pad_start(5)} | {code}"
  expect parse(around + [excerpt, warning]).warnings == parse(around + [warning]).warnings
}

test "a warning that only begins like one of those lines is still a warning" {
  line = each(
    "a.yml:3:1: required from config, but missing",
    "a.yml:3:   required field is missing",
    "setup.py:1:1: in requirements but unused",
    "10002.c:1:1: a | b is always true",
  )

  expect parse([line]).warnings.size == 1
}
