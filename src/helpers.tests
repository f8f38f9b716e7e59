import time { Date }
import ./warnings { Warning }

pub const day = Date { year: 2027, month: 1, day: 6 }

// A line of a generated file. There are few, so that they often repeat.
pub type Line = a | b | x | y

// Reads a file from lines such as "x = 1 <- unused <- short name", which has two warnings.
pub fn annotated(marked: [Str]) -> (List<Text>, List<Warning>) {
  var lines = List<Text>(), found = List<Warning>()
  for at, line in marked {
    pieces = line.split_text(" <- ").list()
    lines.push(pieces[0])
    for column in 1..pieces.size {
      found.push(Warning { line: at + 1, column, message: pieces[column] })
    }
  }

  (lines, found)
}

pub const sample_sources: List<(Text, Text)> = [
  ("src/a.py", "print(1)\nx = eval(s)\nprint(2)\n"),
  ("src/b.py", "print(3)\n"),
  ("src2/c.py", "print(4)\ny = eval(t)\n"),
]

// Returns a list that flags each `print(` and each `eval(` in these files.
pub fn sample_list(sources: [(Text, Text)]) -> Text {
  var list = ""
  for (path, source) in sources {
    for at, line in source.lines() {
      if line.contains("print(") { list.add("{path}:{at + 1}:1: T201 print found\n") }
      if line.contains("eval(") { list.add("{path}:{at + 1}:5: S307 eval\n") }
    }
  }

  list
}
