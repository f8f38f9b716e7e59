import ./warnings { Warning }

// Reads a file from lines such as "x = 1 <- unused <- short name", which has two warnings.
pub fn annotated(marked: [Str]) -> (List<Text>, List<Warning>) {
  var lines = List<Text>(), found = List<Warning>()
  for at, line in marked {
    pieces = line.split_text(" <- ").list()
    lines.push(pieces[0])
    for column in 1..pieces.size {
      found.push(Warning { line: at + 1, column, message: pieces[column] })
    }
  }

  (lines, found)
}
