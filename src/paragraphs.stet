// A paragraph is a run of lines with no blank one among them. The lines should have had their
// spacing squeezed out.

// Returns where each line's paragraph starts, or none for a blank line.
pub fn starts(lines: [Text]) -> List<Size?> {
  var found = List<Size?>(), start: Size = 0
  for at, line in lines {
    if line.is_empty() { start = at + 1 }
    found.push(if line.is_empty() { none } else { start })
  }

  found
}

expect starts(["a", "b", "", "", "c"]) == [0, 0, none, none, 4]
