// A paragraph is a run of lines with no blank one among them. The lines should have had their
// spacing squeezed out.

// Says that no line from one of these to the other is blank, counting those two.
pub spec fn are_together(lines: [Text], one: Int, other: Int) -> Bool {
  every at in 0..lines.size {
    if one <= at <= other or other <= at <= one { not lines[at].is_empty() }
  }
}

// Returns where each line's paragraph starts, or none for a blank line.
pub fn starts(lines: [Text]) -> List<Size?> {
  claim result.size == lines.size
  claim every one in 0..lines.size, other in 0..lines.size {
    are_together(lines, one, other) == (result[one] is not none and result[one] == result[other])
  }

  var found = List<Size?>(), start: Size = 0
  for at, line in lines {
    invariant found.size == at and start <= at and is_start(lines, start, at)
    invariant every done in 0..at {
      if found[done] is some(first) {
        first <= done and is_start(lines, first, done + 1)
      } else {
        lines[done].is_empty()
      }
    }

    if line.is_empty() { start = at + 1 }
    found.push(if line.is_empty() { none } else { start })
  }

  found
}

// Says that `start` is just after the last blank line above `end`, or is 0 if there's none.
spec fn is_start(lines: [Text], start: Int, end: Int) -> Bool {
  0 <= start <= end <= lines.size
    and (start == 0 or lines[start - 1].is_empty())
    and every at in start..end { not lines[at].is_empty() }
}

expect starts(["a", "b", "", "", "c"]) == [0, 0, none, none, 4]
