import ./helpers { annotated }

fn version(marked: [Str]) -> Version {
  (lines, found) = annotated(marked)
  Version(lines, found)
}

fn origins(before: [Str], after: [Str]) -> List<Size?> {
  match_up(version(before), version(after)).origins
}

test "a warning is the same after its line is pushed down and respaced" {
  expect origins(["a", "x=1 <- unused"], ["new", "a", "  x = 1 <- unused"]) == [0]
}

test "a warning is the same when a line number in its message changes" {
  expect origins(["a", "a <- repeats line 1"], ["new", "a", "a <- repeats line 2"]) == [0]
}

test "a warning isn't the same if its line or its message changed" {
  expect origins(["x = 1 <- unused"], ["x = 2 <- unused"]) == [none]
  expect origins(["x = 1 <- unused"], ["x = 1 <- shadows"]) == [none]
}

test "a warning doesn't jump to an equal line" {
  expect origins(["a", "x <- bad", "b", "x"], ["a", "x", "b", "x <- bad"]) == [none]
}

test "different warnings on one line are matched separately" {
  expect origins(["x <- one <- two"], ["x <- three <- two"]) == [none, 1]
}

test "repeats on one line are matched in order, if there are as many" {
  expect origins(["x <- bad <- bad"], ["new", "x <- bad <- bad"]) == [0, 1]
  expect origins(["x <- bad"], ["x <- bad <- bad"]) == [none, none]
  expect origins(["x <- bad <- bad"], ["x <- bad"]) == [none]
}

test "a copy of a flagged line doesn't share its match" {
  expect origins(["a", "x <- bad", "b"], ["x <- bad", "a", "x <- bad", "b"]) == [none, 0]
  expect origins(["a", "x <- bad", "b"], ["a", "x <- bad", "x <- bad", "b"]) == [none, none]
}

test "a warning is the same whichever way its message mentions lines" {
  (was, now) = each(
    (
      "`f` is defined at both Rakefile:1 and Rakefile:2.",
      "`f` is defined at both Rakefile:2 and Rakefile:3.",
    ),
    ("2-9 lines are duplicate of `a.go:12-19`", "3-10 lines are duplicate of `a.go:13-20`"),
  )

  expect origins(["a", "x <- {was}"], ["new", "a", "x <- {now}"]) == [0]
}
