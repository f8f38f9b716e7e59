import ./helpers { annotated }

fn links(old_marked: [Str], new_marked: [Str]) -> List<(Size, Doubt)?> {
  ((old_lines, old_warnings), (new_lines, new_warnings)) =
    (annotated(old_marked), annotated(new_marked))
  (before, after) = (Version(old_lines, old_warnings), Version(new_lines, new_warnings))
  matched = matching.match_up(before, after)
  find(before, after, matched, old_warnings.size).links
    .map(link => link.map(found => (found.origin, found.doubt)))
}

test "a warning on a line that was edited in place follows the old one" {
  expect links(["a", "x=1 <- bad", "b"], ["new", "a", "new", "x=2 <- bad", "b"])
    == [(0, :line_changed)]
}

test "a warning whose message has another name or number follows the old one" {
  expect links(["f() <- 3 branches"], ["f() <- 9 branches"]) == [(0, :message_changed)]
  expect links(["x=1 <- 'x' is unused"], ["y=1 <- 'y' is unused"]) == [(0, :message_changed)]
}

test "a warning about another rule, or in another place, is new" {
  expect links(["x=1 <- unused"], ["x=1 <- shadows"]) == [none]
  expect links(["a", "x=1 <- bad", "b", "c"], ["a", "b", "x=2 <- bad", "c"]) == [none]
}

test "both copies of a doubled line are ambiguous" {
  expect links(["a", "x <- bad", "b"], ["a", "x <- bad", "x <- bad", "b"])
    == [(0, :ambiguous), (0, :ambiguous)]
}

test "an edited line has one successor, and the closest likeness wins" {
  expect links(["x=1 <- bad"], ["x=2 <- bad", "x=3 <- bad"]) == [(0, :line_changed), none]
  expect links(["x=1 <- 'x' is unused"], ["y=1 <- 'y' is unused", "x=2 <- 'x' is unused"])
    == [none, (0, :line_changed)]
}

const x = "x <- bad"

test "a repeated line that has left its place is ambiguous wherever it turns up" {
  expect links(["f", x, "a", "", "g", x, "b"], ["f", "new", "a", "new", x, "", "g", x, "b"])
    == [(0, :ambiguous), none]
  expect links(["f", x, "a", "", "g", x, "b"], ["f", "a", "", "g", x, "b", "", x])
    == [none, (0, :ambiguous)]
}

test "of two lines that could have moved, the one in its place wins, and then the nearer" {
  before = ["f", x, "a", "g", x, "b", "h", x, "c"]
  expect links(before, ["f", "a", "g", "b", x, "h", x, "c"]) == [(1, :ambiguous), none]
  expect links(before, ["f", "a", "g", x, x, "b", "h", x, "c"])
    == [(1, :ambiguous), (0, :ambiguous), none]
}

test "a warning hasn't moved if its line has stayed" {
  expect links(["a", x, "b", "x"], ["a", "x", "b", x]) == [none]
}
