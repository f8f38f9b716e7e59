import ./helpers { annotated }

fn links(old_marked: [Str], new_marked: [Str]) -> List<(Size, Doubt)?> {
  ((old_lines, old_warnings), (new_lines, new_warnings)) =
    (annotated(old_marked), annotated(new_marked))
  (before, after) = (Version(old_lines, old_warnings), Version(new_lines, new_warnings))
  matched = matching.match_up(before, after)
  unmatched =
    List.filled_by(old_warnings.size, at => Size(at)).filter(at => not matched.origins.has(at))
  find(before, after, matched, unmatched)
    .map(link => link.map(found => (found.origin, found.doubt)))
}

test "a warning on a line that was edited in place follows the old one" {
  expect links(["a", "x=1 <- bad", "b"], ["new", "a", "new", "x=2 <- bad", "b"])
    == [(0, :line_changed)]
}

test "so does one whose message has another name or number" {
  expect links(["f() <- 3 branches"], ["f() <- 9 branches"]) == [(0, :message_changed)]
  expect links(["x=1 <- 'x' is unused"], ["y=1 <- 'y' is unused"]) == [(0, :message_changed)]
}

test "a warning about another rule, or in another place, is new" {
  expect links(["x=1 <- unused"], ["x=1 <- shadows"]) == [none]
  expect links(["a", "x=1 <- bad", "b", "c"], ["a", "b", "x=2 <- bad", "c"]) == [none]
}

test "both copies of a doubled line are ambiguous" {
  expect links(["a", "x <- bad", "b"], ["a", "x <- bad", "x <- bad", "b"])
    == [(0, :ambiguous), (0, :ambiguous)]
}

test "an edited line has one successor, and the closest likeness wins" {
  expect links(["x=1 <- bad"], ["x=2 <- bad", "x=3 <- bad"]) == [(0, :line_changed), none]
  expect links(["x=1 <- 'x' is unused"], ["y=1 <- 'y' is unused", "x=2 <- 'x' is unused"])
    == [none, (0, :line_changed)]
}
