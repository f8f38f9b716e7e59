// Each letter stands for a line.
fn places(short: Str, long: Str) -> List<Size?> {
  certain_places(short.char_list().map(char => "{char}"), long.char_list().map(char => "{char}"))
}

test "repeated lines keep their order" { expect places("xxa", "nxnxan") == [1, 3, 4] }

test "a line has no certain place beside its own copy" {
  expect places("axb", "axxb") == [0, none, 3]
}

test "a copy elsewhere does no harm" { expect places("axb", "xaxbx") == [1, 2, 3] }

test "nothing is placed if a line was removed or moved" {
  expect places("ab", "an") == [none, none]
  expect places("ab", "ba") == [none, none]
  expect places("", "a").is_empty() and places("a", "") == [none]
}
