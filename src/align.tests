// Each character stands for a line, and a space for a blank one.
fn as_lines(text: Str) -> List<Text> { text.char_list().map(char => "{char}".trim()) }

// Returns where each x went.
fn follow_x(before: Str, after: Str) -> List<Size?> {
  followed = follow(as_lines(before), as_lines(after))
  var places = List<Size?>()
  for at, byte in before.bytes {
    if byte == 'x' { places.push(followed[at]) }
  }

  places
}

test "a line is followed past insertions, removals and edits" {
  expect follow_x("axb", "nnaxb") == [3]
  expect follow_x("aaxb", "xb") == [0]
  expect follow_x("axb", "cxd") == [1]
}

test "a line that occurs once is followed if it moves with a neighbor, or within its paragraph" {
  expect follow_x("axbcd", "cdaxb") == [3]
  expect follow_x("xab", "abx") == [2]
  expect follow_x("ax bc", "bc a x") == [5]
  expect follow_x("xa bc", "bc x a") == [3]
}

test "a line that moved alone isn't followed" {
  expect follow_x("ax bc", "a bcx") == [none]
  expect follow_x("axb c d", "ab c nx d") == [none]

  // A blank line isn't a landmark, even if there's only one.
  expect follow_x("ab xcd", "cda xb") == [none]

  // A blank line has no paragraph to move within.
  expect follow(as_lines("a bcd"), as_lines("abc d"))[1] is none
}

test "the start and the end of the file are landmarks" {
  expect follow_x("x a b", "x b a") == [0]
  expect follow_x("a b x", "b a x") == [4]
  expect follow_x("x a", "a x") == [none]
}

test "a line that's fixed and written again is followed if it has the same landmark on one side" {
  expect follow_x("ax b", "ay nx c") == [4]
  expect follow_x("ax b c", "ay c nx b") == [6]
}

test "lines that are removed and written again together are followed" {
  expect follow_x("apx b c", "a b npx c") == [6]
}

test "a line that was changed or removed isn't followed" {
  expect follow_x("axb", "ayb") == [none]
  expect follow_x("axbxc", "aybxc") == [none, 3]
}

test "repeated lines are told apart by the lines around them" {
  expect follow_x("axbxcd", "nxaxbxc") == [3, 5]
  expect follow_x("axbcxd", "cxdaxb") == [4, 1]
}

test "removing one copy and adding another doesn't shift the rest" {
  expect follow_x("axbcxd", "cxdexf") == [none, 1]
}

test "repeated lines keep their order among edited ones" {
  expect follow_x("axbxc", "dxexf") == [1, 3]
}

test "lines that repeat elsewhere can be landmarks within their stretch" {
  expect follow_x("pqrsapxqrxsb", "pqrsarxspxqb") == [9, 6]
}

test "a match is ambiguous when a line is doubled, or one of a pair is removed" {
  expect follow_x("axb", "axxb") == [none]
  expect follow_x("axxb", "axb") == [none, none]
  expect follow_x("axb", "axbaxb") == [none]
}

test "a repeated line stays with its paragraph" {
  expect follow_x("ax bx c", "bx ax c") == [4, 1]
  expect follow_x("ax c", "ax bx c") == [1]
  expect follow_x("a xc", "a xb xc") == [5]
  expect follow_x("ax bx c", "ax c") == [1, none]
}

test "a line that's inserted in a moved paragraph doesn't lose the lines below it" {
  expect follow_x("ax bx c", "bnx anx c") == [6, 2]
}

test "a match is ambiguous when the lines above and below disagree" {
  expect follow_x("axc", "ax bxc") == [none]
  expect follow_x("axbxc", "axc") == [none, none]
  expect follow_x("ax b", "axx b") == [none]
  expect follow_x("ax b", "ax ax b") == [none]
}

test "a line whose paragraph points two ways isn't followed" {
  expect follow_x("fwx y", "nwx fvx z") == [none]
  expect follow_x("bxcea", "bx cexx") == [none]
}

test "a paragraph only points two ways if the line has more copies, beside its own landmarks" {
  expect follow_x("axbxc y", "ax bxc z") == [1, 4]
  expect follow_x("ax b y", "ax bx z") == [1]
  expect follow_x("axb y", "axbx z") == [1]
}

test "a paragraph doesn't point two ways if lines were only inserted" {
  expect follow_x("axbc", "axb cx") == [1]
  expect follow_x("axbc y", "axb cx z") == [none]
}

test "a copy just below its edited original looks like inserted lines, and gets its line" {
  expect follow_x("fwx", "fvx nwx") == [6]
}

// So few different lines make repeats common.
type Line = a | b | c | d | x | blank

fn texts(lines: [Line]) -> List<Text> {
  lines.map(line => if line is :blank { "" } else { line.name })
}

test "no two lines are followed to the same place" (before: List<Line>, after: List<Line>) {
  places = follow(texts(before), texts(after)).filter_map(place => place)
  expect Set.of(places).size == places.size
}

fn copies(lines: [Text], line: Str) -> Int { lines.count(each => each == line) }

// The lines that aren't blank and that each text has once, in the order of `lines`.
fn landmarks_in(lines: [Text], others: [Text]) -> List<Text> {
  lines.filter(line => line != "" and copies(lines, line) == 1 and copies(others, line) == 1)
}

// A slow model of the rule for a paragraph that points two ways, and of its exception.
fn is_forked(before: [Text], after: [Text], landmarks: [Text], at: Size) -> Bool {
  line = before[at]
  old_paragraph = before[..at].split_where(each => each == "").last() else []
  rest = before[at..].split_where(each => each == "").first() else []
  own = landmarks.filter(each => old_paragraph.has(each) or rest.has(each))
  ways = after
    .split_where(each => each == "")
    .count(now => now.has(line) and own.any(each => now.has(each)))
  copies(after, line) > copies(before, line) and ways >= 2 and not is_subsequence(before, after)
}

fn is_subsequence(short: [Text], long: [Text]) -> Bool {
  var found = 0
  for line in long {
    if short.get(found) == line { found += 1 }
  }

  found == short.size
}

test "insertions above a line don't lose it when the end changes too, unless that forks it" (
  lines: List<(Line, Line?)>,
  old_end: List<Line>,
  new_end: List<Line>,
) {
  var before = List<Text>(), after = List<Text>(), flagged = List<(Size, Size)>()
  for (line, inserted) in lines {
    if inserted is some(extra) and extra is not :x { after.extend(texts([extra])) }
    if line is :x { flagged.push((before.size, after.size)) }
    before.extend(texts([line]))
    after.extend(texts([line]))
  }

  // What's below has lines of its own, or more of those that are above.
  before.extend(["end"] + texts(old_end) + texts(old_end))
  after.extend(["end"] + texts(new_end) + texts(new_end))
  followed = follow(before, after)
  landmarks = landmarks_in(before, after)
  for (from, to) in flagged {
    expect followed[from] == if is_forked(before, after, landmarks, from) { none } else { to }
  }
}

// Only its first line is its own. Its body is made of the same few lines as all the others.
data Function { body: List<Line>, new_rank: u8, is_new: Bool }

// Returns the file's lines, and for each its function's number and its position in that function.
fn write_out(functions: [(Int, Function)]) -> (List<Text>, List<(Int, Int)>) {
  var lines = List<Text>(), identities = List<(Int, Int)>()
  for (number, function) in functions {
    for at, line in ["fn f{number}"]
        + texts(function.body.filter(line => line is not :blank))
        + [""] {
      lines.push(line)
      identities.push((number, at))
    }
  }

  (lines, identities)
}

// Returns each function's first line, if that's its only landmark and has new ones on both sides.
fn lone_headers(before: [Text], after: [Text]) -> List<Text> {
  (olds, news) = (landmarks_in(before, after), landmarks_in(after, before))
  olds.filter(line => {
    (some(was), some(now)) = (olds.find(line), news.find(line)) else panic("both texts have it")
    line.starts_with("fn")
      and (olds.get(was + 1)?.starts_with("fn") else true)
      and olds.get(was - 1) != news.get(now - 1)
      and olds.get(was + 1) != news.get(now + 1)
  })
}

test "every line but a lone header stays with its function as those are reordered, added or removed" (
  functions: List<Function>,
  is_undone: Bool,
) {
  numbered = List.filled_by(functions.size, at => (Int(at), functions[at]))
  fewer = write_out(numbered.filter(((_, function)) => not function.is_new))
  more = write_out(numbered.sorted_by(((_, function)) => function.new_rank))
  ((before, old_identities), (after, new_identities)) = if is_undone {
    (more, fewer)
  } else {
    (fewer, more)
  }

  alone = lone_headers(before, after)
  for at, place in follow(before, after) {
    if before[at].is_empty() { continue }
    expect place
      == if alone.has(before[at]) { none } else { new_identities.find(old_identities[at]) }
  }
}

test "a line that's doubled is ambiguous whatever else is edited" (
  old_above: List<Line>,
  old_below: List<Line>,
  new_above: List<Line>,
  new_below: List<Line>,
) {
  before = texts(old_above) + ["flagged"] + texts(old_below)
  after = texts(new_above) + ["flagged", "flagged"] + texts(new_below)
  expect follow(before, after)[old_above.size] is none
  expect not follow(after, before).has(old_above.size)
}

test "after lines are removed, none is followed to another's place" (lines: List<(Line, Bool)>) {
  var before = List<Text>(), after = List<Text>(), truth = List<Size?>()
  for (line, is_removed) in lines {
    // Removing a blank line joins two paragraphs, and those are what settles a repeated line.
    is_kept = line is :blank or not is_removed
    before.extend(texts([line]))
    truth.push(if is_kept { after.size } else { none })
    if is_kept { after.extend(texts([line])) }
  }

  for at, place in follow(before, after) { expect place is none or place == truth[at] }
}
