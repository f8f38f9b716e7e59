// These take whole runs through the store, since a use is known by what that has kept of its file.
import io
import system { FakeDisk }
import time { Date }
import ./fake_project {
  all_excused, judge, open, places, positions, run, survey_of, write_copies, write_project,
}
import ./filters { Filter }
import ./helpers { day }
import ./report
import ./store
import ./wording

with Fs, Disk, FileInfo, FileControl = FakeDisk.new()

// Writes these files, and lists a use of the macro in p/m.h on each line that has an M, but not in
// the files that are `left_out`.
fn write_uses(sources: [(Text, Text)], left_out: [Text] = []) {
  var list = ""
  for (path, source) in sources {
    for at, line in source.lines() {
      if line.has('M') and not left_out.has(path) {
        list.add("p/m.h:1:9: bad\n{path}:{at + 1}:1: note: in expansion of macro 'M'\n")
      }
    }
  }

  write_project([("p/m.h", "#define M\n")] + sources, list)
}

fn run_for_uses() -> List<Text> {
  desk = open()
  desk.close()
  expect desk.survey.gone.is_empty()
  desk.survey.dossiers[0].cases.map(
    each => "{wording.tag(each, day)} {each.warning.use_files()[0]}"
  )
}

// What gcc prints when the macro on line 1 is used on this line.
fn use_of_macro(line: Int) -> Text {
  """
    a.c: In function ‘f{line}’:
    a.c:1:24: warning: comparison of integer expressions of different signedness [-Wsign-compare]
        1 | #define LESS(a,b) ((a) < (b))
          |                        ^
    a.c:{line}:34: note: in expansion of macro ‘LESS’

    """
}

type UseLine = Int where 2 <= it <= 12

test "a new use of a macro isn't covered by the excuse for an old one" {
  io.save("a.c", "#define LESS(a,b) ((a) < (b))\nLESS(i,n)\nLESS(k,m)\n")
  survey = survey_of(use_of_macro(2) + use_of_macro(3), all_excused(survey_of(use_of_macro(2))))
  expect survey.dossiers[0].cases.any(each => each.verdict is none)
}

test "there's one question for each use of a macro, however often it's listed" (
  uses_at: List<UseLine>,
) {
  io.save("a.c", "x\n".repeat(12))
  survey = survey_of(uses_at.map(line => use_of_macro(line)).join(""))
  expect positions(survey).size == Set.of(uses_at).size
}

test "uses that are replaced go by their order" {
  write_uses([("p/a.c", "a M"), ("p/b.c", "b M")])
  judge("ef")
  write_uses([("p/a.c", "a"), ("p/b.c", "b M"), ("p/c.c", "c M")])
  expect run_for_uses() == ["excused p/b.c", "fix p/c.c"]
}

test "a use keeps its verdict when the checker spells its file another way" {
  write_uses([("p/a.c", "a M"), ("p/b.c", "b M")])
  judge("ef")
  io.save("list", io.read_text("list").replace("p/", "./p/"))
  expect run_for_uses() == ["excused ./p/a.c", "fix ./p/b.c"]
}

test "the uses of a macro keep their own verdicts when a rename reorders them" {
  for name in ["p/a.c", "p/z.c"] {
    write_copies("print(1)\neval(s)\n", [name])
    io.save(
      "list",
      [name, "p/m.c"]
        .map(user => {
          "{name}:1:1: bad\n{user}:2:1: note: in expansion of macro 'M'\n"
        })
        .join(""),
    )
    if name == "p/a.c" { judge("fe") }
  }

  expect report.rows(open(), :fix, Filter("")) == ["p/z.c:1:1: bad (used at p/z.c:2:1)"]
}

test "the uses in files with the same lines go by the ends of their paths, or are asked about" {
  write_uses([("p/m.c", "m M"), ("p/src/a.c", "M"), ("p/src/b.c", "M")])
  judge("eef")
  write_uses([("p/lib/a.c", "M"), ("p/lib/b.c", "M"), ("p/m.c", "m M")])
  expect run_for_uses() == ["excused p/lib/a.c", "fix p/lib/b.c", "excused p/m.c"]
  write_uses([("p/m.c", "m M"), ("p/x.c", "M"), ("p/y.c", "M")])
  expect run_for_uses() == ["excused p/m.c", "ambiguous p/x.c", "ambiguous p/y.c"]
}

test "a use keeps its verdict if its file is the only one that's both renamed and edited" {
  write_uses([("p/a.c", "a M"), ("p/b.c", "b M")])
  judge("ef")
  write_uses([("p/b.c", "b M"), ("p/z.c", "new\na M")])
  expect run_for_uses() == ["fix p/b.c", "excused p/z.c"]
  write_uses([("p/x.c", "a M"), ("p/y.c", "new\nb M")])
  expect run_for_uses() == ["ambiguous p/x.c", "ambiguous p/y.c"]
}

test "uses that an earlier release saved go by their paths" {
  write_uses([("p/a.c", "a M"), ("p/b.c", "b M")])
  judge("ef")
  var saved = copy store.load("kept")["p/m.h"]
  for edit each in saved.cases { each.digests = [] }
  store.save("kept", saved)
  write_uses([("p/b.c", "b M"), ("p/z.c", "a M")])
  expect run_for_uses() == ["fix p/b.c", "excused p/z.c"]
}

// A file that uses the macro in p/m.h on its last line, or its last two. Two of them may have the
// same lines.
data Caller { body: Body, uses_twice: Bool }
type Body = red | green | blue

// Writes the callers under these paths, each below that many comments. Returns the place of each
// use in those that are `listed`, and its number, which is twice its caller's or one more.
fn write_numbered(
  callers: [Caller; 3],
  paths: [Text],
  comments: [Int; 3] = [0; 3],
  listed: [Bool; 3] = [true; 3],
) -> Map<Text, Int> {
  var sources = List<(Text, Text)>(), left_out = List<Text>(), numbers = Map<Text, Int>()
  for at, caller in callers {
    count = if caller.uses_twice { 2 } else { 1 }
    sources.push((paths[at], "//\n".repeat(comments[at]) + "{caller.body}\n" + "M\n".repeat(count)))
    if listed[at] {
      for use in 0..count {
        numbers["{paths[at]}:{comments[at] + use + 2}:1"] = 2 * at + use
      }
    } else {
      left_out.push(paths[at])
    }
  }

  write_uses(sources, left_out)
  numbers
}

// Gives each use a verdict whose date is its number.
fn judge_uses(numbers: Map<Text, Int>) {
  var desk = open()
  for id in desk.ids(:queued) {
    judged_on = Date.from_day_number(numbers[desk.case(id).warning.used_at[0]])
    expect desk.judge([id], Verdict { choice: :excuse, judged_on }).problem is none
  }

  desk.close()
}

// Makes a run, and returns the number of each use with that of the use whose verdict it has.
fn owners(numbers: Map<Text, Int>) -> List<(Int, Int?)> {
  desk = open()
  desk.close()
  cases = desk.survey.dossiers.flat_map(file => file.cases)
  expect cases.size == numbers.size
  expect cases.all(each => each.verdict is not none or wording.tag(each, day) == "ambiguous")
  cases.map(each => (numbers[each.warning.used_at[0]], each.verdict?.judged_on.day_number()))
}

fn shuffled_places(ranks: [u8; 6]) -> List<Text> {
  [0, 1, 2, 3, 4, 5].sorted_by(at => ranks[at]).map(at => places[at])
}

test "each use keeps its verdict as lines are inserted in the files that use the macro" (
  callers: [Caller; 3],
  inserted: [[Bool; 3]; 3],
) {
  var comments = [0; 3]
  for round, is_inserted in inserted {
    for at in 0..3 {
      if is_inserted[at] { comments[at] += 1 }
    }

    numbers = write_numbered(callers, places, comments)
    if round == 0 { judge_uses(numbers) }
    expect owners(numbers).all(((use, owner)) => owner == use)
  }
}

test "however the files that use a macro are renamed, each use has its own verdict or is asked about" (
  callers: [Caller; 3],
  ranks: [[u8; 6]; 2],
  has_empty_run: Bool,
) {
  judge_uses(write_numbered(callers, shuffled_places(ranks[0])))
  numbers = write_numbered(callers, shuffled_places(ranks[1]))
  if has_empty_run {
    list = io.read("list")
    io.save("list", "")
    _ = run()
    io.save("list", list)
  }

  for (use, owner) in owners(numbers) {
    if callers.count(caller => caller == callers[use / 2]) == 1 {
      expect owner == use
    } else if owner is some(other) {
      // Nothing shows which of two files with the same lines has taken a name.
      expect callers[other / 2] == callers[use / 2] and other % 2 == use % 2
    }
  }
}

test "a use never gets the verdict of one that the list has only left out" (
  callers: [Caller; 3],
  listed: [[Bool; 3]; 2],
) {
  judge_uses(write_numbered(callers, places, listed: listed[0]))
  numbers = write_numbered(callers, places, listed: listed[1])
  if listed[0].has(true) {
    expect owners(numbers).all(((use, owner)) => owner is none or owner == use)
  }
}
