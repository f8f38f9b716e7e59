// An earlier release saved a warning on line 0 as if it were on line 1, with no mark. Only today's
// list can show which of the cases on that line are about the whole file.
import ./dossier { Dossier }
import ./spacing { squeeze }
import ./verdicts { Case, Verdict }
import ./warnings { Warning, gist }

// Marks the cases on line 1 that the list now has on line 0.
pub fn upgrade(former: Dossier, lines: [Text], found: [Warning]) -> Dossier {
  // Nothing changes but those marks.
  claim result.path == former.path and result.lines == former.lines
  claim result.unreported == former.unreported and result.is_retired == former.is_retired
  claim are_only_marked(former.cases, result.cases)
  claim are_only_marked(former.dormant, result.dormant)
  claim if found.all(warning => not warning.is_whole_file) { result == former }
  claim every verdict: Verdict { result.copies_of(verdict) == former.copies_of(verdict) }

  var known = former.known()
  var to_mark = unmarked_on_line_0(known, found)
  if to_mark.is_empty() or known.is_empty() { return former }

  // The old cases on line 1 were the warnings on line 0 and those on the first line together. If
  // today's don't add up to as many, it's unclear which were which, and none is marked.
  saved = tally(known.map(each => each.warning).filter(warning => warning.line == 1))
  on_first_line = tally(on_old_first_line(former.lines[0], lines, found))
  to_mark.retain((wording, on_line_0) => {
    saved.get(wording) == on_line_0 + (on_first_line.get(wording) else 0)
  })

  for edit each in known {
    if each.warning.line == 1
        and edit to_mark.get(wording_of(each.warning)) is some(left)
        and left > 0 {
      each.warning.is_whole_file = true
      left -= 1
    }
  }

  former.with_known(known)
}

spec fn are_only_marked(before: [Case], after: [Case]) -> Bool {
  after.size == before.size and every at, was in before { is_only_marked(was, after[at]) }
}

// Says that the case is as it was, unless it's on line 1 and is now about the whole file.
pub spec fn is_only_marked(was: Case, now: Case) -> Bool {
  now == was
    or (was.warning.line == 1
      and now == Case { ..was, warning: Warning { ..was.warning, is_whole_file: true } })
}

// Counts the list's warnings on line 0, but not those that a case is already marked for.
fn unmarked_on_line_0(known: [Case], found: [Warning]) -> Map<Wording, Int> {
  claim if found.all(warning => not warning.is_whole_file) { result.is_empty() }

  var counts = tally(found.filter(warning => warning.is_whole_file))
  for each in known {
    if each.warning.is_whole_file { _ = counts.swap_remove(wording_of(each.warning)) }
  }

  counts
}

// Returns the warnings that may be on what was the first line, whether it's been edited or moved.
fn on_old_first_line(old_first_line: Str, lines: [Text], found: [Warning]) -> List<Warning> {
  squeezed = squeeze(old_first_line)
  is_alike = lines.map(line => squeeze(line) == squeezed)
  found.filter(warning => {
    not warning.is_whole_file and (warning.line == 1 or is_alike[warning.line - 1])
  })
}

data Wording { column: Size?, gist: Text }

fn wording_of(warning: Warning) -> Wording {
  Wording { column: warning.column, gist: gist(warning.message) }
}

fn tally(all: [Warning]) -> Map<Wording, Int> {
  claim if all.is_empty() { result.is_empty() }

  var counts = Map<Wording, Int>()
  for warning in all { counts.increment(wording_of(warning)) }
  counts
}
