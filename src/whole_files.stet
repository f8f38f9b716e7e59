// A warning about a whole file has no flagged line. So those are carried over apart from the rest,
// as if they were on the one line of a file that never changes.
import ./dossier { Dossier, Update, copies }
import ./spacing { squeeze }
import ./verdicts { Case, Verdict }
import ./warnings { Warning, gist }

pub const text: List<Text> = [""]

// Takes out what's about the whole file, and returns it as a dossier of its own.
pub fn split_off(edit former: Dossier) -> Dossier {
  claim former.path == (old former).path
  claim every verdict: Verdict {
    result.copies_of(verdict) + former.copies_of(verdict) == (old former).copies_of(verdict)
  }

  // allow(slow-guard): It's a few more passes over one file's cases.
  whole = Dossier {
    path: former.path,
    cases: take_whole(edit former.cases),
    dormant: take_whole(edit former.dormant),
    unreported: former.unreported.filter(gone => gone.former.warning.is_whole_file),
    lines: text,
    is_retired: former.is_retired,
  }

  former.unreported.retain(gone => not gone.former.warning.is_whole_file)
  whole
}

fn take_whole(edit cases: List<Case>) -> List<Case> {
  claim every verdict: Verdict {
    copies(result, verdict) + copies(cases, verdict) == copies(old cases, verdict)
  }

  var whole = List<Case>()
  for each in replace(edit cases, []) {
    if each.warning.is_whole_file { whole.push(each) } else { cases.push(each) }
  }

  whole
}

pub fn join(whole: Update, take rest: Update) -> Update {
  claim every each in whole.dossier.cases { result.dossier.cases.has(each) }
  claim every each in (old rest).dossier.cases { result.dossier.cases.has(each) }

  Update {
    dossier: Dossier {
      ..rest.dossier,
      cases: merged(whole.dossier.cases, rest.dossier.cases),
      dormant: merged(whole.dossier.dormant, rest.dossier.dormant),
      is_retired: whole.dossier.is_retired and rest.dossier.is_retired,
    },
    gone: whole.gone + rest.gone,
  }
}

fn merged(whole: [Case], rest: [Case]) -> List<Case> {
  claim every each: Case { result.has(each) == (whole.has(each) or rest.has(each)) }
  claim every verdict: Verdict {
    copies(result, verdict) == copies(whole, verdict) + copies(rest, verdict)
  }

  if whole.is_empty() { rest } else { (whole + rest).sorted_by(each => each.warning.sort_key()) }
}

// An earlier release saved these warnings as if they were on line 1. This marks each case there
// that the list now has on line 0, unless it's needed for a warning on that line.
pub fn recognize(former: Dossier, lines: [Text], found: [Warning]) -> Dossier {
  claim result.path == former.path
  claim every verdict: Verdict { result.copies_of(verdict) == former.copies_of(verdict) }

  var unknown = tally(found.filter(warning => warning.is_whole_file))
  var known = former.known()
  for each in known {
    if each.warning.is_whole_file { _ = unknown.swap_remove(wording_of(each.warning)) }
  }

  if unknown.is_empty() or known.is_empty() { return former }

  top = squeeze(former.lines[0])
  is_like_top = lines.map(line => squeeze(line) == top)
  needed = tally(found.filter(warning => {
    not warning.is_whole_file and (warning.line == 1 or is_like_top[warning.line - 1])
  }))

  had = tally(known.map(each => each.warning).filter(warning => warning.line == 1))
  unknown.retain((wording, count) => had.get(wording) == count + (needed.get(wording) else 0))
  for edit each in known {
    if each.warning.line == 1
        and edit unknown.get(wording_of(each.warning)) is some(left)
        and left > 0 {
      each.warning.is_whole_file = true
      left -= 1
    }
  }

  former.with_known(known)
}

data Wording { column: Size?, gist: Text }

fn wording_of(warning: Warning) -> Wording {
  Wording { column: warning.column, gist: gist(warning.message) }
}

fn tally(all: [Warning]) -> Map<Wording, Int> {
  var counts = Map<Wording, Int>()
  for warning in all { counts.increment(wording_of(warning)) }
  counts
}
