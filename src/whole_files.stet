// A warning about a whole file has no flagged line. So those are carried over apart from the rest,
// as if they were on the one line of a file that never changes.
import ./dossier { Dossier, Gone, Update, copies }
import ./verdicts { Case, Verdict }

pub const text: List<Text> = [""]

// Takes out what's about the whole file, and returns it as a dossier of its own. Both parts of a
// retired dossier are retired.
pub fn split_off(edit former: Dossier) -> Dossier {
  claim is_part(result, old former, true) and is_part(former, old former, false)
  claim every verdict: Verdict {
    result.copies_of(verdict) + former.copies_of(verdict) == (old former).copies_of(verdict)
  }

  // allow(slow-guard): It's a few more passes over one file's cases.
  whole = Dossier {
    path: former.path,
    cases: take_whole(edit former.cases),
    dormant: take_whole(edit former.dormant),
    unreported: former.unreported.filter(gone => gone.former.warning.is_whole_file),
    lines: text,
    is_retired: former.is_retired,
  }

  former.unreported.retain(gone => not gone.former.warning.is_whole_file)
  whole
}

// Says that `part` has all of `full` that's about the whole file, or all that isn't, and no more.
pub spec fn is_part(part: Dossier, full: Dossier, is_whole: Bool) -> Bool {
  part.path == full.path
    and part.lines == (if is_whole { text } else { full.lines })
    and part.is_retired == full.is_retired
    and part.cases == full.cases.filter(each => each.warning.is_whole_file == is_whole)
    and part.dormant == full.dormant.filter(each => each.warning.is_whole_file == is_whole)
    and part.unreported
      == full.unreported.filter(gone => gone.former.warning.is_whole_file == is_whole)
}

fn take_whole(edit cases: List<Case>) -> List<Case> {
  claim result == (old cases).filter(each => each.warning.is_whole_file)
  claim cases == (old cases).filter(each => not each.warning.is_whole_file)
  claim every verdict: Verdict {
    copies(result, verdict) + copies(cases, verdict) == copies(old cases, verdict)
  }

  var whole = List<Case>()
  for each in replace(edit cases, []) {
    if each.warning.is_whole_file { whole.push(each) } else { cases.push(each) }
  }

  whole
}

// A file stays retired only until the list names it again. Each part has only seen its own
// warnings, so either can end that.
pub fn join(whole: Update, take rest: Update) -> Update {
  claim result.dossier.path == (old rest).dossier.path
    and result.dossier.lines == (old rest).dossier.lines
  claim every each in whole.dossier.cases { result.dossier.cases.has(each) }
  claim every each in (old rest).dossier.cases { result.dossier.cases.has(each) }
  claim every each: Case {
    result.dossier.cases.has(each)
      == (whole.dossier.cases.has(each) or (old rest).dossier.cases.has(each))
  }

  claim every each: Case {
    result.dossier.dormant.has(each)
      == (whole.dossier.dormant.has(each) or (old rest).dossier.dormant.has(each))
  }

  claim every gone: Gone {
    result.gone.has(gone) == (whole.gone.has(gone) or (old rest).gone.has(gone))
  }

  claim every verdict: Verdict {
    result.dossier.copies_of(verdict)
      == whole.dossier.copies_of(verdict) + (old rest).dossier.copies_of(verdict)
  }

  Update {
    dossier: Dossier {
      ..rest.dossier,
      cases: merged(whole.dossier.cases, rest.dossier.cases),
      dormant: merged(whole.dossier.dormant, rest.dossier.dormant),
      is_retired: whole.dossier.is_retired and rest.dossier.is_retired,
    },
    gone: whole.gone + rest.gone,
  }
}

fn merged(whole: [Case], rest: [Case]) -> List<Case> {
  claim every each: Case { result.has(each) == (whole.has(each) or rest.has(each)) }
  claim every verdict: Verdict {
    copies(result, verdict) == copies(whole, verdict) + copies(rest, verdict)
  }

  if whole.is_empty() { rest } else { (whole + rest).sorted_by(each => each.warning.sort_key()) }
}
