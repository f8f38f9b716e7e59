// Takes one file through the steps of a run, which each have a module of their own.
import ./dossier { Dossier, Update }
import ./old_stores
import ./use_files { UseFiles }
import ./uses
import ./verdicts { Case, Verdict }
import ./warnings { Warning }
import ./whole_files

// Brings a saved dossier up to date with the file's new text and warnings, which are in order of
// position. What's about the whole file takes the same steps as the rest, but apart from it.
pub fn over(former: Dossier, lines: [Text], found: [Warning], files: UseFiles) -> Update {
  claim result.dossier.path == former.path and result.dossier.lines == lines

  // Every warning gets a case, and no case is made up.
  claim every warning in found { result.dossier.cases.any(each => each.warning == warning) }
  claim every each in result.dossier.cases { found.has(each.warning) }

  // No verdict is multiplied.
  claim every verdict: Verdict {
    result.dossier.copies_of(verdict) <= former.copies_of(verdict)
  }

  // `Dossier.updated` is given what was saved, in its two parts, and nothing else.
  claim Dossier.updated.calls.size == 2
  claim any old_stores.upgrade(saved, _, _) returned upgraded {
    saved == former
      and is_updated(upgraded, true, whole_files.text, found)
      and is_updated(upgraded, false, lines, found)
  }

  // So if no warning has a use, it gets every saved case, with its verdict and its reminder.
  claim if found.all(warning => warning.used_at.is_empty()) {
    every was in former.cases + former.dormant {
      any Dossier.updated(given, _, _, _) returned _ {
        any now in given.cases + given.dormant { old_stores.is_only_marked(was, now) }
      }
    }
  }

  // The verdicts, the dormant cases and what's gone are just those that `Dossier.updated` gave.
  claim every Dossier.updated returned part { includes(result, part) }
  claim every each in result.dossier.cases {
    any Dossier.updated returned part { has_verdict_on(part.dossier.cases, each) }
  }

  claim every gone in result.gone {
    any Dossier.updated returned part { part.gone.has(gone) }
  }

  on_line_0 = found.filter(warning => warning.is_whole_file)
  on_lines = found.filter(warning => not warning.is_whole_file)

  var rest = old_stores.upgrade(former, lines, found)
  var whole = whole_files.split_off(edit rest)
  whole = uses.reorder(whole, whole_files.text, on_line_0, files)
  rest = uses.reorder(rest, lines, on_lines, files)
  whole_update = whole.updated(whole_files.text, on_line_0, files)
  rest_update = rest.updated(lines, on_lines, files)
  prove every warning in found {
    if warning.is_whole_file {
      whole_update.dossier.cases.any(each => each.warning == warning)
    }
  }

  prove every warning in found {
    if not warning.is_whole_file {
      rest_update.dossier.cases.any(each => each.warning == warning)
    }
  }

  whole_files.join(whole_update, rest_update)
}

// Says that `Dossier.updated` was given one part of `saved`, once its uses had been put in order,
// along with these lines and that part's share of `found`.
spec fn is_updated(saved: Dossier, is_whole: Bool, lines: [Text], found: [Warning]) -> Bool {
  share = found.filter(warning => warning.is_whole_file == is_whole)
  any uses.reorder(part, _, _, _) returned reordered {
    whole_files.is_part(part, saved, is_whole)
      and any Dossier.updated(given, text, listed, _) returned _ {
        given == reordered and text == lines and listed == share
      }
  }
}

spec fn includes(update: Update, part: Update) -> Bool {
  (every each in part.dossier.cases { has_verdict_on(update.dossier.cases, each) })
    and (every kept in part.dossier.dormant { update.dossier.dormant.has(kept) })
    and every gone in part.gone { update.gone.has(gone) }
}

// Says that one of the cases has this one's warning, with the same verdict and reminder.
spec fn has_verdict_on(cases: [Case], wanted: Case) -> Bool {
  any each in cases {
    each.warning == wanted.warning
      and each.verdict == wanted.verdict
      and each.earlier == wanted.earlier
  }
}
