// Decides which files have been renamed, and gives their dossiers the new names.
import ./dossier { Dossier, Gone }
import ./matching { Spot }
import ./pairing { File }
import ./verdicts { Case, Earlier, Verdict }
import ./warnings { Warning }

// A file that the list names, and that's new to the store.
pub data Arrival { path: Text, lines: List<Text>, found: List<Warning> }

// `missing` has the dossiers whose files no longer exist. Returns the dossiers to put in the store,
// with an empty one for each name to forget.
pub fn move_dossiers(missing: [Dossier], arrivals: [Arrival]) -> List<Dossier> {
  spec clear = find_origins(missing, arrivals)

  // In a clear rename, the dossier goes to the new name and leaves nothing under the old one.
  claim every at, arrival in arrivals {
    if clear[at] is some(origin) {
      result.has(renamed(missing[origin], arrival)) and result.has(forgotten(missing[origin]))
    }
  }

  // Any other new file gets no verdict, and any other old one keeps its own.
  claim every changed in result { is_allowed(changed, missing, arrivals, clear) }
  claim every changed in result {
    missing.any(file => file.path == changed.path)
      or arrivals.any(file => file.path == changed.path)
  }

  origins = find_origins(missing, arrivals)
  var changes = List<Dossier>(), unmatched = Map<List<Text>, List<Arrival>>()
  for at, arrival in arrivals {
    invariant every _, group in unmatched {
      every file in group {
        any other in 0..arrivals.size { origins[other] is none and arrivals[other] == file }
      }
    }

    if origins[at] is some(origin) {
      changes.push(forgotten(missing[origin]))
      changes.push(renamed(missing[origin], arrival))
    } else {
      unmatched.get_or_insert(arrival.lines, []).push(arrival)
    }
  }

  taken = Set.of(origins)
  var left = Map<List<Text>, List<Dossier>>()
  for origin, former in missing {
    invariant every _, group in left {
      every file in group {
        any other in 0..missing.size { not origins.has(other) and missing[other] == file }
      }
    }

    if not taken.has(origin) { left.get_or_insert(former.lines, []).push(former) }
  }

  for lines, formers in left {
    invariant every changed in changes { is_allowed(changed, missing, arrivals, clear) }

    if unmatched.get(lines) is some(candidates) { changes.append(in_doubt(formers, candidates)) }
  }

  changes
}

fn forgotten(former: Dossier) -> Dossier { Dossier { path: former.path } }

spec fn is_allowed(
  changed: Dossier,
  missing: [Dossier],
  arrivals: [Arrival],
  clear: [Size?],
) -> Bool {
  (any at, arrival in arrivals {
    if clear.get(at) is some(some(origin)) {
      missing.get(origin) is some(former)
        and (is_renamed(former, arrival, changed) or changed == forgotten(former))
    } else {
      changed.path == arrival.path and has_no_verdict(changed)
    }
  }) or any origin, former in missing { not clear.has(origin) and is_kept(former, changed) }
}

spec fn is_renamed(former: Dossier, arrival: Arrival, now: Dossier) -> Bool {
  now.path == arrival.path
    and now.lines == former.lines
    and are_carried(former.cases, now.cases)
    and are_carried(former.dormant, now.dormant)
}

spec fn has_no_verdict(file: Dossier) -> Bool {
  file.dormant.is_empty() and file.cases.all(each => each.verdict is none)
}

// Says that `now` has the same name and text, and just the cases that `former` had.
spec fn is_kept(former: Dossier, now: Dossier) -> Bool {
  now.path == former.path
    and now.lines == former.lines
    and now.cases.is_empty()
    and now.dormant == former.cases + former.dormant
}

fn find_origins(missing: [Dossier], arrivals: [Arrival]) -> List<Size?> {
  pairing.pair_files(
    missing.map(file => File { path: file.path, content: file.lines }),
    arrivals.map(file => File { path: file.path, content: file.lines }),
  )
}

fn renamed(former: Dossier, arrival: Arrival) -> Dossier {
  claim is_renamed(former, arrival, result)
  claim every gone in result.unreported { gone.path == arrival.path }

  change = NameChange {
    from: former.path,
    to: arrival.path,
    listed: Set.of(arrival.found.map(warning => Spot(warning))),
  }

  Dossier {
    ..former,
    path: arrival.path,
    cases: change.apply_to_all(former.cases),
    dormant: change.apply_to_all(former.dormant),
    unreported: former.unreported.map(gone => {
      Gone { ..gone, path: arrival.path, former: change.apply(gone.former) }
    }),
  }
}

// Says that each case is still there with its verdict and its reminder, and no verdict is added.
spec fn are_carried(before: [Case], after: [Case]) -> Bool {
  after.size == before.size
    and (every was in before {
      any now in after { is_carried(was, now) }
    })
    and every verdict: Verdict {
      after.count(each => each.verdict == verdict) == before.count(each => each.verdict == verdict)
    }
}

spec fn is_carried(was: Case, now: Case) -> Bool {
  now.verdict == was.verdict and now.earlier == was.earlier and now.warning.line == was.warning.line
}

// `listed` has the warnings that the list gives for the new name.
data NameChange { from: Text, to: Text, listed: Set<Spot> }

// Repeats on a line are matched by their order, which depends on the paths that they mention.
fn NameChange.apply_to_all(self, cases: [Case]) -> List<Case> {
  claim are_carried(cases, result)

  cases.map(each => @apply(each)).sorted_by(each => each.warning.sort_key())
}

// A message that the list still has may only be quoting the code, so it's left alone. This only
// renames the uses that are in the warning's own file. `uses.new_names` later follows those in
// other files.
fn NameChange.apply(self, former: Case) -> Case {
  claim is_carried(former, result)
  claim if @listed.has(Spot(former.warning)) { result.warning.message == former.warning.message }

  was = former.warning
  message = if @listed.has(Spot(was)) { was.message } else { @apply_in(was.message) }
  used_at = was.used_at.map(place => @apply_in(place))
  Case { ..former, warning: Warning { ..was, message, used_at } }
}

// Replaces the old path where it stands by itself, follows `./` or ends an absolute path.
fn NameChange.apply_in(self, text: Str) -> Text {
  // A bare name may just be a word.
  if not (@from.has('.') or @from.has('/')) { return text }

  pieces = text.split_text(@from)
  var changed = Text(pieces[0])
  for at in 1..pieces.size {
    lead = pieces[at - 1].bytes.split_where(byte => not path_bytes.has(byte)).last() else []
    starts_here =
      lead.is_empty() or lead == "./".bytes or (lead.starts_with("/") and lead.ends_with("/"))
    ends_here = not (pieces[at].trim_prefix(".").get(0) is some(next) and path_bytes.has(next))
    changed.add(if starts_here and ends_here { @to } else { @from })
    changed.add(pieces[at])
  }

  changed
}

const path_bytes =
  ascii_set_where(c => c is 'a'..='z' | 'A'..='Z' | '0'..='9' | '_' | '-' | '.' | '/')

// These files all have the same lines, and it's unclear which is which. So the new ones only get
// reminders, and the verdicts stay under the old names.
fn in_doubt(formers: [Dossier], candidates: [Arrival]) -> List<Dossier> {
  claim every changed in result {
    (has_no_verdict(changed) and any arrival in candidates { arrival.path == changed.path })
      or any former in formers { is_kept(former, changed) }
  }

  var reminders = Map<Spot, Earlier?>()
  for former in formers {
    for each in former.known() {
      edit reminder = reminders.get_or_insert(Spot(each.warning), none)
      if reminder is none { reminder = former.reminder_of(each, :ambiguous) }
    }
  }

  var changes = List<Dossier>(), stand_ins = Map<Spot, Int>()
  for arrival in candidates {
    cases = arrival.found.filter_map(warning => {
      Case { warning, earlier: try reminders.get(Spot(warning)) }
    })

    for each in cases { stand_ins.increment(Spot(each.warning)) }
    changes.push(Dossier { path: arrival.path, cases, lines: arrival.lines })
  }

  for former in formers { changes.push(retired(former, edit stand_ins)) }
  changes
}

// `stand_ins` counts the new warnings that an old one may be. It's only gone if none is left.
fn retired(former: Dossier, edit stand_ins: Map<Spot, Int>) -> Dossier {
  claim is_kept(former, result)

  var unreported = copy former.unreported
  for each in former.cases {
    if edit stand_ins.get(Spot(each.warning)) is some(count) and count > 0 {
      count -= 1
    } else {
      unreported.push(former.as_gone(each))
    }
  }

  Dossier { ..former, cases: [], dormant: former.known(), unreported, is_retired: true }
}
