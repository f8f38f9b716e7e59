// All that's known about one source file, and how it's brought up to date at each run.
import json { Json }
import ./counting
import ./fit { is_doubled, only_inserts }
import ./matching { Matching, Spot, Version, leads_to }
import ./spacing { squeeze, visible }
import ./successors { Doubt, Link, Succession }
import ./use_files { UseFiles }
import ./verdicts { Case, Earlier, Verdict }
import ./vetoes { moved_alone, points_two_ways }
import ./warnings { Warning, gist, rule }

// `cases` are the warnings that the last run found in `lines`. `dormant` keeps those that have
// disappeared while their lines stayed, since a list may just be incomplete. An unjudged one is
// kept too, or it could return as another that has a verdict.
// `unreported` has the warnings that were gone in a run which didn't get as far as its report.
// `is_retired` says that the file is missing, and its warnings have been asked about under the
// names that it may have now.
pub data Dossier {
  path: Text,
  cases: List<Case> = [],
  dormant: List<Case> = [],
  unreported: List<Gone> = [],
  lines: List<Text> = [],
  is_retired: Bool = false,
}
  where is_within(cases, lines.size) and is_within(dormant, lines.size),
    "a warning is past the last line"

// An earlier release refuses a field that it doesn't know, and a team may share a store with one.
pub Dossier is Json {
  is_saved = true
  omits_defaults = true
}

fn is_within(cases: [Case], line_count: Size) -> Bool {
  cases.all(each => each.warning.line <= line_count)
}

// Says that there's nothing to remember.
pub fn Dossier.is_empty(self) -> Bool {
  @cases.is_empty() and @dormant.is_empty() and @unreported.is_empty()
}

// Says that the file's warnings have all been reported as gone, with no verdict and no reminder.
pub fn Dossier.has_nothing_to_lose(self) -> Bool {
  @cases.is_empty()
    and @unreported.is_empty()
    and @dormant.all(each => each.verdict is none and each.earlier is none)
}

// A warning that the last run had and this one doesn't, and the line that it was about.
pub data Gone { path: Text, former: Case, code: Text }

pub data Update { dossier: Dossier, gone: List<Gone> }

// Matches the old warnings with `found` by following their lines into the new text, and so decides
// each one's verdict and what's gone. `found` is in order of position.
pub fn Dossier.updated(self, lines: [Text], found: [Warning], files: UseFiles) -> Update {
  spec last_run = @version()
  spec this_run = Version(lines, found)
  spec matches = matching.match_up(last_run, this_run)
  spec vanished = successors.find(last_run, this_run, matches, @cases.size).gone
  claim result.dossier.path == @path and result.dossier.lines == lines

  // Every warning gets one case, with the verdict of the old warning that it matches or else none.
  claim result.dossier.cases.size == found.size
  claim every at in 0..found.size {
    result.dossier.cases[at].warning == found[at]
      and result.dossier.cases[at].verdict
        == if matches.origins[at] is some(origin) { @known()[origin].verdict } else { none }
  }

  // A line that has changed in anything but white space has no verdict.
  claim every now in result.dossier.cases {
    now.verdict is none or any former in @known() {
      former.verdict == now.verdict
        and visible(@lines[former.warning.line - 1]) == visible(lines[now.warning.line - 1])
    }
  }

  // And a warning on either copy of a doubled line is asked about.
  claim every at, warning in found {
    if is_doubled(last_run.code, this_run.code, warning.line - 1) {
      result.dossier.cases[at].verdict is none
    }
  }

  // Unless lines were only inserted, a verdict never follows a line that moved alone, or whose
  // paragraph points two ways.
  claim only_inserts(last_run.code, this_run.code) or every at, warning in found {
    if matches.origins[at] is some(origin) {
      from = @known()[origin].warning.line - 1
      not moved_alone(last_run.code, this_run.code, from, warning.line - 1)
        and not points_two_ways(last_run.code, this_run.code, from)
    }
  }

  // No verdict is multiplied, counting those that are kept for a later run.
  claim every verdict: Verdict { result.dossier.copies_of(verdict) <= @copies_of(verdict) }

  // A verdict is only kept with its own message, on a line that differs at most in spacing.
  claim every kept in result.dossier.dormant {
    any former in @known() {
      former.verdict == kept.verdict
        and former.warning.message == kept.warning.message
        and squeeze(@lines[former.warning.line - 1]) == squeeze(lines[kept.warning.line - 1])
    }
  }

  // A list that leaves a warning out loses nothing of it, judged or not, if its line can be
  // followed.
  claim every origin, former in @known() {
    if matches.places[former.warning.line - 1] is some(place)
        and not this_run.spots.any(spot => leads_to(last_run.spots[origin], spot, place)) {
      any kept in result.dossier.dormant { is_moved(former, kept, place) }
    }
  }

  // In a file that hasn't changed, that's every line.
  claim if lines == @lines {
    every at in 0..lines.size { matches.places[at] == at }
  }

  // The warnings that have neither a match nor a successor are reported.
  claim vanished.size <= result.gone.size <= vanished.size + @unreported.size
  claim every at, origin in vanished {
    result.gone[at].path == @path and result.gone[at].former == @cases[origin]
  }

  // The only others are those that an earlier run owed, unless they may have come back.
  claim every at in vanished.size..result.gone.size { @unreported.has(result.gone[at]) }
  claim every owed in @unreported {
    result.gone.has(owed)
      or any now in found { gist(now.message) == gist(owed.former.warning.message) }
  }

  // A warning never vanishes in silence when the file has none of its kind left.
  claim every origin, former in @cases {
    vanished.has(origin) or any now in found {
      rule(gist(now.message)) == rule(gist(former.warning.message))
    }
  }

  (known, before, after) = (@known(), @version(), Version(lines, found))
  matched = matching.match_up(before, after)
  succession = successors.find(before, after, matched, @cases.size)
  reminded_of = with_dormant_links(succession.links, before, after, matched, @cases.size)
  cases = @cases_for(found, known, matched.origins, reminded_of, files)
  dormant = still_dormant(known, before, after, matched)
  prove every verdict: Verdict {
    copies(cases, verdict) + copies(dormant, verdict) <= copies(known, verdict)
  } by {
    carried_once(known, cases, matched.origins, verdict)
  }

  is_retired = @is_retired and found.is_empty()
  Update {
    dossier: Dossier { path: @path, cases, dormant, unreported: [], lines, is_retired },
    gone: @to_report(lines, after.spots, matched.origins, succession),
  }
}

// Gives each warning the case of its match, or else a new one, which reminds of the old warning
// that it's linked to.
fn Dossier.cases_for(
  self,
  found: [Warning],
  known: [Case],
  origins: [Size?],
  links: [Link?],
  files: UseFiles,
) -> List<Case> {
  List.filled_by(found.size, at => {
    (warning, digests) = (found[at], files.digests_of(found[at]))
    if origins[at] is some(origin) {
      Case { ..known[origin], warning, digests }
    } else {
      Case { warning, earlier: @reminder(known, links[at]), digests }
    }
  })
}

// A warning that succeeds none of the last run's may succeed a dormant one. The last run had the
// first `listed` of the old warnings, and `links` are to those.
fn with_dormant_links(
  links: [Link?],
  before: Version,
  after: Version,
  matched: Matching,
  listed: Size,
) -> List<Link?> {
  has_unlinked = any at in 0..links.size { matched.origins[at] is none and links[at] is none }
  if listed == before.spots.size or not has_unlinked { return links }

  all_links = successors.find(before, after, matched, before.spots.size).links
  List.filled_by(links.size, at => links[at] else all_links[at])
}

// Returns the warnings that have just disappeared, and then those that an earlier run didn't get to
// report.
fn Dossier.to_report(
  self,
  lines: [Text],
  spots: [Spot],
  origins: [Size?],
  succession: Succession,
) -> List<Gone> {
  arrivals = List.filled_by(spots.size, at => Size(at)).filter(at => {
    succession.links[at] is none and not (origins[at] is some(origin) and origin < @cases.size)
  })

  succession.gone.map(at => @as_gone(@cases[at])) + still_gone(@unreported, lines, spots, arrivals)
}

pub fn Dossier.as_gone(self, former: Case) -> Gone {
  Gone { path: @path, former, code: @code_of(former) }
}

// Leaves out the warnings that have come back. `arrivals` has the position of each warning that the
// last run didn't have, and each can stand for one.
fn still_gone(
  unreported: [Gone],
  lines: [Text],
  spots: [Spot],
  take arrivals: List<Size>,
) -> List<Gone> {
  claim result.size <= unreported.size and every gone in result { unreported.has(gone) }
  claim every gone in unreported {
    result.has(gone) or any spot in spots { spot.gist == gist(gone.former.warning.message) }
  }

  var missing = List<Gone>()
  for gone in unreported {
    (message, code) = (gist(gone.former.warning.message), squeeze(gone.code))
    back = arrivals.find_where(at => {
      spots[at].gist == message and squeeze(excerpt(lines[spots[at].line])) == code
    })

    if back is some(at) { _ = arrivals.swap_remove(at) } else { missing.push(gone) }
  }

  missing
}

pub fn Dossier.known(self) -> List<Case> {
  // A dormant case takes part in every match, just as a current one does.
  claim result == @cases + @dormant

  @cases + @dormant
}

// Replaces each of `known()`.
pub fn Dossier.with_known(take self, known: [Case]) -> Dossier {
  require known.size == @cases.size + @dormant.size

  // allow(slow-guard): It's one more pass over cases that have just been built.
  Dossier { ..self, cases: known[..@cases.size], dormant: known[@cases.size..] }
}

pub fn Dossier.version(self) -> Version { Version(@lines, @known().map(each => each.warning)) }

// More than a reminder has room for on an ordinary screen.
const max_excerpt_bytes = 1000

// The flagged line, for a reminder. A minified one can have thousands of warnings, which each keep
// this.
pub fn Dossier.code_of(self, flagged: Case) -> Str {
  claim result.size <= max_excerpt_bytes

  if flagged.warning.is_whole_file { "" } else { excerpt(@lines[flagged.warning.line - 1]) }
}

fn excerpt(line: Str) -> Str { line.first_bytes(max_excerpt_bytes) }

fn Dossier.reminder(self, known: [Case], link: Link?) -> Earlier? {
  Link { origin, doubt } = try link
  @reminder_of(known[origin], doubt)
}

pub fn Dossier.reminder_of(self, former: Case, doubt: Doubt) -> Earlier? {
  verdict = former.verdict else return former.earlier
  Earlier { doubt, code: @code_of(former), message: former.warning.message, verdict }
}

// Moves each case that has no match, judged or not, to its line's new position. It's dropped if
// that line can't be followed, or still has the same warning, because then the match was ambiguous.
fn still_dormant(known: [Case], before: Version, after: Version, matched: Matching) -> List<Case> {
  require known.size == before.spots.size and matched.places.size == before.code.size
  claim every verdict: Verdict {
    copies(result, verdict) <= unmatched_copies(known, matched.origins, verdict)
  }

  claim every kept in result {
    any origin in 0..known.size {
      matched.places[before.spots[origin].line] is some(place)
        and is_moved(known[origin], kept, place)
    }
  }

  claim every origin, spot in before.spots {
    if not matched.origins.has(origin)
        and matched.places[spot.line] is some(place)
        and not after.spots.any(now => leads_to(spot, now, place)) {
      any kept in result { is_moved(known[origin], kept, place) }
    }
  }

  (carried, current) = (Set.of(matched.origins), Set.of(after.spots))
  var dormant = List<Case>()
  for origin, former in known {
    invariant every verdict: Verdict {
      copies(dormant, verdict) <= range_list(0, origin)
        .count(at => known[at].verdict == verdict and not matched.origins.has(at))
    }

    spot = before.spots[origin]
    line = matched.places[spot.line] else continue
    if carried.has(origin) or current.has(Spot { ..spot, line }) { continue }

    dormant.push(Case { ..former, warning: Warning { ..former.warning, line: line + 1 } })
  }

  dormant
}

// Says that `kept` has the same verdict, reminder and message, and is on the line at `place`. That
// counts from 0.
spec fn is_moved(former: Case, kept: Case, place: Size) -> Bool {
  kept.verdict == former.verdict
    and kept.earlier == former.earlier
    and kept.warning.message == former.warning.message
    and kept.warning.line == place + 1
}

pub spec fn Dossier.copies_of(self, verdict: Verdict) -> Int {
  copies(@cases, verdict) + copies(@dormant, verdict)
}

pub spec fn copies(cases: [Case], verdict: Verdict) -> Int {
  cases.count(each => each.verdict == verdict)
}

pub spec fn unmatched_copies(known: [Case], origins: [Size?], verdict: Verdict) -> Int {
  range_list(0, known.size).count(at => known[at].verdict == verdict and not origins.has(at))
}

// The copies of a verdict that were carried over, and those that weren't, are no more than there
// were.
pub proof fn carried_once(known: [Case], cases: [Case], origins: [Size?], verdict: Verdict) {
  require cases.size == origins.size
  require every first in 0..origins.size, second in 0..first {
    origins[first] is none or origins[first] != origins[second]
  }

  require every at, each in cases {
    each.verdict is none
      or (origins[at] is some(origin) and known.get(origin)?.verdict == each.verdict)
  }

  claim copies(cases, verdict) + unmatched_copies(known, origins, verdict) <= copies(known, verdict)

  counting.each_has_a_source(
    cases.size,
    at => cases.get(at)?.verdict == verdict,
    known.size,
    at => known.get(at)?.verdict == verdict and origins.has(at),
    at => (origins.get(at) else none) else 0,
  )
}
