// All that's known about one source file, and how it's brought up to date at each run.
import json { Json }
import ./matching { Matching, Spot, Version }
import ./successors { Link, Succession }
import ./verdicts { Case, Earlier }
import ./warnings { Warning, gist, rule }

// `cases` are the warnings that the last run found in `lines`. `dormant` keeps the verdicts on
// warnings that have disappeared while their lines stayed, since a list may just be incomplete.
pub data Dossier {
  path: Text,
  cases: List<Case> = [],
  dormant: List<Case> = [],
  lines: List<Text> = [],
}
  where is_within(cases, lines.size) and is_within(dormant, lines.size),
    "a warning is past the last line"

pub Dossier is Json { is_saved = true }

fn is_within(cases: [Case], line_count: Size) -> Bool {
  cases.all(each => each.warning.line <= line_count)
}

// A warning that the last run had and this one doesn't, and the line that it was about.
pub data Gone { path: Text, former: Case, code: Text }

pub data Update { dossier: Dossier, gone: List<Gone> }

// Carries the verdicts over to the file's new text and warnings, which are in order of position.
pub fn Dossier.updated(self, lines: [Text], found: [Warning]) -> Update {
  spec last_run = @version()
  spec this_run = Version(lines, found)
  spec matches = matching.match_up(last_run, this_run)
  spec vanished = successors.find(last_run, this_run, matches, @cases.size).gone
  claim result.dossier.path == @path and result.dossier.lines == lines

  // Every warning gets one case, with the verdict of the old warning that it matches or else none.
  claim result.dossier.cases.size == found.size
  claim every at in 0..found.size {
    result.dossier.cases[at].warning == found[at]
      and result.dossier.cases[at].verdict
        == if matches.origins[at] is some(origin) { @known()[origin].verdict } else { none }
  }

  // The warnings that have neither a match nor a successor are reported, and no others.
  claim result.gone.size == vanished.size
  claim every at, origin in vanished {
    result.gone[at].path == @path and result.gone[at].former == @cases[origin]
  }

  // A warning never vanishes in silence when the file has none of its kind left.
  claim every origin, former in @cases {
    vanished.has(origin) or any now in found {
      rule(gist(now.message)) == rule(gist(former.warning.message))
    }
  }

  known = @known()
  before = @version()
  after = Version(lines, found)
  matched = matching.match_up(before, after)
  carried = Set.of(matched.origins)
  unmatched = List.filled_by(known.size, at => Size(at)).filter(at => not carried.has(at))
  Succession { links, gone } = successors.find(before, after, matched, @cases.size)

  cases = List.filled_by(found.size, at => {
    if matched.origins[at] is some(origin) {
      Case { ..known[origin], warning: found[at] }
    } else {
      Case { warning: found[at], earlier: @reminder(links[at]) }
    }
  })

  current = Set.of(after.spots)
  dormant = unmatched.filter_map(at => as_dormant(known[at], before.spots[at], matched, current))
  Update {
    dossier: Dossier { path: @path, cases, dormant, lines },
    gone: gone.map(at => Gone { path: @path, former: known[at], code: @code_of(known[at]) }),
  }
}

fn Dossier.known(self) -> List<Case> { @cases + @dormant }

fn Dossier.version(self) -> Version { Version(@lines, @known().map(each => each.warning)) }

pub fn Dossier.code_of(self, flagged: Case) -> Str { @lines[flagged.warning.line - 1] }

fn Dossier.reminder(self, link: Link?) -> Earlier? {
  Link { origin, doubt } = try link
  former = @cases[origin]
  verdict = former.verdict else return former.earlier
  Earlier { doubt, code: @code_of(former), message: former.warning.message, verdict }
}

// Moves a case that has no match to its line's new position, if it's worth keeping. It isn't if
// that line still has the same warning, because then the match was ambiguous.
fn as_dormant(former: Case, spot: Spot, matched: Matching, current: Set<Spot>) -> Case? {
  line = try matched.places[spot.line]
  if former.verdict is none or current.has(Spot { ..spot, line }) { return none }
  Case { ..former, warning: Warning { ..former.warning, line: line + 1 } }
}
