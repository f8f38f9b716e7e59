// Tells an altered warning from one that's new, and so from one that has disappeared. This only
// explains why a question is asked again. It never carries a verdict.
import json { Json }
import ./counting
import ./matching { Matching, Spot, Version }
import ./neighbors
import ./paragraphs { are_together }
import ./warnings

// Why a warning isn't taken to be the same as the one that it follows.
pub type Doubt = ambiguous | line_changed | message_changed

pub Doubt is Json

pub data Link { origin: Size, doubt: Doubt }

pub data Succession {
  links: List<Link?>,  // for each new warning with no match, the old one whose place it took
  gone: List<Size>,    // the old warnings that have neither a match nor a successor
}

// How a new warning can resemble an old one, from the closest likeness to the faintest.
table Likeness    | doubt: Doubt {
  in_place        | :ambiguous
  moved           | :ambiguous
  line_changed    | :line_changed
  message_changed | :message_changed
}

// Where a line is, in terms of the new text: either it was followed, or it lies between the nearest
// lines that were. Those are none at the ends of the file.
type Whereabouts = followed(Size) | between(above: Size?, below: Size?)

data Suspect {
  whereabouts: Whereabouts,
  code: Str,  // borrowed, since a minified line can have thousands of warnings
  gist: Text,
  rule: Text,
  may_have_moved: Bool,  // an old warning away from its place, or a new one to where it is
}

// The last run had the first `listed` of the old warnings. The rest had disappeared already.
pub fn find(before: Version, after: Version, matched: Matching, listed: Size) -> Succession {
  require listed <= before.spots.size
  require matched.places.size == before.code.size and matched.origins.size == after.spots.size
  claim result.links.size == after.spots.size

  // A successor is a warning with no match, which breaks the same rule as the old one did.
  claim every at in 0..after.spots.size {
    if result.links[at] is some(link) {
      link.origin < listed
        and matched.origins[at] is none
        and warnings.rule(before.spots[link.origin].gist) == warnings.rule(after.spots[at].gist)
    }
  }

  // An old warning is gone exactly when it has neither a match nor a successor.
  claim every origin: Size {
    result.gone.has(origin)
      == (origin < listed
        and not matched.origins.has(origin)
        and not is_linked(result.links, origin))
  }

  claim result.gone.all_distinct(origin => origin)

  // A warning is never gone if it could still be there: the new warnings that it could be are fewer
  // than the old ones like it that have no match.
  claim every origin in result.gone {
    range_list(0, after.spots.size).count(at => could_be(before, after, matched, origin, at))
      < range_list(0, listed).count(other => is_missing_too(before, matched, origin, other))
  }

  olds = old_suspects(before, matched.places)
  news = new_suspects(before, after, matched.places)
  carried = Set.of(matched.origins)
  missing = List.filled_by(listed, at => Size(at)).filter(at => not carried.has(at))
  var succession = pair_off(olds, news, matched.origins, missing)

  prove every origin in succession.gone {
    range_list(0, after.spots.size).count(at => could_be(before, after, matched, origin, at))
      < range_list(0, listed).count(other => is_missing_too(before, matched, origin, other))
  } by {
    prove every at in 0..after.spots.size {
      if could_be(before, after, matched, origin, at) {
        likeness(olds[origin], news[at])?.doubt == :ambiguous
      }
    }

    counting.each_has_a_source(
      after.spots.size,
      at => could_be(before, after, matched, origin, at),
      listed,
      other => other != origin and is_missing_too(before, matched, origin, other),
      at => (succession.links.get(at) else none)?.origin else 0,
    )
    count_differs_at(
      range_list(0, listed),
      origin,
      other => is_missing_too(before, matched, origin, other),
      other => other != origin and is_missing_too(before, matched, origin, other),
    )
  }

  spec paired = succession

  // An ambiguous match casts the same doubt on every candidate in that place.
  for index, current in news {
    invariant succession.gone == paired.gone and succession.links.size == news.size
    invariant every at in 0..news.size {
      succession.links[at] == paired.links[at]
        or (paired.links[at] is none
          and matched.origins[at] is none
          and succession.links[at] is some(link)
          and missing.has(link.origin)
          and likeness(olds[link.origin], news[at]) == :in_place)
    }

    if matched.origins[index] is not none or succession.links[index] is not none { continue }
    origin = nearest(olds, missing, current, :in_place) else continue
    succession.links[index] = Link { origin, doubt: :ambiguous }
  }

  succession
}

pub spec fn is_linked(links: [Link?], origin: Size) -> Bool {
  any at in 0..links.size { links[at]?.origin == origin }
}

// Says that two warnings have the same message, and the same text on their lines.
pub spec fn are_equal(one: Version, at: Int, other: Version, other_at: Int) -> Bool {
  one.spots.get(at) is some(spot)
    and other.spots.get(other_at) is some(other_spot)
    and spot.gist == other_spot.gist
    and one.code[spot.line] == other.code[other_spot.line]
}

// Says that a new warning with no match is equal to this old one, and is on its line. If that line
// couldn't be followed, anywhere but in new code will do.
pub spec fn could_be(
  before: Version,
  after: Version,
  matched: Matching,
  origin: Int,
  at: Int,
) -> Bool {
  are_equal(before, origin, after, at)
    and matched.origins.get(at) is some(none)
    and if matched.places.get(before.spots[origin].line) is some(some(place)) {
      after.spots[at].line == place
    } else {
      not is_new_code(before.code, after.code, matched.places, after.spots[at].line)
    }
}

pub spec fn is_missing_too(before: Version, matched: Matching, origin: Int, other: Int) -> Bool {
  are_equal(before, origin, before, other)
    and not matched.origins.any(each => each is some(o) and o == other)
}

// New code is a paragraph that has a line which the old text didn't have, and none that was
// followed there.
spec fn is_new_code(before: [Text], after: [Text], places: [Size?], line: Int) -> Bool {
  (any other in 0..after.size {
    are_together(after, line, other) and not before.has(after[other])
  })
    and every other in 0..after.size {
      not (are_together(after, line, other) and places.has(other))
    }
}

// Gives each missing warning one successor at most. The closest likenesses choose first.
fn pair_off(olds: [Suspect], news: [Suspect], origins: [Size?], missing: [Size]) -> Succession {
  require origins.size == news.size
  proved require missing.all_distinct(origin => origin),
    every origin in missing { origin < olds.size }
  claim is_paired_off(olds, news, origins, missing, result.links, result.gone)

  // No old warning is left over while an equal one could have taken its place.
  claim every origin in result.gone, at in 0..news.size {
    if origins[at] is none and likeness(olds[origin], news[at])?.doubt == :ambiguous {
      result.links[at]?.doubt == :ambiguous
    }
  }

  var links: List<Link?> = List.filled(news.size, none), free = copy missing
  for round, wanted in Likeness.all {
    for index, current in news {
      invariant is_paired_off(olds, news, origins, missing, links, free)
      invariant every link in links { round >= 2 or link is none or link?.doubt == :ambiguous }
      invariant every origin in free, at in 0..news.size {
        if origins[at] is none
            and likeness(olds[origin], news[at]) is some(alike)
            and alike.doubt == :ambiguous
            and (Int(alike) < round or (Int(alike) == round and at < index)) {
          links[at]?.doubt == :ambiguous
        }
      }

      if origins[index] is not none or links[index] is not none { continue }
      origin = nearest(olds, free, current, wanted) else continue
      free.retain(other => other != origin)
      links[index] = Link { origin, doubt: wanted.doubt }
    }
  }

  Succession { links, gone: free }
}

// Says that each missing warning is either free or has one successor, which resembles it.
spec fn is_paired_off(
  olds: [Suspect],
  news: [Suspect],
  origins: [Size?],
  missing: [Size],
  links: [Link?],
  free: [Size],
) -> Bool {
  links.size == news.size == origins.size
    and free.all_distinct(origin => origin)
    and (every origin in free { origin < olds.size and missing.has(origin) })
    and (every origin in missing { free.has(origin) or is_linked(links, origin) })
    and every at in 0..links.size {
      if links[at] is some(link) {
        origins[at] is none
          and link.origin < olds.size
          and missing.has(link.origin)
          and not free.has(link.origin)
          and likeness(olds[link.origin], news[at])?.doubt == link.doubt
          and every other in 0..at { links[other]?.origin != link.origin }
      }
    }
}

// Chooses among the candidates that have this likeness to the new warning. Those in its place are
// equally near.
fn nearest(olds: [Suspect], candidates: [Size], current: Suspect, wanted: Likeness) -> Size? {
  require every origin in candidates { origin < olds.size }
  claim if result is some(origin) {
    candidates.has(origin) and likeness(olds[origin], current) == wanted
  } else {
    every origin in candidates { likeness(olds[origin], current) != wanted }
  }

  // This runs for every pair of unmatched warnings, so the cheapest tests come first.
  if wanted is not :moved {
    return candidates.first_where(origin => {
      is_same_place(olds[origin].whereabouts, current.whereabouts)
        and likeness(olds[origin], current) == wanted
    })
  }

  alike = candidates.filter(origin => likeness(olds[origin], current) == wanted)
  alike.min_by(origin => (olds[origin].whereabouts.line() - current.whereabouts.line()).abs())
}

fn Whereabouts.line(self) -> Size {
  match self {
    :followed(place) => place
    :between(above, _) => above else 0
  }
}

// Returns none if the two warnings have nothing to do with each other.
fn likeness(former: Suspect, current: Suspect) -> Likeness? {
  if is_same_place(former.whereabouts, current.whereabouts) {
    if former.rule != current.rule { return none }
    if former.gist != current.gist { return :message_changed }
    return if former.code != current.code { :line_changed } else { :in_place }
  }

  is_equal = former.code == current.code and former.gist == current.gist
  if is_equal and former.may_have_moved and current.may_have_moved { :moved } else { none }
}

fn is_same_place(former: Whereabouts, current: Whereabouts) -> Bool {
  match (former, current) {
    (:between(above, below), :between(now_above, now_below)) =>
      above == now_above or below == now_below
    else => former == current
  }
}

// A line that couldn't be followed may be anywhere now.
fn old_suspects(before: Version, places: [Size?]) -> List<Suspect> {
  require places.size == before.code.size
  claim result.size == before.spots.size
  claim every at, spot in before.spots {
    describes(result[at], before, spot)
      and result[at].may_have_moved == (places[spot.line] is none)
      and if places[spot.line] is some(place) { result[at].whereabouts == :followed(place) }
  }

  lines = whereabouts(places)
  before.spots.map(spot => suspect(before, spot, lines, places[spot.line] is none))
}

// A warning in new code is new, even if one like it has vanished elsewhere. Otherwise fixing one
// and writing another would hide that the first has disappeared.
fn new_suspects(before: Version, after: Version, places: [Size?]) -> List<Suspect> {
  claim result.size == after.spots.size
  claim every at, spot in after.spots {
    describes(result[at], after, spot)
      and result[at].may_have_moved != is_new_code(before.code, after.code, places, spot.line)
      and if places.has(spot.line) { result[at].whereabouts == :followed(spot.line) }
  }

  lines = whereabouts(neighbors.in_new_text(places, after.code.size))
  is_new = new_code(before.code, after.code, places)
  after.spots.map(spot => suspect(after, spot, lines, not is_new[spot.line]))
}

spec fn describes(described: Suspect, version: Version, spot: Spot) -> Bool {
  version.code.get(spot.line) == described.code
    and described.gist == spot.gist
    and described.rule == warnings.rule(spot.gist)
}

fn suspect(version: Version, spot: Spot, lines: [Whereabouts], may_have_moved: Bool) -> Suspect {
  Suspect {
    whereabouts: lines[spot.line],
    code: version.code[spot.line],
    gist: spot.gist,
    rule: warnings.rule(spot.gist),
    may_have_moved,
  }
}

// Says of each new line whether it's in new code.
fn new_code(before: [Text], after: [Text], places: [Size?]) -> List<Bool> {
  claim result.size == after.size
  claim every line in 0..after.size { result[line] == is_new_code(before, after, places, line) }

  known = Set.of(before)
  followed = Set.of(places)
  starts = paragraphs.starts(after)
  var with_new_line = Set<Size>(), with_old_line = Set<Size>()
  for at, line in after {
    invariant every start: Size {
      with_new_line.has(start)
        == any done in 0..at { starts[done] == start and not before.has(after[done]) }
    }

    invariant every start: Size {
      with_old_line.has(start) == any done in 0..at { starts[done] == start and places.has(done) }
    }

    start = starts[at] else continue
    if not known.has(line) { with_new_line.add(start) }
    if followed.has(at) { with_old_line.add(start) }
  }

  starts.map(each => {
    each is some(start) and with_new_line.has(start) and not with_old_line.has(start)
  })
}

fn whereabouts(places: [Size?]) -> List<Whereabouts> {
  (above, below) = (neighbors.above(places), neighbors.below(places))
  List.filled_by(places.size, at => {
    if places[at] is some(place) { :followed(place) } else { :between(above[at], below[at]) }
  })
}
