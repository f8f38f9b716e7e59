// Tells an altered warning from one that's new, and so from one that has disappeared. This only
// explains why a question is asked again. It never carries a verdict.
import json { Json }
import ./matching { Matching, Spot, Version }
import ./paragraphs
import ./warnings

// Why a warning isn't taken to be the same as the one that it follows.
pub type Doubt = ambiguous | line_changed | message_changed

pub Doubt is Json

pub data Link { origin: Size, doubt: Doubt }

pub data Succession {
  links: List<Link?>,  // for each new warning with no match, the old one whose place it took
  gone: List<Size>,    // the old warnings that have neither a match nor a successor
}

// How a new warning can resemble an old one, from the closest likeness to the faintest.
table Likeness    | doubt: Doubt {
  in_place        | :ambiguous
  moved           | :ambiguous
  line_changed    | :line_changed
  message_changed | :message_changed
}

// Where a line is, in terms of the new text: either it was followed, or it lies between the nearest
// lines that were. Those are none at the ends of the file.
type Whereabouts = followed(Size) | between(above: Size?, below: Size?)

data Suspect {
  whereabouts: Whereabouts,
  code: Text,
  gist: Text,
  rule: Text,
  may_have_moved: Bool,  // an old warning away from its place, or a new one to where it is
}

// The last run had the first `listed` of the old warnings. The rest had disappeared already.
pub fn find(before: Version, after: Version, matched: Matching, listed: Size) -> Succession {
  claim result.links.size == after.spots.size

  olds = old_suspects(before, matched.places)
  news = new_suspects(before, after, matched.places)
  carried = Set.of(matched.origins)
  missing = List.filled_by(listed, at => Size(at)).filter(at => not carried.has(at))

  // Each old warning has one successor, and the closest likenesses choose first.
  var links: List<Link?> = List.filled(news.size, none), free = copy missing
  for wanted in Likeness.all {
    for index, current in news {
      if matched.origins[index] is not none or links[index] is not none { continue }
      origin = nearest(olds, free, current, wanted) else continue
      free.retain(other => other != origin)
      links[index] = Link { origin, doubt: wanted.doubt }
    }
  }

  // But an ambiguous match casts the same doubt on every candidate in that place.
  for index, current in news {
    if matched.origins[index] is not none or links[index] is not none { continue }
    origin = nearest(olds, missing, current, :in_place) else continue
    links[index] = Link { origin, doubt: :ambiguous }
  }

  Succession { links, gone: free }
}

// Chooses among the candidates that have this likeness to the new warning.
fn nearest(olds: [Suspect], candidates: [Size], current: Suspect, wanted: Likeness) -> Size? {
  alike = candidates.filter(origin => likeness(olds[origin], current) == wanted)
  alike.min_by(origin => (olds[origin].whereabouts.line() - current.whereabouts.line()).abs())
}

fn Whereabouts.line(self) -> Size {
  match self {
    :followed(place) => place
    :between(above, _) => above else 0
  }
}

// Returns none if the two warnings have nothing to do with each other.
fn likeness(former: Suspect, current: Suspect) -> Likeness? {
  if former.rule != current.rule { return none }
  if is_same_place(former.whereabouts, current.whereabouts) {
    if former.gist != current.gist { return :message_changed }
    return if former.code != current.code { :line_changed } else { :in_place }
  }

  is_equal = former.gist == current.gist and former.code == current.code
  if is_equal and former.may_have_moved and current.may_have_moved { :moved } else { none }
}

fn is_same_place(former: Whereabouts, current: Whereabouts) -> Bool {
  match (former, current) {
    (:between(above, below), :between(now_above, now_below)) =>
      above == now_above or below == now_below
    else => former == current
  }
}

// A line that couldn't be followed may be anywhere now.
fn old_suspects(before: Version, places: [Size?]) -> List<Suspect> {
  lines = whereabouts(places)
  before.spots.map(spot => suspect(before, spot, lines, places[spot.line] is none))
}

// A warning in new code is new, even if one like it has vanished elsewhere. Otherwise fixing one
// and writing another would hide that the first has disappeared.
fn new_suspects(before: Version, after: Version, places: [Size?]) -> List<Suspect> {
  own = followed_to(places, after.code.size)
  lines = whereabouts(own)
  is_new = new_code(before.code, after.code, own)
  after.spots.map(spot => suspect(after, spot, lines, not is_new[spot.line]))
}

fn suspect(version: Version, spot: Spot, lines: [Whereabouts], may_have_moved: Bool) -> Suspect {
  Suspect {
    whereabouts: lines[spot.line],
    code: version.code[spot.line],
    gist: spot.gist,
    rule: warnings.rule(spot.gist),
    may_have_moved,
  }
}

// Says of each new line whether its paragraph is new code: it has a line that the old text didn't
// have, and none that was followed there.
fn new_code(before: [Text], after: [Text], own: [Size?]) -> List<Bool> {
  known = Set.of(before)
  starts = paragraphs.starts(after)
  var with_new_line = Set<Size>(), with_old_line = Set<Size>()
  for at, line in after {
    start = starts[at] else continue
    if not known.has(line) { with_new_line.add(start) }
    if own[at] is not none { with_old_line.add(start) }
  }

  starts.map(each => {
    each is some(start) and with_new_line.has(start) and not with_old_line.has(start)
  })
}

// Returns each new line's own position if an old line was followed to it.
fn followed_to(places: [Size?], line_count: Size) -> List<Size?> {
  var own: List<Size?> = List.filled(line_count, none)
  for place in places {
    if place is some(at) { own[at] = at }
  }

  own
}

fn whereabouts(places: [Size?]) -> List<Whereabouts> {
  above = latest_places(places)
  below = latest_places(places.reversed()).reversed()
  List.filled_by(places.size, at => {
    if places[at] is some(place) { :followed(place) } else { :between(above[at], below[at]) }
  })
}

// Fills each blank with the last place before it.
fn latest_places(places: [Size?]) -> List<Size?> {
  var latest: Size? = none, filled = List<Size?>()
  for place in places {
    latest = place else latest
    filled.push(latest)
  }

  filled
}
