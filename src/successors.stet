// Tells an altered warning from one that's new, and so from one that has disappeared. This only
// explains why a question is asked again. It never carries a verdict.
import json { Json }
import ./matching { Matching, Version }
import ./warnings

// Why a warning isn't taken to be the same as the one that it follows.
pub type Doubt = ambiguous | line_changed | message_changed

pub Doubt is Json

pub data Link { origin: Size, doubt: Doubt }

// Where a line is, in terms of the new text: either it was followed, or it lies between the nearest
// lines that were. Those are none at the ends of the file.
type Whereabouts = followed(Size) | between(above: Size?, below: Size?)

data Suspect { index: Size, whereabouts: Whereabouts, code: Text, gist: Text, rule: Text }

// Returns, for each new warning that has no match, the old one that it took the place of, if any.
// `unmatched` lists the old warnings to consider.
pub fn find(before: Version, after: Version, matched: Matching, unmatched: [Size]) -> List<Link?> {
  claim result.size == after.spots.size

  old_whereabouts = whereabouts(matched.places)
  new_whereabouts = whereabouts(followed_to(matched.places, after.code.size))
  olds = unmatched.map(index => suspect(before, index, old_whereabouts))
  var news = List<Suspect>()
  for index, origin in matched.origins {
    if origin is none { news.push(suspect(after, index, new_whereabouts)) }
  }

  // Each old warning has one successor, and the closest likenesses choose first.
  var links: List<Link?> = List.filled(after.spots.size, none), free = copy olds
  for wanted in Doubt.all {
    for current in news {
      if links[current.index] is not none { continue }
      at = free.find_where(former => doubt(former, current) == wanted) else continue
      links[current.index] = Link { origin: free.remove(at).index, doubt: wanted }
    }
  }

  // But an ambiguous match casts the same doubt on every candidate.
  for current in news {
    if links[current.index] is not none { continue }
    former = olds.first_where(each => doubt(each, current) == :ambiguous) else continue
    links[current.index] = Link { origin: former.index, doubt: :ambiguous }
  }

  links
}

// Returns none if the two warnings have nothing to do with each other.
fn doubt(former: Suspect, current: Suspect) -> Doubt? {
  if not is_same_place(former.whereabouts, current.whereabouts) { return none }
  if former.rule != current.rule { return none }
  if former.gist != current.gist { return :message_changed }
  if former.code != current.code { :line_changed } else { :ambiguous }
}

fn is_same_place(former: Whereabouts, current: Whereabouts) -> Bool {
  match (former, current) {
    (:between(above, below), :between(now_above, now_below)) =>
      above == now_above or below == now_below
    else => former == current
  }
}

fn suspect(version: Version, index: Size, lines: [Whereabouts]) -> Suspect {
  spot = version.spots[index]
  Suspect {
    index,
    whereabouts: lines[spot.line],
    code: version.code[spot.line],
    gist: spot.gist,
    rule: warnings.rule(spot.gist),
  }
}

// Returns each new line's own position if an old line was followed to it.
fn followed_to(places: [Size?], line_count: Size) -> List<Size?> {
  var own: List<Size?> = List.filled(line_count, none)
  for place in places {
    if place is some(at) { own[at] = at }
  }

  own
}

fn whereabouts(places: [Size?]) -> List<Whereabouts> {
  above = latest_places(places)
  below = latest_places(places.reversed()).reversed()
  List.filled_by(places.size, at => {
    if places[at] is some(place) { :followed(place) } else { :between(above[at], below[at]) }
  })
}

// Fills each blank with the last place before it.
fn latest_places(places: [Size?]) -> List<Size?> {
  var latest: Size? = none, filled = List<Size?>()
  for place in places {
    latest = place else latest
    filled.push(latest)
  }

  filled
}
