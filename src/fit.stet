// Finds the lines of a text within a longer one that has all of them, in order.
import ./paragraphs { are_together }

// Says that `long` is `short` with lines inserted, and `places` is where each of its lines went.
pub spec fn is_fit(places: [Size], short: [Text], long: [Text]) -> Bool {
  places.size == short.size
    and (every at in 0..short.size { places[at] < long.size and long[places[at]] == short[at] })
    and (every first in 0..short.size, second in first + 1..short.size {
      places[first] < places[second]
    })
}

// Says that `long` is `short` with lines inserted, in some way.
pub spec fn only_inserts(short: [Text], long: [Text]) -> Bool {
  any places: [Size] { is_fit(places, short, long) }
}

// Says that none of the inserted lines is a copy of `text`.
pub spec fn inserts_no_copy(places: [Size], long: [Text], text: Text) -> Bool {
  every place in 0..long.size {
    if long[place] == text {
      any at in 0..places.size { places[at] == place }
    }
  }
}

// Says that no blank line was inserted within the paragraph of the line at `at`.
pub spec fn keeps_paragraph(places: [Size], short: [Text], long: [Text], at: Size) -> Bool {
  at < places.size and every other in 0..places.size {
    if are_together(short, at, other) { are_together(long, places[at], places[other]) }
  }
}

// Says that `long` is `short` with one line doubled, and that one of the two is at `place`.
pub spec fn is_doubled(short: [Text], long: [Text], place: Size) -> Bool {
  any at in 0..short.size {
    long == short[..at + 1] + short[at..] and at <= place <= at + 1
  }
}

// Returns the place of each line of `short`, where every way of fitting it into `long` agrees. If
// it doesn't fit, no line has a place.
pub fn certain_places(short: [Text], long: [Text]) -> List<Size?> {
  claim result.size == short.size
  claim every at in 0..short.size {
    if result[at] is some(place) { place < long.size and long[place] == short[at] }
  }

  // A line is only ever placed where it really went.
  claim every places: [Size], at: Size {
    if at < short.size and is_fit(places, short, long) and result[at] is some(place) {
      place == places[at]
    }
  }

  // A line is always placed unless a copy of it was inserted.
  claim every places: [Size], at: Size {
    if at < short.size
        and is_fit(places, short, long)
        and inserts_no_copy(places, long, short[at]) {
      result[at] == places[at]
    }
  }

  (some(earliest), some(latest)) =
    (earliest_fit(short, long), latest_fit(short, long)) else return List.filled(short.size, none)

  prove every places: [Size], at: Size {
    if at < short.size
        and is_fit(places, short, long)
        and inserts_no_copy(places, long, short[at]) {
      earliest[at] >= places[at] and latest[at] <= places[at]
    }
  } by {
    if at < short.size
        and is_fit(places, short, long)
        and inserts_no_copy(places, long, short[at]) {
      cannot_be_earlier(places, earliest, short, long, at)
      cannot_be_later(places, latest, short, long, at)
    }
  }

  List.filled_by(short.size, at => if earliest[at] == latest[at] { earliest[at] } else { none })
}

// Says whether `long` is `short` with lines inserted.
pub fn fits(short: [Text], long: [Text]) -> Bool {
  claim result == only_inserts(short, long)

  earliest_fit(short, long) is not none
}

fn earliest_fit(short: [Text], long: [Text]) -> List<Size>? {
  claim if result is some(found) { is_fit(found, short, long) }
  claim every places: [Size] {
    if is_fit(places, short, long) {
      result is some(found) and every at in 0..short.size { found[at] <= places[at] }
    }
  }

  var found = List<Size>()
  for place, line in long {
    invariant found.size <= short.size and is_fit(found, short[..found.size], long[..place])
    invariant every places: [Size] {
      if is_fit(places, short, long) {
        (every at in 0..found.size { found[at] <= places[at] })
          and (found.size == short.size or place <= places[found.size])
      }
    }

    if found.size < short.size and short[found.size] == line { found.push(place) }
  }

  if found.size == short.size { found } else { none }
}

fn latest_fit(short: [Text], long: [Text]) -> List<Size>? {
  claim if result is some(found) { is_fit(found, short, long) }
  claim every places: [Size] {
    if is_fit(places, short, long) {
      result is some(found) and every at in 0..short.size { found[at] >= places[at] }
    }
  }

  var found: List<Size> = List.filled(short.size, 0), unplaced = short.size
  for place in reverse 0..long.size {
    invariant every at in unplaced..short.size {
      place <= found[at] < long.size and long[found[at]] == short[at]
    }

    invariant every first in unplaced..short.size, second in first + 1..short.size {
      found[first] < found[second]
    }

    invariant every places: [Size] {
      if is_fit(places, short, long) {
        (every at in unplaced..short.size { found[at] >= places[at] })
          and (unplaced == 0 or places[unplaced - 1] < place)
      }
    }

    if unplaced > 0 and short[unplaced - 1] == long[place] {
      unplaced -= 1
      found[unplaced] = place
    }
  }

  if unplaced == 0 { found } else { none }
}

// If another fit put this line earlier, it would be on the place of an earlier copy, which would
// then have to be earlier too, and so on without end.
proof fn cannot_be_earlier(places: [Size], other: [Size], short: [Text], long: [Text], at: Size) {
  require at < short.size, is_fit(places, short, long), is_fit(other, short, long)
  require inserts_no_copy(places, long, short[at])
  claim other[at] >= places[at]
  decreases at

  if places.find(other[at]) is some(twin) and twin < at {
    cannot_be_earlier(places, other, short, long, twin)
  }
}

proof fn cannot_be_later(places: [Size], other: [Size], short: [Text], long: [Text], at: Size) {
  require at < short.size, is_fit(places, short, long), is_fit(other, short, long)
  require inserts_no_copy(places, long, short[at])
  claim other[at] <= places[at]
  decreases short.size - at

  if places.find(other[at]) is some(twin) and twin > at {
    cannot_be_later(places, other, short, long, twin)
  }
}

pub proof fn fits_itself(lines: [Text]) {
  claim any places: [Size] {
    is_fit(places, lines, lines) and every at in 0..lines.size { places[at] == at }
  }

  spec places = List.filled_by(lines.size, at => Size(at))
  prove is_fit(places, lines, lines)
}

// Either of a doubled line's copies could be the one that was inserted, which splits no paragraph.
pub proof fn either_is_the_copy(short: [Text], long: [Text], place: Size) {
  require is_doubled(short, long, place)
  claim any places: [Size] {
    is_fit(places, short, long) and every at in 0..short.size {
      places[at] != place and keeps_paragraph(places, short, long, at)
    }
  }

  spec places = List.filled_by(short.size, at => Size(if at < place { at } else { at + 1 }))
  spec doubled = range_list(0, short.size)
      .first_where(at => long == short[..at + 1] + short[at..] and at <= place <= at + 1)
    else 0
  prove long.size == short.size + 1 and doubled <= place <= doubled + 1
  prove every at in 0..long.size {
    long[at] == short[if at <= doubled { at } else { at - 1 }]
  }

  prove is_fit(places, short, long)
  prove every at in 0..short.size { keeps_paragraph(places, short, long, at) }
}
