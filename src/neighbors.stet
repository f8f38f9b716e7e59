// Says where a line is by the nearest other lines that have a place in the new text. `places` has
// an item for each line of one text, which is none for a line that has no place.

// Returns the nearest place above each line, or none if that's the start of the text.
pub fn above(places: [Size?]) -> List<Size?> {
  claim result.size == places.size
  claim every at in 0..places.size { is_above(result[at], places, at) }

  var nearest: Size? = none, found = List<Size?>()
  for place in places {
    found.push(nearest)
    nearest = place else nearest
  }

  found
}

// Returns the nearest place below each line, or none if that's the end of the text.
pub fn below(places: [Size?]) -> List<Size?> {
  claim result.size == places.size
  claim every at in 0..places.size { is_below(result[at], places, at) }

  above(places.reversed()).reversed()
}

pub spec fn is_above(nearest: Size?, places: [Size?], at: Int) -> Bool {
  if nearest is none {
    has_none(places, 0, at)
  } else {
    any other in 0..places.size {
      other < at and places[other] == nearest and has_none(places, other + 1, at)
    }
  }
}

pub spec fn is_below(nearest: Size?, places: [Size?], at: Int) -> Bool {
  if nearest is none {
    has_none(places, at + 1, places.size)
  } else {
    any other in 0..places.size {
      at < other and places[other] == nearest and has_none(places, at + 1, other)
    }
  }
}

spec fn has_none(places: [Size?], start: Int, end: Int) -> Bool {
  every at in 0..places.size { places[at] is none or not (start <= at < end) }
}

// Turns the old lines' places into the new lines'. A new line's is its own position, if an old line
// went there.
pub fn in_new_text(places: [Size?], line_count: Size) -> List<Size?> {
  claim result.size == line_count
  claim every at in 0..line_count {
    result[at] == if places.has(at) { at } else { none }
  }

  var own: List<Size?> = List.filled(line_count, none)
  for place in places {
    if place is some(at) { own[at] = at }
  }

  own
}

test "a line isn't its own neighbor" {
  expect above([none, 7, none, 3]) == [none, none, 7, 7]
  expect below([none, 7, none, 3]) == [7, 3, 3, none]
}
