// The rules for when a line isn't followed, even though an equal one was found for it. They don't
// apply to a file in which lines were only inserted. `from` is a position in the old text, and `to`
// is one in the new text.
import ./neighbors
import ./paragraphs { are_together }
import ./unique { is_only }

part proofs/vetoes

// Says that this line isn't blank, and that each text has it exactly once.
spec fn is_landmark(before: [Text], after: [Text], from: Int, to: Int) -> Bool {
  is_only(before, from)
    and is_only(after, to)
    and before[from] == after[to]
    and not before[from].is_empty()
}

// Says that the nearest other landmarks above and below the line both differ from before, and that
// no other landmark of its old paragraph is in its new one.
pub spec fn moved_alone(before: [Text], after: [Text], from: Int, to: Int) -> Bool {
  not keeps_landmark_above(before, after, from, to)
    and not keeps_landmark_below(before, after, from, to)
    and not any other in 0..before.size {
      other != from and connects(before, after, other, from, to)
    }
}

// Says that the file has more copies of the line than before, and that two or more paragraphs now
// each have both a copy and a landmark of its old paragraph.
pub spec fn points_two_ways(before: [Text], after: [Text], from: Size) -> Bool {
  from < before.size
    and after.count_of(before[from]) > before.count_of(before[from])
    and any one in 0..after.size, other in 0..after.size {
      points_to(before, after, from, one)
        and points_to(before, after, from, other)
        and not are_together(after, one, other)
    }
}

// Says that there's a copy of the line at `to`, in a paragraph with a landmark of its old one.
spec fn points_to(before: [Text], after: [Text], from: Int, to: Int) -> Bool {
  after.get(to) == before.get(from)
    and any landmark in 0..before.size { connects(before, after, landmark, from, to) }
}

// The file's start counts as a landmark.
spec fn keeps_landmark_above(before: [Text], after: [Text], from: Int, to: Int) -> Bool {
  has_none_between(before, after, (-1, -1), (from, to)) or any was in 0..from, now in 0..to {
    is_landmark(before, after, was, now) and has_none_between(before, after, (was, now), (from, to))
  }
}

// So does its end.
spec fn keeps_landmark_below(before: [Text], after: [Text], from: Int, to: Int) -> Bool {
  has_none_between(before, after, (from, to), (before.size, after.size))
    or any was in from + 1..before.size, now in to + 1..after.size {
      is_landmark(before, after, was, now)
        and has_none_between(before, after, (from, to), (was, now))
    }
}

// Says that neither text has a landmark between two lines. Each pair is a `from` and a `to`.
spec fn has_none_between(
  before: [Text],
  after: [Text],
  top: (Int, Int),
  bottom: (Int, Int),
) -> Bool {
  every was in 0..before.size, now in 0..after.size {
    if is_landmark(before, after, was, now) {
      not (top.0 < was < bottom.0) and not (top.1 < now < bottom.1)
    }
  }
}

// Says that the old line at `landmark` is one, and has gone from the paragraph of `from` to that of
// `to`.
spec fn connects(before: [Text], after: [Text], landmark: Int, from: Int, to: Int) -> Bool {
  any now in 0..after.size {
    is_landmark(before, after, landmark, now)
      and are_together(before, from, landmark)
      and are_together(after, to, now)
  }
}

// Takes the place that was found for each old line, and returns those that the rules allow.
pub fn apply(before: [Text], after: [Text], places: [Size?]) -> List<Size?> {
  require are_places(places, before, after)
  claim result.size == before.size
  claim every from in 0..before.size {
    is_allowed = places[from] is some(to)
      and not moved_alone(before, after, from, to)
      and not points_two_ways(before, after, from)
    result[from] == if is_allowed { places[from] } else { none }
  }

  landmarks = find_landmarks(before, after)
  has_neighbor = keeps_a_neighbor(before, after, landmarks, places)
  has_company = keeps_company(before, after, landmarks, places)
  is_forked = forks(before, after, landmarks)
  List.filled_by(before.size, at => {
    if (has_neighbor[at] or has_company[at]) and not is_forked[at] { places[at] } else { none }
  })
}

fn are_places(places: [Size?], before: [Text], after: [Text]) -> Bool {
  places.size == before.size and places.all(place => not (place is some(to) and to >= after.size))
}

// Returns the new position of each old line that's a landmark.
fn find_landmarks(before: [Text], after: [Text]) -> List<Size?> {
  claim are_landmarks(result, before, after)

  partners = unique.partners(before, after)
  List.filled_by(before.size, at => if before[at].is_empty() { none } else { partners[at] })
}

// Says of each line that has a place whether its nearest landmark above or below is as before.
fn keeps_a_neighbor(
  before: [Text],
  after: [Text],
  landmarks: [Size?],
  places: [Size?],
) -> List<Bool> {
  proved require are_landmarks(landmarks, before, after) and are_places(places, before, after)
  claim result.size == before.size
  claim every from in 0..before.size {
    if places[from] is some(to) {
      result[from]
        == (keeps_landmark_above(before, after, from, to)
          or keeps_landmark_below(before, after, from, to))
    }
  }

  new_landmarks = neighbors.in_new_text(landmarks, after.size)
  (old_above, new_above) = (neighbors.above(landmarks), neighbors.above(new_landmarks))
  (old_below, new_below) = (neighbors.below(landmarks), neighbors.below(new_landmarks))
  prove every from in 0..before.size, to in 0..after.size {
    (old_above[from] == new_above[to]) == keeps_landmark_above(before, after, from, to)
  } by {
    same_above(before, after, landmarks, new_landmarks, from, to, old_above[from], new_above[to])
  }

  prove every from in 0..before.size, to in 0..after.size {
    (old_below[from] == new_below[to]) == keeps_landmark_below(before, after, from, to)
  } by {
    same_below(before, after, landmarks, new_landmarks, from, to, old_below[from], new_below[to])
  }

  List.filled_by(before.size, from => {
    places[from] is some(to)
      and (old_above[from] == new_above[to] or old_below[from] == new_below[to])
  })
}

// A paragraph of the old text and one of the new, by where they start.
data Route { from: Size, to: Size }

// Says of each line that has a place whether another landmark of its old paragraph is in its new
// one.
fn keeps_company(before: [Text], after: [Text], landmarks: [Size?], places: [Size?]) -> List<Bool> {
  proved require are_landmarks(landmarks, before, after) and are_places(places, before, after)
  claim result.size == before.size
  claim every from in 0..before.size {
    if places[from] is some(to) {
      result[from] == any other in 0..before.size {
        other != from and connects(before, after, other, from, to)
      }
    }
  }

  (old_starts, new_starts) = (paragraphs.starts(before), paragraphs.starts(after))
  taken = routes(old_starts, new_starts, landmarks)
  (by_any, by_one) = (Set.of(taken), unique.only_positions(taken))
  own = routes(old_starts, new_starts, places)
  List.filled_by(before.size, from => {
    own[from] is not none and by_any.has(own[from]) and by_one.get(own[from]) != from
  })
}

// Returns the route that each old line took to its place. A blank line has none.
fn routes(old_starts: [Size?], new_starts: [Size?], places: [Size?]) -> List<Route?> {
  List.filled_by(places.size, at => Route {
    from: try old_starts[at],
    to: try new_starts[try places[at]],
  })
}

// Says of each old line whether its paragraph points two ways.
fn forks(before: [Text], after: [Text], landmarks: [Size?]) -> List<Bool> {
  proved require are_landmarks(landmarks, before, after)
  claim result.size == before.size
  claim every from in 0..before.size { result[from] == points_two_ways(before, after, from) }

  (old_starts, new_starts) = (paragraphs.starts(before), paragraphs.starts(after))
  copied = copied_lines(before, after)
  copy_starts =
    List.filled_by(after.size, to => if copied.has(after[to]) { new_starts[to] } else { none })
  ways = Ways {
    by_line: paragraphs_by(after, copy_starts),
    by_paragraph: paragraphs_by(old_starts, landmarks.map(place => new_starts[try place])),
  }

  prove every from in 0..before.size, to in 0..after.size {
    (new_starts[to] is some(start) and has_paragraph(ways.by_paragraph, old_starts[from], start))
      == any landmark in 0..before.size { connects(before, after, landmark, from, to) }
  }

  prove every from in 0..before.size {
    ways.are_several(old_starts[from], before[from]) == points_two_ways(before, after, from)
  } by {
    prove every start: Size {
      ways.has(old_starts[from], before[from], start)
        == (copied.has(before[from]) and any to in 0..after.size {
          new_starts[to] == start and points_to(before, after, from, to)
        })
    }
  }

  // A paragraph may have a line thousands of times, so the answer is only worked out once.
  lines = List.filled_by(before.size, from => (old_starts[from], before[from][..]))
  forked = Set.of(lines).filter(((start, line)) => ways.are_several(start, line))
  lines.map(line => forked.has(line))
}

// Sets of the new text's paragraphs.
data Ways {
  by_line: Map<Text, Set<Size>>,        // those that have this line, if it has more copies now
  by_paragraph: Map<Size?, Set<Size>>,  // those that have a landmark of this old paragraph
}

fn Ways.are_several(self, paragraph: Size?, line: Str) -> Bool {
  claim result == any first: Size, second: Size {
    first != second and @has(paragraph, line, first) and @has(paragraph, line, second)
  }

  one = @by_paragraph.get(paragraph) else return false
  other = @by_line.get(line) else return false

  // Either set may have most of the file's paragraphs, so this goes through the smaller.
  shared = if one.size <= other.size {
    one.filter(each => other.has(each))
  } else {
    other.filter(each => one.has(each))
  }

  prove every start: Size { shared.has(start) == @has(paragraph, line, start) }
  shared.size >= 2
}

// Returns the old lines that now have more copies.
fn copied_lines(before: [Text], after: [Text]) -> Set<Text> {
  claim every line: Text {
    result.has(line) == (0 < before.count_of(line) < after.count_of(line))
  }

  (old_counts, new_counts) = (count_copies(before), count_copies(after))
  Set.of(before.filter(line => (old_counts.get(line) else 0) < (new_counts.get(line) else 0)))
}

fn count_copies(lines: [Text]) -> Map<Text, Int> {
  claim every line: Text { (result.get(line) else 0) == lines.count_of(line) }

  var counts = Map<Text, Int>()
  for line in lines { counts.increment(line) }
  counts
}

// Collects the paragraphs that go with each key. The two lists have an item for each line.
fn paragraphs_by<K: Key + Copy + Owned>(keys: [K], starts: [Size?]) -> Map<K, Set<Size>> {
  require keys.size == starts.size
  claim every key: K, start: Size {
    has_paragraph(result, key, start)
      == any at in 0..keys.size { keys[at] == key and starts[at] == start }
  }

  var found = Map<K, Set<Size>>()
  for at, key in keys {
    if starts[at] is some(start) { found.get_or_insert(key, Set()).add(start) }
  }

  found
}
