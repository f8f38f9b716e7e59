// The rules for when a line isn't followed, even though an equal one was found for it. They don't
// apply to a file in which lines were only inserted. `from` is a position in the old text, and `to`
// is one in the new text.
import ./paragraphs { are_together }
import ./unique { is_only }

// Says that this line isn't blank, and that each text has it exactly once.
spec fn is_landmark(before: [Text], after: [Text], from: Int, to: Int) -> Bool {
  is_only(before, from)
    and is_only(after, to)
    and before[from] == after[to]
    and not before[from].is_empty()
}

// Says that the nearest other landmarks above and below the line both differ from before, and that
// no other landmark of its old paragraph is in its new one.
pub spec fn moved_alone(before: [Text], after: [Text], from: Int, to: Int) -> Bool {
  not keeps_landmark_above(before, after, from, to)
    and not keeps_landmark_below(before, after, from, to)
    and not any other in 0..before.size {
      other != from and connects(before, after, other, from, to)
    }
}

// The file's start counts as a landmark.
spec fn keeps_landmark_above(before: [Text], after: [Text], from: Int, to: Int) -> Bool {
  has_none_between(before, after, (-1, -1), (from, to)) or any was in 0..from, now in 0..to {
    is_landmark(before, after, was, now) and has_none_between(before, after, (was, now), (from, to))
  }
}

// So does its end.
spec fn keeps_landmark_below(before: [Text], after: [Text], from: Int, to: Int) -> Bool {
  has_none_between(before, after, (from, to), (before.size, after.size))
    or any was in from + 1..before.size, now in to + 1..after.size {
      is_landmark(before, after, was, now)
        and has_none_between(before, after, (from, to), (was, now))
    }
}

// Says that neither text has a landmark between two lines. Each pair is a `from` and a `to`.
spec fn has_none_between(
  before: [Text],
  after: [Text],
  top: (Int, Int),
  bottom: (Int, Int),
) -> Bool {
  every was in 0..before.size, now in 0..after.size {
    if is_landmark(before, after, was, now) {
      not (top.0 < was < bottom.0) and not (top.1 < now < bottom.1)
    }
  }
}

// Says that the old line at `landmark` is one, and has gone from the paragraph of `from` to that of
// `to`.
spec fn connects(before: [Text], after: [Text], landmark: Int, from: Int, to: Int) -> Bool {
  any now in 0..after.size {
    is_landmark(before, after, landmark, now)
      and are_together(before, from, landmark)
      and are_together(after, to, now)
  }
}
