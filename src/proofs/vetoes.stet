// The terms and lemmas for showing that the lists which the code works from say what the rules do.
part of vetoes

// Says that `landmarks` has the new position of each old line that's a landmark, and nothing else.
spec fn are_landmarks(landmarks: [Size?], before: [Text], after: [Text]) -> Bool {
  landmarks.size == before.size
    and (every from in 0..before.size {
      if landmarks[from] is some(to) { is_landmark(before, after, from, to) }
    })
    and every from in 0..before.size, to in 0..after.size {
      if is_landmark(before, after, from, to) { landmarks[from] == to }
    }
}

// Says the same of the new lines.
spec fn are_new_landmarks(news: [Size?], olds: [Size?], after: [Text]) -> Bool {
  news.size == after.size and every to in 0..after.size {
    news[to] == if olds.has(to) { to } else { none }
  }
}

proof fn same_above(
  before: [Text],
  after: [Text],
  olds: [Size?],
  news: [Size?],
  from: Size,
  to: Size,
  old_above: Size?,
  new_above: Size?,
) {
  require are_landmarks(olds, before, after), are_new_landmarks(news, olds, after)
  require from < before.size and to < after.size
  require neighbors.is_above(old_above, olds, from), neighbors.is_above(new_above, news, to)
  claim (old_above == new_above) == keeps_landmark_above(before, after, from, to)
}

proof fn same_below(
  before: [Text],
  after: [Text],
  olds: [Size?],
  news: [Size?],
  from: Size,
  to: Size,
  old_below: Size?,
  new_below: Size?,
) {
  require are_landmarks(olds, before, after), are_new_landmarks(news, olds, after)
  require from < before.size and to < after.size
  require neighbors.is_below(old_below, olds, from), neighbors.is_below(new_below, news, to)
  claim (old_below == new_below) == keeps_landmark_below(before, after, from, to)

  if old_below is some(now) and new_below == now and olds.find(now) is some(was) {
    prove is_landmark(before, after, was, now)
  }
}

spec fn has_paragraph<K: Key>(by_key: Map<K, Set<Size>>, key: K, start: Size) -> Bool {
  by_key.get(key) is some(found) and found.has(start)
}

spec fn Ways.has(self, paragraph: Size?, line: Text, start: Size) -> Bool {
  has_paragraph(@by_paragraph, paragraph, start) and has_paragraph(@by_line, line, start)
}
