// Pairs the items of two lists where there's no doubt about which goes with which.

pub spec fn is_only<K: Exact>(items: [K], at: Int) -> Bool {
  0 <= at < items.size and every other in 0..items.size { items[other] != items[at] or other == at }
}

// Returns the position in `right` of each item of `left` that both lists have exactly once.
pub fn partners<K: Key + Copy + Owned>(left: [K], right: [K]) -> List<Size?> {
  claim result.size == left.size
  claim every at in 0..left.size {
    if result[at] is some(other) {
      is_only(left, at) and is_only(right, other) and left[at] == right[other]
    }
  }

  claim every at in 0..left.size, other in 0..right.size {
    if is_only(left, at) and is_only(right, other) and left[at] == right[other] {
      result[at] == other
    }
  }

  in_left = only_positions(left)
  in_right = only_positions(right)
  left.map(item => if in_left.has(item) { in_right.get(item) } else { none })
}

// Returns the position of each item that occurs exactly once.
pub fn only_positions<K: Key + Copy + Owned>(items: [K]) -> Map<K, Size> {
  claim every item, at in result { is_only(items, at) and items[at] == item }
  claim every at in 0..items.size {
    if is_only(items, at) { result.get(items[at]) == at }
  }

  var positions = Map<K, Size>(), seen = Set<K>()
  for at, item in items {
    invariant every key: K { seen.has(key) == items[..at].has(key) }
    invariant every key, place in positions { is_only(items[..at], place) and items[place] == key }
    invariant every place in 0..at {
      if is_only(items, place) { positions.get(items[place]) == place }
    }

    if seen.has(item) {
      _ = positions.swap_remove(item)
    } else {
      seen.add(item)
      positions[item] = at
    }
  }

  positions
}

test "only an item that both lists have once has a partner" {
  expect partners([1, 2, 2, 3, 4, 5], [5, 2, 3, 3, 3, 1]) == [5, none, none, none, none, 0]
}
