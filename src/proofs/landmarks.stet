// The terms and lemmas for showing that the search by landmarks agrees with every way in which the
// new text could have come from the old one by insertions. `places` is one such way.
part of landmarks

spec fn agree(moves: [Move], places: [Size]) -> Bool {
  every move in moves { move.from < places.size and places[move.from] == move.to }
}

spec fn agree_unless_split(moves: [Move], places: [Size], before: [Text], after: [Text]) -> Bool {
  every move in moves {
    if keeps_paragraph(places, before, after, move.from) { places[move.from] == move.to }
  }
}

spec fn is_rising(positions: [Size]) -> Bool {
  every first in 0..positions.size, second in first + 1..positions.size {
    positions[first] < positions[second]
  }
}

spec fn Stretch.holds(self, move: Move) -> Bool {
  @before.start <= move.from < @before.end and @after.start <= move.to < @after.end
}

spec fn Stretch.encloses(self, inner: Stretch) -> Bool {
  @before.start <= inner.before.start
    and inner.before.end <= @before.end
    and @after.start <= inner.after.start
    and inner.after.end <= @after.end
}

// Says that all of the stretch's old lines went to its new part.
spec fn Stretch.confines(self, places: [Size]) -> Bool {
  @before.end <= places.size
    and every at in @before.start..@before.end { @after.start <= places[at] < @after.end }
}

spec fn are_loose(is_loose: [Bool], lines: [Text], matched: [Size]) -> Bool {
  is_loose.size == lines.size and every at in 0..lines.size {
    is_loose[at] == not (lines[at].is_empty() or matched.has(at))
  }
}

spec fn is_run_above(run: Span, is_loose: [Bool], at: Size) -> Bool {
  run.end == at < is_loose.size
    and (every each in run.start..run.end { is_loose[each] })
    and (run.start == 0 or not is_loose[run.start - 1])
}

spec fn is_run_below(run: Span, is_loose: [Bool], at: Size) -> Bool {
  run.start == at + 1
    and run.end <= is_loose.size
    and (every each in run.start..run.end { is_loose[each] })
    and (run.end == is_loose.size or not is_loose[run.end])
}

// A fit of the whole texts is also one of a stretch that confines it.
proof fn stretch_fits(places: [Size], before: [Text], after: [Text], stretch: Stretch) {
  require is_fit(places, before, after), stretch.confines(places), stretch.after.end <= after.size
  claim any inner: [Size] {
    is_fit(
      inner,
      before[stretch.before.start..stretch.before.end],
      after[stretch.after.start..stretch.after.end],
    )
      and every at in 0..inner.size {
        stretch.after.start + inner[at] == places[stretch.before.start + at]
      }
  }

  spec inner = places[stretch.before.start..stretch.before.end].map(
    place => Size(max(place - stretch.after.start, 0))
  )
  prove is_fit(
    inner,
    before[stretch.before.start..stretch.before.end],
    after[stretch.after.start..stretch.after.end],
  )
}

// And of a selection of the lines, if that has the place of each old line in it.
proof fn selection_fits(places: [Size], before: [Text], after: [Text], olds: [Size], news: [Size]) {
  require is_fit(places, before, after), is_rising(olds), is_rising(news)
  require every at in news { at < after.size }
  require every at in olds { at < before.size and news.has(places[at]) }
  claim olds.size <= news.size
  claim any inner: [Size] {
    is_fit(inner, olds.map(at => before[at]), news.map(at => after[at]))
      and every at in 0..olds.size { news[inner[at]] == places[olds[at]] }
  }

  spec inner = olds.map(at => Size(news.find(places[at]) else 0))
  pigeonhole_in_range(inner, place => place, 0, news.size)
}

// The loose lines beside a matched one stay beside it, as long as their paragraph is kept whole.
proof fn runs_correspond(
  places: [Size],
  before: [Text],
  after: [Text],
  settled: [Move],
  old_loose: [Bool],
  new_loose: [Bool],
  anchor: Move,
  stretch: Stretch,
  at: Size,
) {
  require is_fit(places, before, after), agree(settled, places), settled.has(anchor)
  require are_loose(old_loose, before, settled.map(move => move.from))
  require are_loose(new_loose, after, settled.map(move => move.to))
  require not before[anchor.from].is_empty()
  require (is_run_above(stretch.before, old_loose, anchor.from)
      and is_run_above(stretch.after, new_loose, anchor.to))
    or (is_run_below(stretch.before, old_loose, anchor.from)
      and is_run_below(stretch.after, new_loose, anchor.to))
  require stretch.before.start <= at < stretch.before.end,
    keeps_paragraph(places, before, after, at)
  claim stretch.confines(places)

  prove every line in stretch.before.start..stretch.before.end {
    stretch.after.start <= places[line] < stretch.after.end
  }
}
