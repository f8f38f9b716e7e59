// Works out where lines went in a file that was edited in any way. A *landmark* is a line that the
// old and the new text each have exactly once. It's found wherever it moves, and repeated lines are
// told apart by the landmarks around them. `vetoes` then decides which of those to follow.
import ./fit { is_fit, keeps_paragraph }
import ./unique

part proofs/landmarks

// A line's position in the old text and in the new one.
pub data Move { from: Size, to: Size }

// The positions from `start` up to `end`, without `end`.
data Span { start: Size, end: Size } where start <= end

// Part of the old text, and the part of the new one that took its place.
data Stretch { before: Span, after: Span }

// A repeated line may be a landmark within a smaller stretch. Each level reads the whole text
// again, and real code needs two or three.
const max_levels = 8

pub fn find_moves(before: [Text], after: [Text]) -> List<Move> {
  // If lines were only inserted, a line is only followed to where it really went, unless a blank
  // one has split its paragraph.
  claim every places: [Size] {
    if is_fit(places, before, after) { agree_unless_split(result, places, before, after) }
  }

  whole = Stretch {
    before: Span { start: 0, end: before.size },
    after: Span { start: 0, end: after.size },
  }

  moves = moves_within(before, after, whole, max_levels)
  moves + uncontested(moves_by_paragraph(before, after, moves))
}

fn moves_within(before: [Text], after: [Text], stretch: Stretch, levels: Size) -> List<Move> {
  require stretch.before.end <= before.size and stretch.after.end <= after.size
  claim every move in result { stretch.holds(move) }
  claim every places: [Size] {
    if is_fit(places, before, after) and stretch.confines(places) { agree(result, places) }
  }

  old_lines = before[stretch.before.start..stretch.before.end]
  new_lines = after[stretch.after.start..stretch.after.end]
  landmarks = stretch.placed(as_moves(unique.partners(old_lines, new_lines)))
  if landmarks.is_empty() or levels == 0 {
    ordered = in_order(old_lines, new_lines)
    prove every places: [Size] {
      if is_fit(places, before, after) and stretch.confines(places) {
        agree(stretch.placed(ordered), places)
      }
    } by {
      stretch_fits(places, before, after, stretch)
    }

    return stretch.placed(ordered)
  }

  // A landmark has no copy in the stretch, so a fit can put it nowhere else.
  prove every places: [Size] {
    if is_fit(places, before, after) and stretch.confines(places) { agree(landmarks, places) }
  }

  var moves = copy landmarks
  for gap in stretch.gaps_between(landmarks) {
    moves.append(moves_within(before, after, gap, levels - 1))
  }

  moves
}

fn as_moves(places: [Size?]) -> List<Move> {
  claim every move in result { move.from < places.size and places[move.from] == move.to }

  var moves = List<Move>()
  for from, place in places {
    if place is some(to) { moves.push(Move { from, to }) }
  }

  moves
}

// Turns positions within the stretch into positions in the whole texts.
fn Stretch.placed(self, moves: [Move]) -> List<Move> {
  claim result.size == moves.size
  claim every at, move in moves {
    result[at].from == @before.start + move.from and result[at].to == @after.start + move.to
  }

  moves.map(move => Move { from: @before.start + move.from, to: @after.start + move.to })
}

// Returns the stretch between each two landmarks that are neighbors in both texts. The ends of this
// stretch count as landmarks.
fn Stretch.gaps_between(self, landmarks: [Move]) -> List<Stretch> {
  proved require every landmark in landmarks { @holds(landmark) }
  claim every gap in result { @encloses(gap) }
  claim every places: [Size] {
    if is_rising(places) and @confines(places) and agree(landmarks, places) {
      every gap in result { gap.confines(places) }
    }
  }

  new_places = landmarks.map(landmark => landmark.to).sorted()
  var gaps = List<Stretch>(), start = Move { from: @before.start, to: @after.start }
  for done, end in landmarks + [Move { from: @before.end, to: @after.end }] {
    invariant done > landmarks.size
      or if done == 0 {
        start.from == @before.start and start.to == @after.start
      } else {
        start.from == landmarks[done - 1].from + 1 and start.to == landmarks[done - 1].to + 1
      }

    next_in_new = new_places.get(new_places.partition_point(place => place < start.to))
    if start.from < end.from and end.to == (next_in_new else @after.end) {
      gaps.push(Stretch {
        before: Span { start: start.from, end: end.from },
        after: Span { start: start.to, end: end.to },
      })
    }

    start = Move { from: end.from + 1, to: end.to + 1 }
  }

  gaps
}

// With no landmark, only the order of the lines is left to go by. That settles a line if the lines
// that both texts have were only added to, or only removed from, and it could have gone to one
// place.
fn in_order(before: [Text], after: [Text]) -> List<Move> {
  claim every move in result { move.from < before.size and move.to < after.size }
  claim every places: [Size] {
    if is_fit(places, before, after) { agree(result, places) }
  }

  old_shared = positions_also_in(before, after)
  new_shared = positions_also_in(after, before)
  old_lines = old_shared.map(at => before[at])
  new_lines = new_shared.map(at => after[at])
  moves = if old_lines.size <= new_lines.size {
    as_moves(fit.certain_places(old_lines, new_lines))
  } else {
    as_moves(fit.certain_places(new_lines, old_lines))
      .map(back => Move { from: back.to, to: back.from })
  }

  prove every places: [Size] {
    if is_fit(places, before, after) {
      every move in moves { places[old_shared[move.from]] == new_shared[move.to] }
    }
  } by {
    selection_fits(places, before, after, old_shared, new_shared)
  }

  moves.map(move => Move { from: old_shared[move.from], to: new_shared[move.to] })
}

fn positions_also_in(lines: [Text], others: [Text]) -> List<Size> {
  claim is_rising(result) and every at in result { at < lines.size }
  claim every at in 0..lines.size {
    if others.has(lines[at]) { result.has(at) }
  }

  known = Set.of(others)
  var positions = List<Size>()
  for at, line in lines {
    if known.has(line) { positions.push(at) }
  }

  positions
}

// A line that's still unmatched may share a paragraph with one that's matched, as the last lines of
// a function do when it's moved. The matched lines above and below it each get a say.
fn moves_by_paragraph(before: [Text], after: [Text], settled: [Move]) -> List<Move> {
  require every move in settled { move.from < before.size and move.to < after.size }
  claim every places: [Size] {
    if is_fit(places, before, after) and agree(settled, places) {
      agree_unless_split(result, places, before, after)
    }
  }

  old_loose = loose_lines(before, settled.map(move => move.from))
  new_loose = loose_lines(after, settled.map(move => move.to))
  var offers = List<Move>()
  for move in settled {
    invariant every places: [Size] {
      if is_fit(places, before, after) and agree(settled, places) {
        agree_unless_split(offers, places, before, after)
      }
    }

    if before[move.from].is_empty() { continue }
    above = Stretch {
      before: run_above(old_loose, move.from),
      after: run_above(new_loose, move.to),
    }

    below = Stretch {
      before: run_below(old_loose, move.from),
      after: run_below(new_loose, move.to),
    }

    for stretch in [above, below] {
      if stretch.before.start == stretch.before.end { continue }
      prove every places: [Size], at: Size {
        if is_fit(places, before, after)
            and agree(settled, places)
            and stretch.before.start <= at < stretch.before.end
            and keeps_paragraph(places, before, after, at) {
          stretch.confines(places)
        }
      } by {
        runs_correspond(places, before, after, settled, old_loose, new_loose, move, stretch, at)
      }

      offers.append(moves_within(before, after, stretch, max_levels))
    }
  }

  offers
}

// Says of each line whether it's neither matched nor blank.
fn loose_lines(lines: [Text], matched: [Size]) -> List<Bool> {
  claim are_loose(result, lines, matched)

  var is_loose = lines.map(line => not line.is_empty())
  for at in matched { is_loose[at] = false }
  is_loose
}

fn run_above(is_loose: [Bool], at: Size) -> Span {
  require at < is_loose.size
  claim is_run_above(result, is_loose, at)

  var start = at
  while start > 0 and is_loose[start - 1] { start -= 1 }
  Span { start, end: at }
}

fn run_below(is_loose: [Bool], at: Size) -> Span {
  require at < is_loose.size
  claim is_run_below(result, is_loose, at)

  var end = at + 1
  while end < is_loose.size and is_loose[end] { end += 1 }
  Span { start: at + 1, end }
}

// Drops the offers that disagree about an old line or a new one, since those matches are ambiguous.
fn uncontested(offers: [Move]) -> List<Move> {
  claim every offer in result { offers.has(offer) }

  distinct_offers = Set.of(offers).keys()
  var for_old = Map<Size, Int>(), for_new = Map<Size, Int>()
  for offer in distinct_offers {
    for_old.increment(offer.from)
    for_new.increment(offer.to)
  }

  distinct_offers.filter(offer => for_old.get(offer.from) == 1 and for_new.get(offer.to) == 1)
}
