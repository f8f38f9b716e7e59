// Aligns the old and the new text of a file.
import ./fit { inserts_no_copy, is_doubled, is_fit, keeps_paragraph, only_inserts }
import ./landmarks
import ./vetoes { moved_alone, points_two_ways }

// Returns where each old line is now. That's none if it was changed or removed, or if its match is
// ambiguous or vetoed. The lines should have had their spacing squeezed out.
pub fn follow(before: [Text], after: [Text]) -> List<Size?> {
  claim result.size == before.size

  // A line is only ever followed to an equal one.
  claim every at in 0..before.size {
    if result[at] is some(place) { place < after.size and after[place] == before[at] }
  }

  // Inserting lines, anywhere, never loses a line unless one of them is a copy of it.
  claim every places: [Size], at: Size {
    if at < before.size
        and is_fit(places, before, after)
        and inserts_no_copy(places, after, before[at]) {
      result[at] == places[at]
    }
  }

  // And a line is only followed to where it really went, unless a blank one has split its
  // paragraph. So if it could have gone to either of two places, as when it's doubled, it isn't
  // followed.
  claim every places: [Size], at: Size {
    if at < before.size
        and is_fit(places, before, after)
        and keeps_paragraph(places, before, after, at) {
      result[at] is none or result[at] == places[at]
    }
  }

  // After any other edit, a line isn't followed if it moved alone or its paragraph points two ways.
  claim only_inserts(before, after) or every at in 0..before.size {
    if result[at] is some(place) {
      not moved_alone(before, after, at, place) and not points_two_ways(before, after, at)
    }
  }

  // Neither of those rules applies to insertions.
  claim if only_inserts(before, after) {
    every move in landmarks.find_moves(before, after) {
      if move.from < before.size { result[move.from] is not none }
    }
  }

  // Neither copy of a doubled line is taken for the original, or for any other line.
  claim every place: Size {
    if is_doubled(before, after, place) { not result.has(place) }
  } by {
    fit.either_is_the_copy(before, after, place)
  }

  // Nothing moves in a text that hasn't changed.
  claim if before == after {
    every at in 0..before.size { result[at] == at }
  }

  certain = fit.certain_places(before, after)
  prove if before == after {
    every at in 0..before.size { certain[at] == at }
  } by {
    fit.fits_itself(before)
  }

  if certain.all(place => place is not none) { return certain }

  // The search by landmarks is only proved for insertions, so it only fills the blanks, and its
  // answers are checked.
  var followed = copy certain
  for move in landmarks.find_moves(before, after) {
    if before[move.from] != after[move.to] { panic("a line was matched with a different one") }
    if followed[move.from] is none { followed[move.from] = move.to }
  }

  if fit.fits(before, after) { followed } else { vetoes.apply(before, after, followed) }
}
