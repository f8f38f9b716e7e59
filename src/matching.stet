// Decides which of today's warnings in a file are the same as the last run's.
import ./align
import ./fit { inserts_no_copy, is_doubled, is_fit, keeps_paragraph }
import ./spacing { squeeze }
import ./unique { is_only }
import ./warnings { Warning, gist }

// What a warning says, and the position of its line, counting from 0.
pub data Spot { line: Size, gist: Text }

pub fn Spot.new(warning: Warning) -> Spot {
  Spot { line: warning.line - 1, gist: gist(warning.message) }
}

// A file at one run, without its spacing or the line numbers in its messages. Warnings that share a
// line are in the order of `Warning.sort_key`.
pub data Version { code: List<Text>, spots: List<Spot> }
  where every spot in spots { spot.line < code.size }

pub fn Version.new(lines: [Text], found: [Warning]) -> Version {
  claim result.code.size == lines.size and result.spots.size == found.size
  claim every at, line in lines { result.code[at] == squeeze(line) }
  claim every at, warning in found {
    result.spots[at].line == warning.line - 1 and result.spots[at].gist == gist(warning.message)
  }

  Version { code: lines.map(line => squeeze(line)), spots: found.map(warning => Spot(warning)) }
}

pub data Matching {
  places: List<Size?>,   // for each old line, its position in the new text
  origins: List<Size?>,  // for each new warning, the position of the old one that it's the same as
}

pub fn match_up(before: Version, after: Version) -> Matching {
  claim result.origins.size == after.spots.size and result.places.size == before.code.size
  claim result.places == align.follow(before.code, after.code)

  // One old warning is never taken for two new ones.
  claim every first in 0..after.spots.size, second in 0..first {
    result.origins[first] is none or result.origins[first] != result.origins[second]
  }

  // Nor for one that says something else, or whose line differs beyond spacing.
  claim every at in 0..after.spots.size {
    if result.origins[at] is some(origin) {
      origin < before.spots.size
        and leads_to(
          before.spots[origin],
          after.spots[at],
          result.places[before.spots[origin].line],
        )
        and before.code[before.spots[origin].line] == after.code[after.spots[at].line]
    }
  }

  // Inserting lines never loses a warning, unless one of them is a copy of its line.
  claim every moved: [Size], origin: Size, at: Size {
    if is_only(before.spots, origin)
        and is_only(after.spots, at)
        and is_fit(moved, before.code, after.code)
        and inserts_no_copy(moved, after.code, before.code[before.spots[origin].line])
        and leads_to(before.spots[origin], after.spots[at], moved[before.spots[origin].line]) {
      result.origins[at] == origin
    }
  }

  // And it never gives a warning's match to a copy, unless a blank line has split its paragraph.
  claim every moved: [Size], at: Size {
    if is_fit(moved, before.code, after.code)
        and result.origins.get(at) is some(some(origin))
        and keeps_paragraph(moved, before.code, after.code, before.spots[origin].line) {
      after.spots[at].line == moved[before.spots[origin].line]
    }
  }

  // No warning on either copy of a doubled line has a match.
  claim every at, spot in after.spots {
    if is_doubled(before.code, after.code, spot.line) { result.origins[at] is none }
  }

  // Repeats on one line are only matched from left to right, and if there are as many as before.
  claim every at in 0..after.spots.size {
    if result.origins[at] is some(origin) { have_same_rank(before.spots, origin, after.spots, at) }
  }

  places = align.follow(before.code, after.code)
  Matching { places, origins: find_origins(before.spots, after.spots, places) }
}

// Says that these are the same warning, if the old one's line is now at `place`.
pub spec fn leads_to(before: Spot, after: Spot, place: Size?) -> Bool {
  place == after.line and before.gist == after.gist
}

pub spec fn have_same_rank(before: [Spot], origin: Size, after: [Spot], at: Size) -> Bool {
  origin < before.size
    and at < after.size
    and before.count_of(before[origin]) == after.count_of(after[at])
    and before[..origin].count_of(before[origin]) == after[..at].count_of(after[at])
}

// One line can have the same warning several times. Those are matched from left to right, and only
// if there are as many as before.
pub data Rank { earlier: Int, total: Int }

// Two warnings are the same if these are equal. `place` is in the new text.
data Identity { place: Size?, gist: Text, rank: Rank }

fn find_origins(before: [Spot], after: [Spot], places: [Size?]) -> List<Size?> {
  require every each in before { each.line < places.size }
  claim result.size == after.size
  claim every first in 0..after.size, second in 0..first {
    result[first] is none or result[first] != result[second]
  }

  claim every at in 0..after.size {
    if result[at] is some(origin) {
      have_same_rank(before, origin, after, at)
        and leads_to(before[origin], after[at], places[before[origin].line])
    }
  }

  claim every origin in 0..before.size, at in 0..after.size {
    if is_only(after, at)
        and leads_to(before[origin], after[at], places[before[origin].line])
        and every other in 0..before.size {
          other == origin or not leads_to(before[other], after[at], places[before[other].line])
        } {
      result[at] == origin
    }
  }

  (old_ranks, new_ranks) = (ranks(before), ranks(after))
  old_identities = List.filled_by(before.size, at => Identity {
    place: places[before[at].line],
    gist: before[at].gist,
    rank: old_ranks[at],
  })

  new_identities = List.filled_by(after.size, at => Identity {
    place: after[at].line,
    gist: after[at].gist,
    rank: new_ranks[at],
  })

  unique.partners(new_identities, old_identities)
}

pub fn ranks<K: Key + Copy + Owned>(keys: [K]) -> List<Rank> {
  claim result.size == keys.size
  claim every at in 0..keys.size {
    if is_only(keys, at) { result[at] == Rank { earlier: 0, total: 1 } }
  }

  claim every at, key in keys {
    result[at].earlier == keys[..at].count_of(key) and result[at].total == keys.count_of(key)
  }

  claim every at in 0..keys.size, other in 0..at {
    if keys[other] == keys[at] { result[other].earlier < result[at].earlier }
  }

  var counts = Map<K, Int>(), earlier = List<Int>()
  for at, key in keys {
    invariant earlier.size == at
    invariant every other: K {
      (counts.get(other) else 0) == keys[..at].count(each => each == other)
    }

    invariant every done in 0..at {
      earlier[done] == keys[..done].count(each => each == keys[done])
    }

    invariant every done in 0..at { earlier[done] < (counts.get(keys[done]) else 0) }
    invariant every done in 0..at, other in 0..done {
      if keys[other] == keys[done] { earlier[other] < earlier[done] }
    }

    earlier.push(counts.get(key) else 0)
    counts.increment(key)
  }

  List.filled_by(keys.size, at => Rank {
    earlier: earlier[at],
    total: counts.get(keys[at]) else panic("every key was counted"),
  })
}
