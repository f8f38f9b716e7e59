// Lemmas for claims that compare two counts.

// If each position that passes `is_taker` has its own source, which passes `is_source`, there are
// at least as many sources as takers.
pub proof fn each_has_a_source(
  takers: Int,
  is_taker: fn(Int) -> Bool,
  sources: Int,
  is_source: fn(Int) -> Bool,
  source_of: fn(Int) -> Int,
) {
  require every at in 0..takers {
    if is_taker(at) { 0 <= source_of(at) < sources and is_source(source_of(at)) }
  }

  require every at in 0..takers, other in 0..at {
    if is_taker(at) and is_taker(other) { source_of(at) != source_of(other) }
  }

  claim range_list(0, takers).count(is_taker) <= range_list(0, sources).count(is_source)

  spec taking = range_list(0, takers).filter(is_taker)
  spec giving = range_list(0, sources).filter(is_source)
  prove every at in 0..sources {
    if is_source(at) { giving.has(at) }
  }

  pigeonhole(taking, source_of, giving)
}
