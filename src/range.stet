// Coordinates that come round, such as an angle, or a position in a repeating box.

import ./errors { Cause, InputError }

// Keeps a coordinate's position from `low` up to but not including `high`. Coordinates are counted
// from 0. The caller has to make the forces and the potential repeat.
pub data Range { coordinate: Int, low: F64, high: F64 }

// The ends of a range that has been accepted.
pub type Interval { pub readonly low: F64, pub readonly high: F64 }
  claim @low < @high and @low.is_finite() and @high.is_finite()

// How motion in floats keeps to a system's ranges.
pub data FloatRanges {
  // These are the given ranges, or the rounded ones if the motion goes on from a grid.
  come_round_at: List<Interval?>,
  // These are the given ranges if a position can stray from them. Otherwise the list is empty.
  confine_to: List<Interval?> = [],
}

// None unless the ends are in order, and they and the length are finite.
pub fn Interval.between(low: F64, high: F64) -> Interval? {
  if low.is_finite() and high.is_finite() and low < high and (high - low).is_finite() {
    Interval { low, high }
  } else {
    none
  }
}

// Puts each range at its coordinate's place. The list ends at the last coordinate that has one, so
// a system without ranges has nothing to look through.
pub fn by_coordinate(ranges: [Range], size: Size) -> List<Interval?> fails InputError {
  claim if succeeds { result.size <= size }
  claim if succeeds {
    every range in ranges { is_kept(range, result) }
  }

  var intervals = List<Interval?>()
  for Range { coordinate, low, high } in ranges {
    if not (0 <= coordinate < size) { fail :bad_range(coordinate) }
    if coordinate >= intervals.size { intervals.grow_to(coordinate + 1, none) }
    if intervals[coordinate] is not none { fail :bad_range(coordinate) }
    intervals[coordinate] = Interval.between(low, high) else fail :bad_range(coordinate)
  }

  intervals
}

pub fn Interval.has(self, position: F64) -> Bool { @low <= position < @high }

// The float in the range that's nearest to a position.
pub fn Interval.confined(self, position: F64) -> F64 {
  claim @low <= result < @high
  claim if @has(position) { identical(result, position) }

  if @has(position) { return position }
  last = @high.nextafter(@low)
  if position >= @high and @has(last) { last } else { @low }
}

// Moves a finite position into the range, by whole lengths.
fn Interval.brought_in(self, position: F64) -> F64 {
  claim @low <= result < @high

  length = @high - @low

  // The length may have been rounded, so measuring from the end that was passed is what makes the
  // high end give exactly the low end. Remainders come first, since far from the range a plain
  // difference would overflow, or round that end away.
  passed = if position < @low { @low } else { @high }
  inside = @low + (position.floor_mod(length) - passed.floor_mod(length)).floor_mod(length)

  // Just under the high end can round to it, and that's the same place as the low end.
  if @has(inside) { inside } else { @low }
}

// Brings in each position that's outside its range. No length brings in a NaN or an infinity.
pub fn bring_in(edit positions: [F64], intervals: [Interval?]) fails Cause {
  require intervals.size <= positions.size
  spec were_finite = every position in old positions { position.is_finite() }

  claim if succeeds { are_within(positions, intervals) }
  claim if were_finite {
    succeeds and every position in positions { position.is_finite() }
  }

  claim if are_within(old positions, intervals) { succeeds and identical(positions, old positions) }

  for at, slot in intervals {
    if slot is some(range) and not range.has(positions[at]) {
      if not positions[at].is_finite() { fail :not_finite }
      positions[at] = range.brought_in(positions[at])
    }
  }
}

// Turns true positions into those that the caller is shown. view.stet says how they can differ.
pub fn confine(edit positions: [F64], given_ranges: [Interval?]) {
  require given_ranges.size <= positions.size
  spec were_finite = every position in old positions { position.is_finite() }

  claim are_within(positions, given_ranges)
  claim if were_finite {
    every position in positions { position.is_finite() }
  }

  for at, slot in given_ranges {
    if slot is some(range) { positions[at] = range.confined(positions[at]) }
  }
}

pub fn all_confined(take positions: List<F64>, given_ranges: [Interval?]) -> List<F64> {
  confine(edit positions, given_ranges)
  positions
}

pub spec fn are_within(positions: [F64], intervals: [Interval?]) -> Bool {
  intervals.size <= positions.size and every at in 0..intervals.size {
    if intervals[at] is some(range) { range.low <= positions[at] < range.high }
  }
}

pub spec fn is_kept(range: Range, intervals: [Interval?]) -> Bool {
  0 <= range.coordinate < intervals.size
    and intervals[range.coordinate] is some(kept)
    and kept.low == range.low
    and kept.high == range.high
}
