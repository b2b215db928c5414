// Ranges on a grid, where coming round is exact.

part int_range_rules

import ./errors { InputError }
import ./grid { Grid, IntState, nearest_int }
import ./mechanics { State }
import ./range { Interval }

// A range's ends, counted in a grid's units. Its length may not fit in 64 bits.
pub type IntInterval {
  pub readonly low: Int,
  pub readonly high: Int,
  // The same ends as floats.
  floats: Interval,
  given: Interval,
  // The last float that's under the high end, both as it was given and as it was rounded.
  ceiling: F64,
}
  claim @low < @high
  claim @given.low <= @ceiling < @given.high

// Rounds each range's ends as `snap` rounds a position.
pub fn on_grid(given_ranges: [Interval?], grid: Grid) -> List<IntInterval?> fails InputError {
  claim succeeds == every slot in given_ranges {
    if slot is some(range) { suits_unit(range, grid.position_unit) }
  }

  claim if succeeds {
    result.size == given_ranges.size and every at in 0..given_ranges.size {
      is_rounded_from(result[at], given_ranges[at], grid.position_unit)
    }
  }

  var rounded = List<IntInterval?>()
  for at, slot in given_ranges {
    if slot is some(range) {
      rounded.push(IntInterval.nearest(range, grid.position_unit) else fail :bad_range(at))
    } else {
      rounded.push(none)
    }
  }

  rounded
}

// None if an end doesn't fit in 64 bits, or both round to the same integer.
fn IntInterval.nearest(range: Interval, unit: F64) -> IntInterval? {
  (low, high) = (try nearest_int(range.low / unit), try nearest_int(range.high / unit))
  if low >= high { return none }

  // Rounding can spoil a range that's about as short or as long as floats allow. The ends that were
  // given are then as good.
  floats = Interval.between(F64(low) * unit, F64(high) * unit) else range
  IntInterval {
    low,
    high,
    floats,
    given: range,
    ceiling: range.confined(floats.high.nextafter(-F64.infinity())),
  }
}

pub fn IntInterval.has(self, count: i128) -> Bool { @low <= count < @high }

fn IntInterval.length(self) -> i128 { i128(@high) - @low }

// Moves a position into the range, by whole lengths.
pub fn IntInterval.brought_in(self, count: i128) -> Int {
  claim result == @place_of(count)

  Int(@low + (count - @low).floor_mod(@length()))
}

// How many lengths above the range a position is, which is negative below it.
pub fn IntInterval.laps_to(self, count: i128) -> i128 { (count - @low).floor_div(@length()) }

// The ranges for motion in floats that goes on from a state on the grid.
pub fn as_floats(rounded_ranges: [IntInterval?]) -> List<Interval?> {
  rounded_ranges.map(slot => slot?.floats)
}

// A state as the forces, the potential and events see it.
pub inline fn as_seen(state: IntState, rounded_ranges: [IntInterval?]) -> State {
  claim identical(result.positions, float_positions_of(state, rounded_ranges))
  claim identical(result.momenta, state.to_floats().momenta)
  claim if rounded_ranges.is_empty() { identical(result, state.to_floats()) }

  var floats = state.to_floats()
  keep_in_given_ranges(edit floats.positions, rounded_ranges)
  floats
}

// The same, but a position that's under the low end that was given stays there. Motion in floats
// has to go on from here, or it would start up to half a unit off.
pub fn as_unconfined(state: IntState, rounded_ranges: [IntInterval?]) -> State {
  var floats = state.to_floats()
  for at, slot in rounded_ranges {
    if slot is some(range) {
      floats.positions[at] = min(floats.positions[at], range.ceiling)
    }
  }

  floats
}

// A low end may have been rounded down, and where a grid is finer than floats, a range's last few
// points round up to its high end. A force that looks up a cell of its box mustn't be given those.
pub inline fn keep_in_given_ranges(edit positions: [F64], rounded_ranges: [IntInterval?]) {
  claim every at in 0..positions.size {
    identical(positions[at], in_given_range((old positions)[at], range_at(rounded_ranges, at)))
  }

  for at, slot in rounded_ranges {
    range = slot else continue
    if positions[at] > range.ceiling {
      positions[at] = range.ceiling
    } else if positions[at] < range.given.low {
      positions[at] = range.given.low
    }
  }
}
