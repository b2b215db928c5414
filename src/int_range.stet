// Ranges on a grid, where coming round is exact.

part int_range_rules

import ./errors { InputError }
import ./grid { Grid, IntState, nearest_int }
import ./mechanics { State }
import ./range { FloatRanges, Interval }
import ./view { Stray }

// A range's ends, counted in a grid's units. Its length may not fit in 64 bits.
pub type IntInterval {
  pub readonly low: Int,
  pub readonly high: Int,
  // The same ends as floats.
  floats: Interval,
  given: Interval,
  // The last float that's under the high end, both as it was given and as it was rounded. On a
  // grid that's finer than floats, the last few points can round up to that end as they're
  // converted. A force that looks up a cell of its box mustn't be given those.
  ceiling: F64,
}
  claim @low < @high
  claim @given.low <= @ceiling < @given.high

// Rounds each range's ends as `snap` rounds a position.
pub fn on_grid(given_ranges: [Interval?], grid: Grid) -> List<IntInterval?> fails InputError {
  claim succeeds == every slot in given_ranges {
    if slot is some(range) { suits_unit(range, grid.position_unit) }
  }

  claim if succeeds {
    result.size == given_ranges.size and every at in 0..given_ranges.size {
      is_rounded_from(result[at], given_ranges[at], grid.position_unit)
    }
  }

  var rounded = List<IntInterval?>()
  for at, slot in given_ranges {
    if slot is some(range) {
      rounded.push(IntInterval.nearest(range, grid.position_unit) else fail :bad_range(at))
    } else {
      rounded.push(none)
    }
  }

  rounded
}

// None if an end doesn't fit in 64 bits, or both round to the same integer.
fn IntInterval.nearest(range: Interval, unit: F64) -> IntInterval? {
  (low, high) = (try nearest_int(range.low / unit), try nearest_int(range.high / unit))
  if low >= high { return none }

  // Rounding can spoil a range that's about as short or as long as floats allow. The ends that were
  // given are then as good.
  floats = Interval.between(F64(low) * unit, F64(high) * unit) else range
  IntInterval {
    low,
    high,
    floats,
    given: range,
    ceiling: range.confined(floats.high.nextafter(-F64.infinity())),
  }
}

pub fn IntInterval.has(self, count: i128) -> Bool { @low <= count < @high }

fn IntInterval.length(self) -> i128 { i128(@high) - @low }

// Moves a position into the range, by whole lengths.
pub fn IntInterval.brought_in(self, count: i128) -> Int {
  claim result == @place_of(count)

  Int(@low + (count - @low).floor_mod(@length()))
}

// How many lengths above the range a position is, which is negative below it.
pub fn IntInterval.laps_to(self, count: i128) -> i128 { (count - @low).floor_div(@length()) }

// The ranges for motion in floats that goes on from a state on the grid.
pub fn as_floats(rounded_ranges: [IntInterval?]) -> FloatRanges {
  can_stray = rounded_ranges.any(slot => slot is some(range) and range.was_rounded_outward())
  FloatRanges {
    come_round_at: rounded_ranges.map(slot => slot?.floats),
    confine_to: if can_stray { rounded_ranges.map(slot => slot?.given) } else { [] },
  }
}

fn IntInterval.was_rounded_outward(self) -> Bool {
  @floats.low < @given.low or @floats.high > @given.high
}

// A state as the forces, the potential and events see it.
pub inline fn as_shown(state: IntState, rounded_ranges: [IntInterval?]) -> State {
  claim identical(result.positions, shown_positions_of(state, rounded_ranges))
  claim identical(result.momenta, state.to_floats().momenta)
  claim if rounded_ranges.is_empty() { identical(result, state.to_floats()) }

  var floats = state.to_floats()
  confine_from_grid(edit floats.positions, rounded_ranges)
  floats
}

// What `confine` does, for points of a grid that have just been converted to floats. It also keeps
// them under the ceiling, which only undoes that conversion's rounding, and so makes no stray.
pub inline fn confine_from_grid(edit positions: [F64], rounded_ranges: [IntInterval?]) {
  claim every at in 0..positions.size {
    identical(positions[at], confined_from_grid((old positions)[at], range_at(rounded_ranges, at)))
  }

  for at, slot in rounded_ranges {
    range = slot else continue
    if positions[at] > range.ceiling {
      positions[at] = range.ceiling
    } else if positions[at] < range.given.low {
      positions[at] = range.given.low
    }
  }
}

// A point of a grid can only stray at a low end that was rounded down.
pub inline fn strays_of(state: IntState, rounded_ranges: [IntInterval?]) -> List<Stray> {
  var strays = List<Stray>()
  for coordinate, slot in rounded_ranges {
    range = slot else continue
    position = F64(state.positions[coordinate]) * state.grid.position_unit
    if position < range.given.low { strays.push(Stray { coordinate, position }) }
  }

  strays
}
