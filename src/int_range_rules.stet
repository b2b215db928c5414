// What it means to come round on a grid, in exact arithmetic.

part of int_range

pub spec fn range_at(rounded_ranges: [IntInterval?], at: Int) -> IntInterval? {
  if 0 <= at < rounded_ranges.size { rounded_ranges[at] } else { none }
}

pub spec fn are_in_range(counts: [Int], rounded_ranges: [IntInterval?]) -> Bool {
  rounded_ranges.size <= counts.size and every at in 0..rounded_ranges.size {
    if rounded_ranges[at] is some(range) { range.low <= counts[at] < range.high }
  }
}

// Both ends fit in 64 bits, and stay apart when they're rounded.
spec fn suits_unit(range: Interval, unit: F64) -> Bool {
  nearest_int(range.low / unit) is some(low)
    and nearest_int(range.high / unit) is some(high)
    and low < high
}

spec fn is_rounded_from(rounded: IntInterval?, given: Interval?, unit: F64) -> Bool {
  range = given else return rounded is none
  rounded is some(ends)
    and identical(ends.given, range)
    and F64(ends.low) == (range.low / unit).round()
    and F64(ends.high) == (range.high / unit).round()
}

// Where a position comes round to.
pub spec fn IntInterval.place_of(self, count: Int) -> Int {
  // It's in the range, and a whole number of lengths away.
  claim @low <= result < @high
  claim (count - result) % (@high - @low) == 0
  claim if @low <= count < @high { result == count }

  @low + (count - @low).floor_mod(@high - @low)
}

pub proof fn IntInterval.comes_back(self, count: Int, change: Int) {
  claim if @low <= count < @high { @place_of(@place_of(count + change) - change) == count }
}

spec fn confined_from_grid(position: F64, slot: IntInterval?) -> F64 {
  claim if slot is some(ends) and not position.is_nan() {
    ends.given.low <= result < ends.given.high
  }

  range = slot else return position
  if position > range.ceiling { return range.ceiling }
  if position < range.given.low { range.given.low } else { position }
}

pub spec fn shown_positions_of(state: IntState, rounded_ranges: [IntInterval?]) -> [F64] {
  claim result.size == state.positions.size

  range_list(0, state.positions.size).map(at => {
    confined_from_grid(
      F64(state.positions[at]) * state.grid.position_unit,
      range_at(rounded_ranges, at),
    )
  })
}
