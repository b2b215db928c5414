// Forces cost far more than updates do, and a step's last kick is at the same positions as the next
// step's first. So forces are kept until the positions move.

import ./mechanics { Force }
import ./range { Interval, all_confined }

pub type ForceCache { pub readonly forces: List<F64>, is_current: Bool }

pub fn ForceCache.new(size: Size) -> ForceCache {
  ForceCache { forces: List.filled(size, 0.0), is_current: false }
}

// Call this whenever the positions change.
pub fn ForceCache.expire(edit self) { @is_current = false }

pub fn ForceCache.refresh(edit self, force: Force, positions: [F64]) {
  claim if (old self).is_for(force, positions) {
    @is_for(force, positions)
      and answer_of(force, positions) is some(fresh)
      and identical(@forces, fresh)
  }

  if @is_current { return }
  @forces.fill(0.0)
  force(positions, edit @forces)
  @is_current = true
}

// The same for true positions, which the force is shown within these ranges.
pub inline fn ForceCache.refresh_confined(
  edit self,
  force: Force,
  positions: [F64],
  given_ranges: [Interval?],
) {
  if @is_current { return }
  if given_ranges.is_empty() {
    @refresh(force, positions)
  } else {
    @refresh(force, all_confined(positions, given_ranges))
  }
}

// Whatever the cache counts as current is what this force gives at these positions.
pub spec fn ForceCache.is_for(self, force: Force, positions: [F64]) -> Bool {
  @forces.size == positions.size
    and if @is_current {
      answer_of(force, positions) is some(fresh) and identical(@forces, fresh)
    }
}

// What a force gives with no cache, or none if it panics or never returns.
pub spec fn answer_of(force: Force, positions: [F64]) -> List<F64>? {
  if forces_at(force, positions) returns _ { forces_at(force, positions) } else { none }
}

fn forces_at(force: Force, positions: [F64]) -> List<F64> {
  var forces = List.filled(positions.size, 0.0)
  force(positions, edit forces)
  forces
}
