// Forces cost far more than updates do, and a step's last kick is at the same positions as the next
// step's first. So forces are kept until the positions move.

import ./mechanics { Force }

pub type ForceCache { pub readonly forces: List<F64>, is_current: Bool }

pub fn ForceCache.new(size: Size) -> ForceCache {
  ForceCache { forces: List.filled(size, 0.0), is_current: false }
}

// Call this whenever the positions change.
pub fn ForceCache.expire(edit self) { @is_current = false }

pub fn ForceCache.refresh(edit self, force: Force, positions: [F64]) {
  if @is_current { return }
  @forces.fill(0.0)
  force(positions, edit @forces)
  @is_current = true
}
