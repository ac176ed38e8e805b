// The player's strength, which is measured in the millimeters of hole that it can open.
import ../rules/hole { Radius }

pub const full = 20_000
const recovery_per_tick = 55

pub type Strength { pub readonly left: Int = full } where 0 <= left <= full

pub fn Strength.new() -> Strength { Strength {} }

pub fn Strength.recover(edit self) { @left = min(@left + recovery_per_tick, full) }

// A push is paid for in full, or it doesn't happen.
pub fn Strength.spend(edit self, cost: Radius) -> Bool {
  claim result == (cost <= old @left)
  claim @left == old @left - (if result { cost } else { 0 })

  if cost > @left { return false }
  @left -= cost
  true
}
