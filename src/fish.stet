// The arithmetic of fish.

pub type Fish = Int where 0 <= it <= 1_000_000

// One species in one hour.
pub data Passage { up: Fish, down: Fish }

// This is negative if more fish slipped back than went up.
pub fn Passage.net(self) -> Int { @up - @down }
