// What was asked for, which is all that a puzzle depends on.

// The map has room for five trails, and each trail can be misread in two ways.
pub type TrailCount = Int where 2 <= it <= 5
pub type DecoyCount = Int where 0 <= it <= 10

// An easy sheet is the normal puzzle with help added. A hard one is a puzzle of its own, whose
// profiles have no heights.
pub type Difficulty = easy | normal | hard

pub data Order {
  seed: u64,
  trails: TrailCount,
  decoys: DecoyCount,
  difficulty: Difficulty = :normal,
} where decoys <= 2 * trails, difficulty != :hard or decoys >= trails

pub fn Order.is_hard(self) -> Bool { @difficulty is :hard }
