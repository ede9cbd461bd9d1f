// What was asked for, which is all that a puzzle depends on.

// The map has room for five trails, and each trail can be misread in two ways.
pub type TrailCount = Int where 2 <= it <= 5
pub type DecoyCount = Int where 0 <= it <= 10

// An easy sheet is the normal puzzle with help added. A hard one is a puzzle of its own.
// - `has_help`: the map is tinted, and each crossing has a dot.
// - `has_heights`: the profiles show how high they lie.
// - `keeps_ends`: every trail has an inverted decoy with the trail's first and last crossings.
pub table Difficulty | has_help: Bool | has_heights: Bool | keeps_ends: Bool {
  easy               | true           | true              | false
  normal             | false          | true              | false
  hard               | false          | false             | true
}

pub data Order {
  seed: u64,
  trails: TrailCount,
  decoys: DecoyCount,
  difficulty: Difficulty = :normal,
} where decoys <= 2 * trails, difficulty != :hard or decoys >= trails
