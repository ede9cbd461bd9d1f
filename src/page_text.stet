// The words that the sheet and the key both print, at their top and at their foot.
import ./labels { Labeling }
import ./order { Difficulty, Order }
import ./puzzle { Puzzle }

// Returns a page's title, with any difficulty but normal named after it.
pub fn title(plain: Str, difficulty: Difficulty) -> Text {
  if difficulty is :normal { plain } else { "{plain} ({difficulty.name})" }
}

// Returns the command that makes this very puzzle again, or else refuses.
pub fn foot(puzzle: Puzzle, labeling: Labeling) -> Text {
  Order { seed, trails, decoys, difficulty } = puzzle.order
  var options = "--seed {seed} --trails {trails} --decoys {decoys}"
  if difficulty is not :normal { options += " --difficulty {difficulty.name}" }
  if labeling is not :all { options += " --labels {labeling.name}" }
  "contours {options} --check {puzzle.code()}"
}
