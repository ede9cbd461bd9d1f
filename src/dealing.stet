// Decides which decoys a puzzle will have. That's done before there's a mountain, so that the
// commoner landform can't crowd out the other.
import random { Rng }
import ./misreading { Landform, Misreading }
import ./profile { Profile }

// One trail's decoys: one with this landform inverted, a reversed one, both or neither. With
// `keeps_ends`, the landform has to lie between the trail's first and last crossings.
pub data Hand { inverted: Landform?, has_reversal: Bool, keeps_ends: Bool = false }

// Whether this way to misread the walk would do for the hand's inverted decoy.
pub fn Hand.calls_for(self, mistake: Misreading, truth: Profile) -> Bool {
  (some(landform), some(fold)) = (@inverted, mistake.inverted) else return false
  mistake.inverts(landform)
    and (not @keeps_ends
      or (truth.steps.any(step => step <= fold.from) and truth.steps.any(step => step > fold.to)))
}

// Gives each trail one decoy before any gets a second, and uses both kinds about equally. With
// `keeps_ends`, every trail's first decoy is an inverted one that keeps its ends.
//
// An inverted valley lies above the true walk and an inverted ridge below it. So a coin picks the
// first, and then they take turns, or a pupil could tell whether to pick the lower curve.
pub fn deal(edit rng: Rng, trails: Int, decoys: Int, keeps_ends: Bool) -> List<Hand> {
  var hands = List<Hand>(), is_valley = rng.chance(0.5)
  for turn in 0..trails {
    (gets_one, gets_two) = (turn < decoys, turn + trails < decoys)
    if gets_two or (gets_one and (keeps_ends or turn % 2 == 0)) {
      hands.push(Hand {
        inverted: if is_valley { :valley } else { :ridge },
        has_reversal: gets_two,
        keeps_ends,
      })

      is_valley = not is_valley
    } else {
      hands.push(Hand { inverted: none, has_reversal: gets_one })
    }
  }

  hands
}
