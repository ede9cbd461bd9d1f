// Decides which decoys a puzzle will have. That's done before there's a mountain, so that the
// commoner landform can't crowd out the other.
import random { Rng }
import ./misreading { Landform }

// One trail's decoys: one with this landform inverted, a reversed one, both or neither.
pub data Hand { inverted: Landform?, has_reversal: Bool }

// Gives each trail one decoy before any gets a second, and uses both kinds about equally.
//
// An inverted valley lies above the true walk and an inverted ridge below it. So a coin picks the
// first, and then they take turns, or a pupil could tell whether to pick the lower curve.
pub fn deal(edit rng: Rng, trails: Int, decoys: Int) -> List<Hand> {
  var hands = List<Hand>(), is_valley = rng.chance(0.5)
  for turn in 0..trails {
    (gets_one, gets_two) = (turn < decoys, turn + trails < decoys)
    if gets_two or (gets_one and turn % 2 == 0) {
      hands.push(Hand {
        inverted: if is_valley { :valley } else { :ridge },
        has_reversal: gets_two,
      })

      is_valley = not is_valley
    } else {
      hands.push(Hand { inverted: none, has_reversal: gets_one })
    }
  }

  hands
}
