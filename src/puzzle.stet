// A finished puzzle, and the rules that every one keeps.
part search

import ./check_code { CheckCode }
import ./contours { Contour, are_traced, never_cross_or_touch, skip_no_level }
import ./counting
import ./ink
import ./labels { Label, Labeling }
import ./lineup { Lineup, is_same_ended_decoy }
import ./order { Order }
import ./terrain { Terrain }

pub type Puzzle {
  pub readonly order: Order,
  pub readonly ground: Terrain,
  pub readonly contours: List<Contour>,
  pub readonly labels: List<Label>,
  pub readonly lineup: Lineup,
}
  claim @lineup.trails.size == @order.trails
  claim @lineup.choices.size == @order.trails + @order.decoys
  // A hard puzzle can be solved by its ups and downs alone, and no trail by its ends alone.
  claim @lineup.has_heights == (@order.difficulty != :hard)
  claim @order.difficulty != :hard or every trail in 0..@lineup.trails.size {
    any choice in @lineup.choices { is_same_ended_decoy(@lineup.trails, trail, choice) }
  }
  claim never_cross_or_touch(@contours)
  claim are_traced(@ground, @contours), skip_no_level(@ground, @contours)
  // The contours don't touch at the width that they're drawn.
  claim ink.stays_apart(@contours)
  // No label gives a wrong height.
  claim every label in @labels {
    label.contour < @contours.size and label.level == @contours[label.contour].level
  }
  // Every contour that a trail crosses has a label, though a sheet may leave it off.
  claim every trail in @lineup.trails {
    every crossing in trail.crossings {
      any label in @labels {
        label.contour == crossing.contour and label.level == crossing.level
      }
    }
  }

pub fn Puzzle.code(self) -> CheckCode {
  check_code.of(
    @contours,
    @lineup.trails.map(trail => trail.route),
    @lineup.choices.map(choice => choice.profile),
  )
}

// Even with `heavy`, a thin contour keeps a label if a pupil would otherwise have to guess.
pub fn Puzzle.shown_labels(self, labeling: Labeling) -> List<Label> {
  if labeling is :all { return @labels }
  crossings = @lineup.trails.flat_map(trail => trail.crossings)
  counting.needed_labels(@ground, @contours, @labels, crossings)
}
