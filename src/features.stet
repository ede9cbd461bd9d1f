// What the key calls the stretch of a trail that its decoys invert. A hilltop is a ridge to the
// search, so naming one can't change a puzzle.
import ./contours { Contour }
import ./misreading { Fold }
import ./regions
import ./trail { Trail }

pub table Feature | opposite: Str {
  valley          | "ridge"
  ridge           | "valley"
  hilltop         | "hollow"
}

pub fn of(fold: Fold, trail: Trail, contours: [Contour]) -> Feature {
  if fold.landform is :valley { return :valley }

  // A ridge's crossings only climb before its turn and only fall after it, so none is higher than
  // the one that's just past the turn.
  highest = trail.crossings[fold.crossing_past_turn(trail.profile)]
  if regions.is_empty_ring(contours, highest.contour) { :hilltop } else { :ridge }
}
