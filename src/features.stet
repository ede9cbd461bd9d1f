// What the key calls the stretch of a trail that its decoys invert. A hilltop is a ridge to the
// search, so naming one can't change a puzzle.
import ./contours { Contour }
import ./misreading { Fold }
import ./regions
import ./trail { Trail }

pub table Feature | opposite: Str {
  valley          | "ridge"
  ridge           | "valley"
  hilltop         | "hollow"
}

pub fn of(fold: Fold, trail: Trail, contours: [Contour]) -> Feature {
  if fold.landform is :valley { return :valley }
  highest = trail.crossings[trail.profile.steps.partition_point(step => step <= fold.turn)]
  if regions.is_empty_ring(contours, highest.contour) { :hilltop } else { :ridge }
}
