// Counts contours from their labels, as a pupil does, to find the labels that a map can't spare.
import ./contours { Contour }
import ./ink { is_heavy }
import ./labels { Label }
import ./regions { Sides }
import ./terrain { Level, interval, max_height }
import ./trail { Crossing }

// Band n is the ground from level n up to the next. Each region of a map lies in one band.
type Band = Int

const band_count = max_height / interval + 1

// All that a reader can see of a contour.
data Line { sides: Sides, is_heavy: Bool, is_ring: Bool, label: Level? }

fn as_seen(contours: [Contour], sides: [Sides], labels: [Label]) -> List<Line> {
  List.filled_by(contours.size, i => Line {
    sides: sides[i],
    is_heavy: is_heavy(contours[i].level),
    is_ring: contours[i].is_loop(),
    label: labels.first_where(label => label.contour == i)?.level,
  })
}

// Whether the line could look as it does with these bands on its sides. A ring is a hilltop.
fn Line.allows(self, outer: Band, inner: Band) -> Bool {
  level = max(outer, inner)
  (inner == outer + 1 or (inner == outer - 1 and not @is_ring))
    and is_heavy(level) == @is_heavy
    and (@label is none or @label == level)
}

// Returns the bands that each region could lie in, for all that the lines show.
fn possible_bands(lines: [Line]) -> List<Set<Band>> {
  var possible = List.filled(lines.size + 1, Set.of(List.filled_by(band_count, band => band)))
  loop {
    before = possible.sum(bands => bands.size)
    for line in lines {
      possible.edit_two(line.sides.outer, line.sides.inner, (outers, inners) => {
        outers.retain(
          outer => [outer - 1, outer + 1].any(
            inner => inners.has(inner) and line.allows(outer, inner)
          )
        )
        inners.retain(
          inner => [inner - 1, inner + 1].any(
            outer => outers.has(outer) and line.allows(outer, inner)
          )
        )
      })
    }

    if possible.sum(bands => bands.size) == before { return possible }
  }
}

// Whether the lines leave each crossing no height but its own.
fn can_count(lines: [Line], crossings: [Crossing]) -> Bool {
  possible = possible_bands(lines)
  crossings.all(crossing => {
    line = lines[crossing.contour]
    possible[line.sides.outer].all(outer => possible[line.sides.inner].all(inner => {
      not line.allows(outer, inner) or max(outer, inner) == crossing.level
    }))
  })
}

// Returns the heavy contours' labels, with any others that are needed to count each crossing's
// height.
pub fn needed_labels(
  contours: [Contour],
  sides: [Sides],
  labels: [Label],
  crossings: [Crossing],
) -> List<Label> {
  var kept = labels.filter(
    label => is_heavy(label.level) or crossings.any(crossing => crossing.contour == label.contour)
  )
  for i in reverse 0..kept.size {
    if is_heavy(kept[i].level) { continue }
    others = kept[..i].list() + kept[i + 1..].list()
    if can_count(as_seen(contours, sides, others), crossings) { kept = others }
  }

  kept
}
