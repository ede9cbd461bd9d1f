// Finds places along the contours to write their heights.
import ./contours { Contour }
import ./geometry { Segment }
import ./terrain { Level, Place, Terrain }

// A height that's written in a gap in a contour. `contour` is a position in the map's list of them.
pub data Label { contour: Size, level: Level, span: Segment }

// Which contours a sheet labels. It's no part of an Order, so it can't change the puzzle.
pub type Labeling = all | heavy

// These are all in pixels.
const label_length = 23.0
const max_bow = 2.0  // how far a contour may curve away from its label
const contour_room = 5.0
const obstacle_room = 11.0
const repeat_distance = 260.0  // between two labels on one contour

// A stretch of a contour that could hold a label, and how far it curves away on average.
data Spot { span: Segment, bow: F64 }

// Whether the place is alongside a label, and too near. Past the label's ends it isn't.
fn is_beside(span: Segment, place: Place) -> Bool {
  along = span.to - span.from
  0.0 < along.dot(place - span.from) < along.length_squared()
    and span.distance_to(place) < contour_room
}

// Returns the stretches that are straight enough, and that the contour doesn't come back beside,
// with the straightest first.
fn spots(contour: Contour) -> List<Spot> {
  var found = List<Spot>()
  for first, from in contour.points {
    count =
      contour.points[first..].find_where(to => (to - from).length() >= label_length) else continue
    last = first + count
    span = Segment {
      from,
      to: from + (contour.points[last] - from).normalize_or_zero() * label_length,
    }

    if contour.points[first..last].all(point => span.distance_to(point) <= max_bow)
        and not contour.points[..first].any(point => is_beside(span, point))
        and not contour.points[last + 1..].any(point => is_beside(span, point)) {
      bow = contour.points[first..last].sum(point => span.distance_to(point)) / F64(count)
      found.push(Spot { span, bow })
    }
  }

  found.sorted_by(spot => spot.bow)
}

// Whether a label here would touch no other contour, so that it can only belong to its own.
fn is_alone(span: Segment, own: Size, contours: [Contour]) -> Bool {
  for index, contour in contours {
    if index != own and contour.points.any(point => span.distance_to(point) < contour_room) {
      return false
    }
  }

  true
}

// Labels each contour that has room, and repeats the label along a long one.
pub fn place(ground: Terrain, contours: [Contour], obstacles: [Segment]) -> List<Label> {
  claim every label in result {
    label.contour < contours.size and label.level == contours[label.contour].level
  }

  var labels = List<Label>()

  // The short contours have the fewest spots, so they choose first.
  for index in contours.sorted_indexes((a, b) => a.points.size < b.points.size) {
    for spot in spots(contours[index]) {
      span = spot.span
      is_free = ground.has(span.from, margin: obstacle_room)
        and ground.has(span.to, margin: obstacle_room)
        and labels.all(
          label => label.span.gap(span)
            >= if label.contour == index { repeat_distance } else { obstacle_room }
        )
        and obstacles.all(obstacle => obstacle.gap(span) >= obstacle_room)
        and is_alone(span, index, contours)
      if is_free {
        labels.push(Label { contour: index, level: contours[index].level, span })
      }
    }
  }

  labels
}
