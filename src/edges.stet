// The four edges of the map.
import vectors { vec2 }
import ./contours { Contour }
import ./terrain { Place, Terrain }

// Clockwise from the northwest.
pub fn corners(ground: Terrain) -> List<Place> {
  (east, south) = (ground.width(), ground.depth())
  [vec2(0.0, 0.0), vec2(east, 0.0), vec2(east, south), vec2(0.0, south)]
}

// Returns which edge of the map a contour ends on. Each is numbered by the corner that it leaves.
fn edge_of(ground: Terrain, end: Place) -> Size {
  [end.y == 0.0, end.x == ground.width(), end.y == ground.depth(), end.x == 0.0].find(true)
    else panic("a contour that isn't a loop ends at the map's edge")
}

// Closes a contour along the map's edges, by the way that doesn't pass the northwest corner.
pub fn closed(ground: Terrain, contour: Contour) -> List<Place> {
  points = contour.points
  if contour.is_loop() { return points }
  (start, end) = (edge_of(ground, points[0]), edge_of(ground, points[points.size - 1]))
  passed = corners(ground)[min(start, end) + 1..max(start, end) + 1].list()
  points + if end < start { passed } else { passed.reversed() }
}

// Returns the nearest place on the map's edge.
pub fn nearest(ground: Terrain, place: Place) -> Place {
  (x, y) = (place.x, place.y)
  [vec2(x, 0.0), vec2(ground.width(), y), vec2(x, ground.depth()), vec2(0.0, y)].min_by(
    edge => (edge - place).length()
  ) else panic("a map has edges")
}
