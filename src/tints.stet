// The tints of an easy sheet's map. Each is painted over all the ground above its contour, from the
// lowest up, so what's left showing of it is the band up to the next contour.
import vectors { vec2 }
import ./contours { Contour }
import ./terrain { Level, Place, Terrain, interval }

// Red, green and blue. The trails have a contrast of 3 to 1 with the darkest, even in gray.
const lightest = [255, 253, 246]
const darkest = [226, 192, 128]

// Returns the tint of a band, where the lowest is 0 and the highest is `top`.
pub fn color(band: Int, top: Int) -> Text {
  require 0 <= band <= top, top > 0

  channels = List.filled_by(3, i => lightest[i] + (darkest[i] - lightest[i]) * band / top)
  "#" + channels.map(channel => channel.hex(2)).join("")
}

// Clockwise from the northwest.
pub fn corners(ground: Terrain) -> List<Place> {
  (east, south) = (ground.width(), ground.depth())
  [vec2(0.0, 0.0), vec2(east, 0.0), vec2(east, south), vec2(0.0, south)]
}

// Returns which edge of the map a contour ends on. Each is numbered by the corner that it leaves.
fn edge_of(ground: Terrain, end: Place) -> Size {
  [end.y == 0.0, end.x == ground.width(), end.y == ground.depth(), end.x == 0.0].find(true)
    else panic("a contour that isn't a loop ends at the map's edge")
}

// Closes a contour along the map's edges, by the way that doesn't pass the northwest corner.
pub fn closed(ground: Terrain, contour: Contour) -> List<Place> {
  points = contour.points
  if contour.is_loop() { return points }
  (start, end) = (edge_of(ground, points[0]), edge_of(ground, points[points.size - 1]))
  passed = corners(ground)[min(start, end) + 1..max(start, end) + 1].list()
  points + if end < start { passed } else { passed.reversed() }
}

// Returns outlines such that the ground is above this level wherever it's inside an odd number of
// them. That works because each contour between a place and the northwest corner changes its side.
pub fn ground_above(ground: Terrain, contours: [Contour], level: Level) -> List<List<Place>> {
  var outlines =
    contours.filter(contour => contour.level == level).map(contour => closed(ground, contour))
  if ground.node(0, 0) >= level * interval { outlines.push(corners(ground)) }
  outlines
}
