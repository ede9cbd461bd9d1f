// The tints of an easy sheet's map. Each is painted over all the ground above its contour, from the
// lowest up, so what's left showing of it is the band up to the next contour.
import ./contours { Contour }
import ./edges
import ./terrain { Level, Place, Terrain, interval }

// Red, green and blue. The trails have a contrast of 3 to 1 with the darkest, even in gray.
const lightest = [255, 253, 246]
const darkest = [226, 192, 128]

// Returns the tint of a band, where the lowest is 0 and the highest is `top`.
pub fn color(band: Int, top: Int) -> Text {
  require 0 <= band <= top, top > 0

  channels = List.filled_by(3, i => lightest[i] + (darkest[i] - lightest[i]) * band / top)
  "#" + channels.map(channel => channel.hex(2)).join("")
}

// Returns outlines such that the ground is above this level wherever it's inside an odd number of
// them. That works because each contour between a place and the northwest corner changes its side.
pub fn ground_above(ground: Terrain, contours: [Contour], level: Level) -> List<List<Place>> {
  var outlines =
    contours.filter(contour => contour.level == level).map(contour => edges.closed(ground, contour))
  if ground.node(0, 0) >= level * interval { outlines.push(edges.corners(ground)) }
  outlines
}
