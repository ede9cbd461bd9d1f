// Cuts a contour where it runs into the map's frame. Where too little paper shows between the two,
// a reader can't tell whether it carries on or leaves the map.
import ./contours { Contour }
import ./edges
import ./geometry { Segment, segments }
import ./ink
import ./terrain { Place, Terrain }

// Returns how much farther from the map's edge than `reach` a place is.
fn room(ground: Terrain, place: Place, reach: F64) -> F64 {
  (edges.nearest(ground, place) - place).length() - reach
}

// Returns the stretches of a contour that are clear of the frame. Each is led straight to the map's
// edge from where it stops being clear, so that it parts the ground as any contour does. A
// contour's points are a few pixels apart at most, so a stretch only counts if it has one.
pub fn clear_pieces(ground: Terrain, contour: Contour) -> List<Contour> {
  // Points are in hundredths of a pixel, so this leaves none of them in doubt.
  reach = ink.frame_reach(contour.level) - 0.005
  var lines = List<List<Place>>(), line = List<Place>()
  for Segment { from, to } in segments(contour.points) {
    (before, after) = (room(ground, from, reach), room(ground, to, reach))
    if before > 0.0 { line.push(from) }
    if (before > 0.0) == (after > 0.0) { continue }
    border = from.mix(to, before / (before - after))
    if after > 0.0 {
      line = [edges.nearest(ground, border), border]
    } else {
      lines.push(line + [border, edges.nearest(ground, border)])
      line = []
    }
  }

  // A loop's last stretch runs on into its first.
  if not line.is_empty() {
    if lines.is_empty() { return [contour] }
    line.append(lines.remove(0))
    lines.push(line)
  }

  lines.map(points => Contour { level: contour.level, points })
}
