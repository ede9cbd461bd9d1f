// The map as it looks if every line that runs into the frame leaves the map there. Where too little
// paper shows between the two, a reader can't tell that it doesn't.
import vectors { vec2 }
import ./contours { Contour }
import ./geometry { Segment, segments }
import ./ink
import ./regions { Sides }
import ./terrain { Place, Terrain }

// `wholes` has the position, in the map's list, of the contour that each piece is cut from.
pub data CutMap { pieces: List<Contour>, wholes: List<Size>, sides: List<Sides> }
  where sides.size == pieces.size

// Returns the nearest place on the map's edge.
fn foot(ground: Terrain, place: Place) -> Place {
  (x, y) = (place.x, place.y)
  [vec2(x, 0.0), vec2(ground.width(), y), vec2(x, ground.depth()), vec2(0.0, y)].min_by(
    edge => (edge - place).length()
  ) else panic("a map has edges")
}

// Returns how much farther from the map's edge than `reach` a place is.
fn room(ground: Terrain, place: Place, reach: F64) -> F64 {
  (foot(ground, place) - place).length() - reach
}

// Returns the stretches of a contour that are clear of the frame. Each is led straight to the map's
// edge from where it stops being clear, so that it parts the ground as any contour does. A
// contour's points are a few pixels apart at most, so a stretch only counts if it has one.
fn clear_pieces(ground: Terrain, contour: Contour) -> List<Contour> {
  // Points are in hundredths of a pixel, so this leaves none of them in doubt.
  reach = ink.frame_reach(contour.level) - 0.005
  var lines = List<List<Place>>(), line = List<Place>()
  for Segment { from, to } in segments(contour.points) {
    (before, after) = (room(ground, from, reach), room(ground, to, reach))
    if before > 0.0 { line.push(from) }
    if (before > 0.0) == (after > 0.0) { continue }
    border = from.mix(to, before / (before - after))
    if after > 0.0 {
      line = [foot(ground, border), border]
    } else {
      lines.push(line + [border, foot(ground, border)])
      line = []
    }
  }

  // A loop's last stretch runs on into its first.
  if not line.is_empty() {
    if lines.is_empty() { return [contour] }
    line.append(lines.remove(0))
    lines.push(line)
  }

  lines.map(points => Contour { level: contour.level, points })
}

pub fn cut(ground: Terrain, contours: [Contour]) -> CutMap {
  var pieces = List<Contour>(), wholes = List<Size>()
  for whole, contour in contours {
    pieces.append(clear_pieces(ground, contour))
    wholes.grow_to(pieces.size, whole)
  }

  CutMap { sides: regions.sides(ground, pieces), pieces, wholes }
}

// Returns the position of the piece that a place on this contour lies on.
pub fn CutMap.piece_at(self, whole: Size, place: Place) -> Size {
  spot = Segment { from: place, to: place }
  for i, piece in @pieces {
    if @wholes[i] == whole and segments(piece.points).any(part => part.is_within(spot, 0.01)) {
      return i
    }
  }

  panic("labels and trails are clear of the frame")
}
