// The map as a reader sees it: its lines, and the regions between them.
import ./contours { Contour }
import ./frame
import ./geometry { Segment, segments }
import ./regions { Sides }
import ./terrain { Place, Terrain }

// `wholes` has the position of the contour that each line comes from. If the map is cut, a contour
// may give several lines, or none.
pub data SeenMap { lines: List<Contour>, sides: List<Sides>, wholes: List<Size>, is_cut: Bool }
  where sides.size == lines.size, wholes.size == lines.size

// What a reader sees who follows each contour as it really runs.
pub fn as_traced(ground: Terrain, contours: [Contour]) -> SeenMap {
  claim identical(result.lines, contours), not result.is_cut
  claim every line, whole in result.wholes { line == whole }

  SeenMap {
    lines: contours,
    sides: regions.sides(ground, contours),
    wholes: List.filled_by(contours.size, whole => Size(whole)),
    is_cut: false,
  }
}

// What a reader sees who takes each contour to leave the map wherever it meets the frame. That
// allows every reading that carrying on would, so what it settles is settled either way.
pub fn cut_at_frame(ground: Terrain, contours: [Contour]) -> SeenMap {
  var lines = List<Contour>(), wholes = List<Size>()
  for whole, contour in contours {
    lines.append(frame.clear_pieces(ground, contour))
    wholes.grow_to(lines.size, whole)
  }

  SeenMap { sides: regions.sides(ground, lines), lines, wholes, is_cut: true }
}

// Whether a place on the contour `whole` lies on this line.
pub fn SeenMap.is_on_line(self, line: Size, whole: Size, place: Place) -> Bool {
  require line < @lines.size

  spot = Segment { from: place, to: place }
  @wholes[line] == whole
    and (not @is_cut or segments(@lines[line].points).any(part => part.is_within(spot, 0.01)))
}

// Returns the position of the line that a place on the contour `whole` lies on.
pub fn SeenMap.line_at(self, whole: Size, place: Place) -> Size {
  for line in 0..@lines.size {
    if @is_on_line(line, whole, place) { return line }
  }

  panic("trails are clear of the frame")
}
