import vectors { vec2 }

const flat = Terrain(25, 25, (_, _) => 0)

// Returns the pieces of a line on a map that's 100 pixels square.
fn pieces_of(level: Int, points: [(F64, F64)]) -> List<Contour> {
  clear_pieces(flat, Contour { level, points: points.map(((x, y)) => vec2(x, y)) })
}

test "a line is cut just where under half a pixel of paper shows between it and the frame" {
  (level, clear) = each((1, 1.35), (5, 1.7))
  (gap, count) = each((clear, 1), (clear - 0.01, 2))
  north = [(0.0, 50.0), (25.0, 25.0), (50.0, gap), (75.0, 25.0), (100.0, 50.0)]
  expect pieces_of(level, north).size == count
  expect pieces_of(level, north.map(((x, y)) => (100.0 - y, x))).size == count
}

test "a ring that meets the frame isn't closed, wherever it starts" {
  corners = [(50.0, each(1.0, 9.0)), (20.0, 50.0), (80.0, 50.0)]
  first = each(0..3)
  [piece] =
    pieces_of(1, List.filled_by(4, i => corners[(first + i) % 3])) else panic("it's one line")
  expect piece.is_loop() == (corners[0].1 == 9.0)
}

test "a line that's never clear of the frame doesn't count" {
  expect pieces_of(5, [(40.0, 0.0), (50.0, 1.5), (60.0, 0.0)]).is_empty()
}
