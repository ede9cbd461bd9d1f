// The proof that two contours in one triangle stay apart.
part of contours

spec fn is_left_of(piece: Piece, point: Point) -> Bool {
  (piece.to.x - piece.from.x) * (point.y - piece.from.y)
    < (piece.to.y - piece.from.y) * (point.x - piece.from.x)
}

// In a triangle, the higher of two contours lies wholly to one side of the lower, so they neither
// cross nor touch.
pub proof fn pieces_stay_apart(a: Corner, b: Corner, c: Corner, lower: Level, higher: Level) {
  require is_half_cell(a, b, c), lower < higher
  require passes_between(a, b, c, lower), passes_between(a, b, c, higher)

  claim is_left_of(cut_triangle(a, b, c, lower), cut_triangle(a, b, c, higher).from)
  claim is_left_of(cut_triangle(a, b, c, lower), cut_triangle(a, b, c, higher).to)

  cuts_keep_order(a.height, b.height, lower, higher)
  cuts_keep_order(b.height, c.height, lower, higher)
  cuts_keep_order(c.height, a.height, lower, higher)
  below = cut_triangle(a, b, c, lower)
  above = cut_triangle(a, b, c, higher)
  rim_between_ends_is_left(a, b, below, above.from)
  rim_between_ends_is_left(a, b, below, above.to)
}

proof fn cuts_keep_order(one: Height, other: Height, lower: Level, higher: Level) {
  claim if min(one, other) < lower * interval < higher * interval <= max(one, other) {
    ticks_up_edge(min(one, other), max(one, other), lower)
      < ticks_up_edge(min(one, other), max(one, other), higher)
  }
}

// Moves the triangle that begins with a and b to the northeast half of the first cell. The other
// half of a cell needs a shear, which keeps left and right as they were.
spec fn in_first_cell(a: Corner, b: Corner, point: Point) -> (Int, Int) {
  x = point.x - a.column * cell_ticks
  y = point.y - a.row * cell_ticks
  if b.row == a.row { (x, y) } else { (y, y - x) }
}

// How far a point is clockwise around that triangle, counting `cell_ticks` for each edge. It's -1
// for a point that isn't on an edge.
spec fn around_rim(point: (Int, Int)) -> Int {
  (x, y) = point
  if y == 0 and 0 < x < cell_ticks { return x }
  if x == cell_ticks and 0 < y < cell_ticks { return cell_ticks + y }
  if x == y and 0 < x < cell_ticks { return 3 * cell_ticks - x }
  -1
}

proof fn rim_between_ends_is_left(a: Corner, b: Corner, piece: Piece, point: Point) {
  spec p = in_first_cell(a, b, piece.from)
  spec q = in_first_cell(a, b, point)
  spec r = in_first_cell(a, b, piece.to)
  spec (from, middle, to) = (around_rim(p), around_rim(q), around_rim(r))

  require from > 0, middle > 0, to > 0, from / cell_ticks != to / cell_ticks
  require from < middle < to or middle < to < from or to < from < middle

  claim is_left_of(piece, point)

  // Any of the three points can come first, so begin with the one that's first around the rim.
  prove turn(p, q, r) == turn(q, r, p) == turn(r, p, q)
  if from < middle < to {  // One case for each point that can be first.
    rim_turns_clockwise(p, q, r)
  } else if middle < to < from {
    rim_turns_clockwise(q, r, p)  // The middle point is first.
  } else {
    rim_turns_clockwise(r, p, q)
  }

  prove turn(p, q, r)
    == turn((piece.from.x, piece.from.y), (point.x, point.y), (piece.to.x, piece.to.y))
}

// This is positive if going from p to q to r turns clockwise on the page.
spec fn turn(p: (Int, Int), q: (Int, Int), r: (Int, Int)) -> Int {
  (q.0 - p.0) * (r.1 - p.1) - (q.1 - p.1) * (r.0 - p.0)
}

proof fn rim_turns_clockwise(p: (Int, Int), q: (Int, Int), r: (Int, Int)) {
  require 0 < around_rim(p) < around_rim(q) < around_rim(r)
  require around_rim(p) / cell_ticks != around_rim(r) / cell_ticks

  claim turn(p, q, r) > 0

  // Whichever edges the points are on, the turn is made of products of lengths along them.
  if q.1 == 0 {
    prove turn(p, q, r) == (q.0 - p.0) * r.1
  } else if q.0 < cell_ticks {
    prove turn(p, q, r) == (q.0 - r.0) * (p.0 - p.1)
  } else if p.0 == cell_ticks {
    prove turn(p, q, r) == (q.1 - p.1) * (cell_ticks - r.0)
  } else if r.0 == cell_ticks {
    prove turn(p, q, r) == (r.1 - q.1) * (cell_ticks - p.0)
  } else if r.0 <= p.0 {
    prove turn(p, q, r) == (cell_ticks - p.0) * r.0 + q.1 * (p.0 - r.0)
  } else {
    prove turn(p, q, r) == (cell_ticks - r.0) * p.0 + (cell_ticks - q.1) * (r.0 - p.0)
  }
}
