// The proof that the traced lines are made of the triangles' pieces, and of all of them.
part of contours

// A float holds this point's hundredths of a pixel well enough to round back to it.
spec fn is_in_range(point: Point) -> Bool { 0 <= point.x <= 1 << 42 and 0 <= point.y <= 1 << 42 }

spec fn holds(pieces: Map<Level, List<Piece>>, level: Level, piece: Piece) -> Bool {
  pieces.get(level) is some(found) and found.has(piece)
}

spec fn has_only_pieces(ground: Terrain, pieces: Map<Level, List<Piece>>) -> Bool {
  every level: Int {
    every piece: Piece {
      if holds(pieces, level, piece) { is_piece(ground, level, piece) }
    }
  }
}

// All the pieces are there for the cells before this one, in reading order.
spec fn has_pieces_before(
  ground: Terrain,
  pieces: Map<Level, List<Piece>>,
  column: Int,
  row: Int,
) -> Bool {
  every triangle: Triangle {
    every level: Int {
      if is_cut(ground, triangle, level)
          and (triangle.a.row < row or (triangle.a.row == row and triangle.a.column < column)) {
        holds(pieces, level, cut_triangle(triangle.a, triangle.b, triangle.c, level))
      }
    }
  }
}

// The level lies on the edge between these two nodes.
spec fn is_cut_edge(ground: Terrain, low: Corner, high: Corner, level: Level) -> Bool {
  is_node(ground, low)
    and is_node(ground, high)
    and low.height < level * interval <= high.height
    and (is_edge(low, high) or is_edge(high, low))
}

spec fn is_edge(from: Corner, to: Corner) -> Bool {
  is_offset(from, to, 1, 0) or is_offset(from, to, 0, 1) or is_offset(from, to, 1, 1)
}

// A point tells which edge was cut there, and by which level.
proof fn cuts_differ(
  ground: Terrain,
  one: (Corner, Corner),
  level: Level,
  other: (Corner, Corner),
  other_level: Level,
) {
  require is_cut_edge(ground, one.0, one.1, level),
    is_cut_edge(ground, other.0, other.1, other_level)

  claim if cut_edge(one.0, one.1, level) == cut_edge(other.0, other.1, other_level) {
    one == other and level == other_level
  }

  // Even on the steepest edge, two levels are at least a tick apart.
  cuts_keep_order(one.0.height, one.1.height, min(level, other_level), max(level, other_level))
}

// The low and high ends of the edge that `climbing_cut` cuts.
spec fn climbing_edge(a: Corner, b: Corner, c: Corner, level: Level) -> (Corner, Corner) {
  if a.height < level * interval <= b.height { return (a, b) }
  if b.height < level * interval <= c.height { (b, c) } else { (c, a) }
}

// Two pieces only share an end if they're of one level. A level enters one triangle beside an edge
// and leaves the other, so they only share a start or a finish if they're the same piece.
proof fn ends_differ(
  ground: Terrain,
  one: Triangle,
  level: Level,
  piece: Piece,
  other: Triangle,
  other_level: Level,
  other_piece: Piece,
) {
  require is_piece_in(ground, one, level, piece),
    is_piece_in(ground, other, other_level, other_piece)

  claim if piece.from == other_piece.from or piece.to == other_piece.to {
    one == other and level == other_level
  }

  claim if piece.from == other_piece.to or piece.to == other_piece.from { level == other_level }

  spec entry = climbing_edge(one.a, one.b, one.c, level)
  spec exit = climbing_edge(one.c, one.b, one.a, level)
  spec other_entry = climbing_edge(other.a, other.b, other.c, other_level)
  spec other_exit = climbing_edge(other.c, other.b, other.a, other_level)
  ends_are_cuts(ground, one, level, piece)
  ends_are_cuts(ground, other, other_level, other_piece)
  cuts_differ(ground, entry, level, other_entry, other_level)
  cuts_differ(ground, entry, level, other_exit, other_level)
  cuts_differ(ground, exit, level, other_entry, other_level)
  cuts_differ(ground, exit, level, other_exit, other_level)
}

proof fn ends_are_cuts(ground: Terrain, triangle: Triangle, level: Level, piece: Piece) {
  spec entry = climbing_edge(triangle.a, triangle.b, triangle.c, level)
  spec exit = climbing_edge(triangle.c, triangle.b, triangle.a, level)

  require is_piece_in(ground, triangle, level, piece)

  claim is_cut_edge(ground, entry.0, entry.1, level),
    piece.from == cut_edge(entry.0, entry.1, level)
  claim is_cut_edge(ground, exit.0, exit.1, level), piece.to == cut_edge(exit.0, exit.1, level)
  claim is_in_range(piece.from), is_in_range(piece.to)
}

proof fn pieces_fit(
  ground: Terrain,
  level: Level,
  piece: Piece,
  other_level: Level,
  other_piece: Piece,
) {
  require is_piece(ground, level, piece), is_piece(ground, other_level, other_piece)

  spec fit = (piece.from == other_piece.from) == (piece.to == other_piece.to)
    and (level == other_level
      or share_no_point([piece.from, piece.to], [other_piece.from, other_piece.to]))

  claim fit

  prove every one: Triangle {
    every other: Triangle {
      if is_piece_in(ground, one, level, piece)
          and is_piece_in(ground, other, other_level, other_piece) {
        fit
      }
    }
  } by {
    ends_differ(ground, one, level, piece, other, other_level, other_piece)
  }
}

proof fn pieces_have_no_forks(ground: Terrain, level: Level, pieces: [Piece]) {
  require every piece in pieces { is_piece(ground, level, piece) }

  claim has_no_forks(pieces)

  prove every one in pieces {
    every other in pieces { (one.from == other.from) == (one.to == other.to) }
  } by {
    pieces_fit(ground, level, one, level, other)
  }
}

// The piece that ends at this point of a line, or that starts there if it's the first.
spec fn piece_at(line: [Point], i: Int) -> Piece {
  require line.size >= 2, 0 <= i < line.size

  Piece { from: line[max(i, 1) - 1], to: line[max(i, 1)] }
}

proof fn line_is_in_range(ground: Terrain, level: Level, line: [Point]) {
  require follows_level(ground, level, line)

  claim every point in line { is_in_range(point) }
}

proof fn levels_share_no_point(
  ground: Terrain,
  level: Level,
  line: [Point],
  other_level: Level,
  other: [Point],
) {
  require follows_level(ground, level, line),
    follows_level(ground, other_level, other),
    level != other_level

  claim share_no_point(line, other)

  prove every i in 0..line.size {
    every j in 0..other.size { line[i] != other[j] }
  } by {
    pieces_fit(ground, level, piece_at(line, i), other_level, piece_at(other, j))
  }
}

proof fn level_is_added(ground: Terrain, contours: [Contour], added: [Contour], level: Level) {
  require are_traced(ground, contours), every contour in contours { contour.level != level }
  require are_traced(ground, added), every contour in added { contour.level == level }

  claim are_traced(ground, contours + added)

  prove every one in contours {
    every other in added { share_no_point(printed(one), printed(other)) }
  } by {
    levels_share_no_point(ground, one.level, printed(one), other.level, printed(other))
  }
}
