// The terms that the claims about contours are written in.
part of contours

// No two contours cross or touch, and none crosses or touches itself.
pub spec fn never_cross_or_touch(contours: [Contour]) -> Bool {
  (every j in 0..contours.size {
    every i in 0..j { never_meet(printed(contours[i]), printed(contours[j])) }
  }) and every contour in contours { never_meets_itself(printed(contour)) }
}

// Each contour keeps to its level of this ground, and no two share a point.
pub spec fn are_traced(ground: Terrain, contours: [Contour]) -> Bool {
  (every contour in contours {
    follows_level(ground, contour.level, printed(contour)) and never_returns(printed(contour))
  })
    and every j in 0..contours.size {
      every i in 0..j { share_no_point(printed(contours[i]), printed(contours[j])) }
    }
}

// No level is left out of a triangle that it passes through.
pub spec fn skip_no_level(ground: Terrain, contours: [Contour]) -> Bool {
  every triangle: Triangle {
    every level: Int {
      if is_cut(ground, triangle, level) {
        is_drawn(contours, level, cut_triangle(triangle.a, triangle.b, triangle.c, level))
      }
    }
  }
}

// The corners go clockwise from the cell's northwest.
spec fn is_half_cell(a: Corner, b: Corner, c: Corner) -> Bool {
  (is_offset(a, b, 1, 0) and is_offset(a, c, 1, 1))
    or (is_offset(a, b, 1, 1) and is_offset(a, c, 0, 1))
}

spec fn is_offset(from: Corner, to: Corner, east: Int, south: Int) -> Bool {
  to.column == from.column + east and to.row == from.row + south
}

spec fn passes_between(a: Corner, b: Corner, c: Corner, level: Level) -> Bool {
  min(a.height, min(b.height, c.height))
    < level * interval
    <= max(a.height, max(b.height, c.height))
}

// The level passes through this triangle, which is one of the ground's.
spec fn is_cut(ground: Terrain, triangle: Triangle, level: Level) -> Bool {
  Triangle { a, b, c } = triangle
  is_half_cell(a, b, c)
    and is_node(ground, a)
    and is_node(ground, b)
    and is_node(ground, c)
    and passes_between(a, b, c, level)
}

spec fn is_node(ground: Terrain, node: Corner) -> Bool {
  node.column <= ground.columns
    and node.row <= ground.rows
    and node.height == ground.height_of_node(node.column, node.row)
}

spec fn is_piece_in(ground: Terrain, triangle: Triangle, level: Level, piece: Piece) -> Bool {
  is_cut(ground, triangle, level)
    and piece == cut_triangle(triangle.a, triangle.b, triangle.c, level)
}

spec fn is_piece(ground: Terrain, level: Level, piece: Piece) -> Bool {
  any triangle: Triangle { is_piece_in(ground, triangle, level, piece) }
}

// Every stretch of the line is this level's piece of some triangle.
spec fn follows_level(ground: Terrain, level: Level, line: [Point]) -> Bool {
  line.size >= 2 and every i in 1..line.size { is_piece(ground, level, stretch(line, i)) }
}

// The contour's points, rounded to hundredths of a pixel as the SVG has them.
spec fn printed(contour: Contour) -> [Point] { contour.points.map(nearest_point) }

spec fn nearest_point(at: Place) -> Point { Point { x: nearest_tick(at.x), y: nearest_tick(at.y) } }

spec fn nearest_tick(pixels: F64) -> Int { (pixels * 100.0).round().to_int() else -1 }

spec fn is_drawn(contours: [Contour], level: Level, piece: Piece) -> Bool {
  any contour in contours {
    contour.level == level and runs_along(printed(contour), piece)
  }
}

// The straight stretch of a line that ends at this point.
spec fn stretch(line: [Point], end: Int) -> Piece {
  require 0 < end < line.size

  Piece { from: line[end - 1], to: line[end] }
}

// A place along each of two pieces, as so many `parts` of the way. If two pieces with whole ends
// meet at all, they meet at some such fractions.
spec data Fractions { one: Int, other: Int, parts: Int }

spec fn meet_at(one: Piece, other: Piece, at: Fractions) -> Bool {
  at.parts > 0
    and 0 <= at.one <= at.parts
    and 0 <= at.other <= at.parts
    and blend(one.from.x, one.to.x, at.one, at.parts)
      == blend(other.from.x, other.to.x, at.other, at.parts)
    and blend(one.from.y, one.to.y, at.one, at.parts)
      == blend(other.from.y, other.to.y, at.other, at.parts)
}

// The number that's `along / parts` of the way between two others, times `parts`.
spec fn blend(from: Int, to: Int, along: Int, parts: Int) -> Int {
  (parts - along) * from + along * to
}

spec fn never_meet(one: [Point], other: [Point]) -> Bool {
  every i in 1..one.size {
    every j in 1..other.size {
      every at: Fractions { not meet_at(stretch(one, i), stretch(other, j), at) }
    }
  }
}

// A stretch only meets another where the next one begins, or where a loop closes.
spec fn never_meets_itself(line: [Point]) -> Bool {
  every j in 1..line.size {
    every i in 1..j {
      every at: Fractions {
        if meet_at(stretch(line, i), stretch(line, j), at) { is_joint(i, j, line.size, at) }
      }
    }
  }
}

spec fn is_joint(earlier: Int, later: Int, size: Int, at: Fractions) -> Bool {
  (later == earlier + 1 and at.one == at.parts and at.other == 0)
    or (earlier == 1 and later == size - 1 and at.one == 0 and at.other == at.parts)
}
