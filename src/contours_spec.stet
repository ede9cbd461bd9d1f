// The terms that the claims about contours are written in.
part of contours

// The corners go clockwise from the cell's northwest.
spec fn is_half_cell(a: Corner, b: Corner, c: Corner) -> Bool {
  (is_offset(a, b, 1, 0) and is_offset(a, c, 1, 1))
    or (is_offset(a, b, 1, 1) and is_offset(a, c, 0, 1))
}

spec fn is_offset(from: Corner, to: Corner, east: Int, south: Int) -> Bool {
  to.column == from.column + east and to.row == from.row + south
}

spec fn passes_between(a: Corner, b: Corner, c: Corner, level: Level) -> Bool {
  min(a.height, min(b.height, c.height))
    < level * interval
    <= max(a.height, max(b.height, c.height))
}

// The level passes through this triangle, which is one of the ground's.
spec fn is_cut(ground: Terrain, triangle: Triangle, level: Level) -> Bool {
  Triangle { a, b, c } = triangle
  is_half_cell(a, b, c)
    and is_node(ground, a)
    and is_node(ground, b)
    and is_node(ground, c)
    and passes_between(a, b, c, level)
}

spec fn is_node(ground: Terrain, node: Corner) -> Bool {
  node.column <= ground.columns
    and node.row <= ground.rows
    and node.height == ground.height_of_node(node.column, node.row)
}

spec fn is_piece_in(ground: Terrain, triangle: Triangle, level: Level, piece: Piece) -> Bool {
  is_cut(ground, triangle, level)
    and piece == cut_triangle(triangle.a, triangle.b, triangle.c, level)
}

spec fn is_piece(ground: Terrain, level: Level, piece: Piece) -> Bool {
  any triangle: Triangle { is_piece_in(ground, triangle, level, piece) }
}

// Every stretch of the line is this level's piece of some triangle.
spec fn follows_level(ground: Terrain, level: Level, line: [Point]) -> Bool {
  line.size >= 2 and every i in 1..line.size {
    is_piece(ground, level, Piece { from: line[i - 1], to: line[i] })
  }
}

// The contour's points, rounded to hundredths of a pixel as the SVG has them.
spec fn printed(contour: Contour) -> [Point] { contour.points.map(nearest_point) }

spec fn nearest_point(at: Place) -> Point { Point { x: nearest_tick(at.x), y: nearest_tick(at.y) } }

spec fn nearest_tick(pixels: F64) -> Int { (pixels * 100.0).round().to_int() else -1 }

spec fn are_traced(ground: Terrain, contours: [Contour]) -> Bool {
  (every contour in contours {
    follows_level(ground, contour.level, printed(contour)) and never_returns(printed(contour))
  })
    and every j in 0..contours.size {
      every i in 0..j { share_no_point(printed(contours[i]), printed(contours[j])) }
    }
}

spec fn is_drawn(contours: [Contour], level: Level, piece: Piece) -> Bool {
  any contour in contours {
    contour.level == level and runs_along(printed(contour), piece)
  }
}
