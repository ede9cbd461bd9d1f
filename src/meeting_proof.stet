// The proof that contours don't meet between their points either.
//
// Cutting the map into strips in three directions makes the triangles. Between its ends, a piece is
// strictly inside its triangle's three strips, so only a piece of the same triangle could meet it
// there, and `pieces_stay_apart` rules that out.
part of contours

// Both numbers are in the strip, and they aren't both on one of its sides.
spec fn crosses_strip(from: Int, to: Int, strip: Int) -> Bool {
  low = strip * cell_ticks
  high = low + cell_ticks
  low <= from <= high and low <= to <= high and 2 * low < from + to < 2 * high
}

spec fn diagonal_strip(triangle: Triangle) -> Int { triangle.a.column - triangle.b.row }

proof fn piece_crosses_strips(ground: Terrain, triangle: Triangle, level: Level, piece: Piece) {
  require is_piece_in(ground, triangle, level, piece)

  claim crosses_strip(piece.from.x, piece.to.x, triangle.a.column)
  claim crosses_strip(piece.from.y, piece.to.y, triangle.a.row)
  claim crosses_strip(
    piece.from.x - piece.from.y,
    piece.to.x - piece.to.y,
    diagonal_strip(triangle),
  )
}

spec fn is_at_ends(at: Fractions) -> Bool {
  (at.one == 0 or at.one == at.parts) and (at.other == 0 or at.other == at.parts)
}

proof fn strips_are_the_same(
  one: (Int, Int),
  strip: Int,
  other: (Int, Int),
  other_strip: Int,
  at: Fractions,
) {
  require crosses_strip(one.0, one.1, strip), crosses_strip(other.0, other.1, other_strip)
  require 0 <= at.one <= at.parts, 0 <= at.other <= at.parts, not is_at_ends(at)
  require blend(one.0, one.1, at.one, at.parts) == blend(other.0, other.1, at.other, at.parts)

  claim strip == other_strip
}

proof fn left_never_meets(one: Piece, other: Piece, at: Fractions) {
  require is_left_of(one, other.from), is_left_of(one, other.to)

  claim not meet_at(one, other, at)

  spec (east, south) = (one.to.x - one.from.x, one.to.y - one.from.y)
  spec near = south * (other.from.x - one.from.x) - east * (other.from.y - one.from.y)
  spec far = south * (other.to.x - one.from.x) - east * (other.to.y - one.from.y)
  spec x = blend(other.from.x, other.to.x, at.other, at.parts)
    - blend(one.from.x, one.to.x, at.one, at.parts)
  spec y = blend(other.from.y, other.to.y, at.other, at.parts)
    - blend(one.from.y, one.to.y, at.one, at.parts)
  prove blend(near, far, at.other, at.parts) == south * x - east * y
}

proof fn pieces_in_triangles_meet_at_ends(
  ground: Terrain,
  one: Triangle,
  level: Level,
  piece: Piece,
  other: Triangle,
  other_level: Level,
  other_piece: Piece,
  at: Fractions,
) {
  require is_piece_in(ground, one, level, piece),
    is_piece_in(ground, other, other_level, other_piece)
  require meet_at(piece, other_piece, at), not is_at_ends(at)

  claim piece == other_piece

  spec (p, q, r, s) = (piece.from, piece.to, other_piece.from, other_piece.to)
  piece_crosses_strips(ground, one, level, piece)
  piece_crosses_strips(ground, other, other_level, other_piece)
  strips_are_the_same((p.x, q.x), one.a.column, (r.x, s.x), other.a.column, at)
  strips_are_the_same((p.y, q.y), one.a.row, (r.y, s.y), other.a.row, at)
  strips_are_the_same(
    (p.x - p.y, q.x - q.y),
    diagonal_strip(one),
    (r.x - r.y, s.x - s.y),
    diagonal_strip(other),
    at,
  )
  prove one == other
  if level < other_level {
    pieces_stay_apart(one.a, one.b, one.c, level, other_level)
    left_never_meets(piece, other_piece, at)
  } else if other_level < level {
    pieces_stay_apart(one.a, one.b, one.c, other_level, level)
    left_never_meets(other_piece, piece, Fractions {
      one: at.other,
      other: at.one,
      parts: at.parts,
    })
  }
}

spec fn end_at(piece: Piece, along: Int) -> Point {
  if along == 0 { piece.from } else { piece.to }
}

// Two pieces only meet at an end of each, unless they're the same piece.
proof fn pieces_meet_at_ends(
  ground: Terrain,
  level: Level,
  piece: Piece,
  other_level: Level,
  other_piece: Piece,
  at: Fractions,
) {
  require is_piece(ground, level, piece), is_piece(ground, other_level, other_piece)

  claim if meet_at(piece, other_piece, at) and piece != other_piece {
    is_at_ends(at) and end_at(piece, at.one) == end_at(other_piece, at.other)
  }

  if meet_at(piece, other_piece, at) and is_at_ends(at) {
    spec end = end_at(piece, at.one)
    spec other_end = end_at(other_piece, at.other)
    prove at.parts * end.x == at.parts * other_end.x and at.parts * end.y == at.parts * other_end.y
  } else if meet_at(piece, other_piece, at) {
    prove every one: Triangle {
      every other: Triangle {
        if is_piece_in(ground, one, level, piece)
            and is_piece_in(ground, other, other_level, other_piece) {
          piece == other_piece
        }
      }
    } by {
      pieces_in_triangles_meet_at_ends(
        ground, one, level, piece, other, other_level, other_piece, at,
      )
    }
  }
}

proof fn lines_never_meet(
  ground: Terrain,
  level: Level,
  one: [Point],
  other_level: Level,
  other: [Point],
) {
  require follows_level(ground, level, one), follows_level(ground, other_level, other)
  require share_no_point(one, other)

  claim never_meet(one, other)

  prove every i in 1..one.size {
    every j in 1..other.size {
      every at: Fractions { not meet_at(stretch(one, i), stretch(other, j), at) }
    }
  } by {
    pieces_meet_at_ends(ground, level, stretch(one, i), other_level, stretch(other, j), at)
  }
}

proof fn line_never_meets_itself(ground: Terrain, level: Level, line: [Point]) {
  require follows_level(ground, level, line), never_returns(line)

  claim never_meets_itself(line)

  prove every j in 1..line.size {
    every i in 1..j {
      every at: Fractions {
        if meet_at(stretch(line, i), stretch(line, j), at) { is_joint(i, j, line.size, at) }
      }
    }
  } by {
    pieces_meet_at_ends(ground, level, stretch(line, i), level, stretch(line, j), at)
  }
}

proof fn contours_never_meet(ground: Terrain, contours: [Contour]) {
  require are_traced(ground, contours)

  claim every j in 0..contours.size {
    every i in 0..j { never_meet(printed(contours[i]), printed(contours[j])) }
  } by {
    lines_never_meet(
      ground,
      contours[i].level,
      printed(contours[i]),
      contours[j].level,
      printed(contours[j]),
    )
  }

  claim every contour in contours { never_meets_itself(printed(contour)) } by {
    line_never_meets_itself(ground, contour.level, printed(contour))
  }
}

// The claims would say nothing if no pieces counted as meeting. These cross, and these just touch.
pub proof fn meeting_is_noticed() {
  spec level = Piece { from: Point { x: 0, y: 0 }, to: Point { x: 6, y: 0 } }
  spec across = Piece { from: Point { x: 2, y: -1 }, to: Point { x: 2, y: 1 } }
  spec up_to = Piece { from: Point { x: 2, y: -1 }, to: Point { x: 2, y: 0 } }

  claim meet_at(level, across, Fractions { one: 2, other: 3, parts: 6 })
  claim meet_at(level, up_to, Fractions { one: 1, other: 3, parts: 3 })
}
