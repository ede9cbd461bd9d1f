// The proof that `join` uses every piece once, in lines that share no point.
part of joining

// Walking these points took their pieces out of `before`, and left `after`.
spec fn is_followed(before: Map<Point, Point>, after: Map<Point, Point>, points: [Point]) -> Bool {
  points.size > 0
    and (every i in 1..points.size {
      before.get(points[i - 1]) == points[i] and not after.has(points[i - 1])
    })
    and (every j in 0..points.size - 1 {
      every i in 0..j { points[i] != points[j] }
    })
    and (every from, to in after { before.get(from) == to })
    and (every from, _ in before {
      after.has(from) or any i in 1..points.size { points[i - 1] == from }
    })
}

// Each piece is either on a line or still in `next`, where it touches no line.
spec fn is_partly_joined(pieces: [Piece], lines: [List<Point>], next: Map<Point, Point>) -> Bool {
  (every line in lines { is_made_of(line, pieces) and never_returns(line) })
    and (every j in 0..lines.size {
      every i in 0..j { share_no_point(lines[i], lines[j]) }
    })
    and (every piece in pieces {
      next.has(piece.from) or any line in lines { runs_along(line, piece) }
    })
    and (every from, to in next { pieces.has(Piece { from, to }) })
    and (every line in lines { is_clear_of(line, next) })
}

spec fn is_clear_of(line: [Point], next: Map<Point, Point>) -> Bool {
  every from, to in next { not line.has(from) and not line.has(to) }
}

spec fn has_only_loops(next: Map<Point, Point>) -> Bool {
  every _, to in next { next.has(to) }
}

proof fn line_is_added(
  pieces: [Piece],
  lines: [List<Point>],
  before: Map<Point, Point>,
  after: Map<Point, Point>,
  line: List<Point>,
) {
  require has_no_forks(pieces), is_partly_joined(pieces, lines, before)
  require is_followed(before, after, line), before.has(line[0]), not after.has(line[line.size - 1])
  require (every piece in pieces { piece.to != line[0] }) or has_only_loops(before)

  claim is_partly_joined(pieces, lines + [line], after)

  prove line.size >= 2
  prove is_made_of(line, pieces)
  prove never_returns(line)
  prove if has_only_loops(before) { line[0] == line[line.size - 1] }
  prove is_clear_of(line, after)
  prove every earlier in lines { share_no_point(earlier, line) }
  prove every piece in pieces {
    if before.has(piece.from) { after.has(piece.from) or runs_along(line, piece) }
  }
}

// If a piece arrives wherever one leaves, then there are just enough for one to leave wherever one
// arrives.
proof fn only_loops_are_left(pieces: [Piece], lines: [List<Point>], next: Map<Point, Point>) {
  require has_no_forks(pieces), is_partly_joined(pieces, lines, next)
  require every from, _ in next {
    any piece in pieces { piece.to == from }
  }

  claim has_only_loops(next)

  // The piece that arrives at a point in `next` can't be on a line, so it's in `next` too.
  prove every from in next.keys() { next.values().has(from) }

  pigeonhole(next.keys(), point => point, next.values())
}
