// Joins pieces end to end into lines.
part joining_proof

pub data Point { x: Int, y: Int }
pub data Piece { from: Point, to: Point }

// No two pieces leave one point, and no two arrive at one.
pub spec fn has_no_forks(pieces: [Piece]) -> Bool {
  every one in pieces {
    every other in pieces { (one.from == other.from) == (one.to == other.to) }
  }
}

pub spec fn is_made_of(line: [Point], pieces: [Piece]) -> Bool {
  line.size >= 2
    and every i in 1..line.size { pieces.has(Piece { from: line[i - 1], to: line[i] }) }
}

pub spec fn runs_along(line: [Point], piece: Piece) -> Bool {
  any i in 1..line.size { line[i - 1] == piece.from and line[i] == piece.to }
}

// The line never comes back to a point, unless it ends where it began.
pub spec fn never_returns(line: [Point]) -> Bool {
  every j in 0..line.size {
    every i in 0..j { line[i] != line[j] or (i == 0 and j == line.size - 1) }
  }
}

pub spec fn share_no_point(one: [Point], other: [Point]) -> Bool {
  every point in one { not other.has(point) }
}

// Follows pieces from `start`, and removes them, until the line leaves the map or closes.
fn follow(edit next: Map<Point, Point>, start: Point) -> List<Point> {
  claim is_followed(old next, next, result), result[0] == start
  claim not next.has(result[result.size - 1])

  var points: List<Point> = [start], at = start
  while next.swap_remove(at) is some(to) {
    invariant is_followed(old next, next, points), points[0] == start, points[points.size - 1] == at

    points.push(to)
    at = to
  }

  points
}

// Moves the line that begins at `start` from `next` to `lines`.
fn add_line(
  edit lines: List<List<Point>>,
  edit next: Map<Point, Point>,
  start: Point,
  pieces: ProofOnly<List<Piece>>,
) {
  proved require has_no_forks(pieces), is_partly_joined(pieces, lines, next), next.has(start)
  proved require (every piece in pieces { piece.to != start }) or has_only_loops(next)

  claim is_partly_joined(pieces, lines, next), not next.has(start)
  claim every point: Point {
    if next.has(point) { (old next).has(point) }
  }

  spec before = next
  line = follow(edit next, start)
  proof line_is_added(pieces, lines, before, next, line)
  lines.push(line)
}

pub fn join(pieces: [Piece]) -> List<List<Point>> {
  proved require has_no_forks(pieces)

  claim every line in result { is_made_of(line, pieces) and never_returns(line) }
  claim every piece in pieces {
    any line in result { runs_along(line, piece) }
  }

  claim every j in 0..result.size {
    every i in 0..j { share_no_point(result[i], result[j]) }
  }

  var next = Map.of(pieces, piece => (piece.from, piece.to)), lines = List<List<Point>>()
  ends = Set.of(pieces.map(piece => piece.to))

  // Lines that come in from the map's edge go first, so that all that's left is loops.
  for done, piece in pieces {
    invariant is_partly_joined(pieces, lines, next)
    invariant every earlier in pieces[..done] {
      ends.has(earlier.from) or not next.has(earlier.from)
    }

    if not ends.has(piece.from) and next.has(piece.from) {
      add_line(edit lines, edit next, piece.from, proof_only(pieces))
    }
  }

  for done, piece in pieces {
    invariant is_partly_joined(pieces, lines, next)
    invariant every from, _ in next {
      any other in pieces { other.to == from }
    }

    invariant every earlier in pieces[..done] { not next.has(earlier.from) }

    proof only_loops_are_left(pieces, lines, next)
    if next.has(piece.from) {
      add_line(edit lines, edit next, piece.from, proof_only(pieces))
    }
  }

  lines
}
