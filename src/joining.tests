// Joins pieces between numbered points, and returns each line's numbers.
fn joined(pairs: [(Int, Int)]) -> List<List<Int>> {
  pieces =
    pairs.map(((from, to)) => Piece { from: Point { x: from, y: 0 }, to: Point { x: to, y: 0 } })
  join(pieces).map(line => line.map(point => point.x))
}

expect joined([]).is_empty()

test "a line is followed from its beginning, wherever that is among the pieces" {
  expect joined([(2, 3), (3, 4), (1, 2)]) == [[1, 2, 3, 4]]
}

test "a loop ends where it began, and comes after the open lines" {
  expect joined([(1, 2), (8, 9), (3, 1), (2, 3)]) == [[8, 9], [1, 2, 3, 1]]
}
