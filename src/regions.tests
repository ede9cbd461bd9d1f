import ./terrain { interval }

test "two hilltops are regions of their own, with one region around both" {
  ground = Terrain(4, 2, (column, row) => if row == 1 and column % 2 == 1 { 3000 } else { 1000 })
  expect sides(ground, contours.trace(ground))
    == [Sides { outer: 0, inner: 1 }, Sides { outer: 0, inner: 2 }]
}

test "a valley that runs across the map parts the ground on its two sides" {
  ground = Terrain(2, 2, (column, _) => if column == 1 { 1000 } else { 3000 })
  [one, other] = sides(ground, contours.trace(ground)) else panic("it has two contours")
  expect Set.of([one.outer, one.inner, other.outer, other.inner]).size == 3
}

test "of a hill's two rings and a line across the map, only the inner ring is an empty one" {
  ground = Terrain(4, 2, (column, row) => {
    if (column, row) == (1, 1) { 5000 } else if column == 4 { 3000 } else { 1000 }
  })

  lines = contours.trace(ground)
  expect List.filled_by(lines.size, i => (lines[i].level, is_empty_ring(lines, i))).sorted()
    == [(1, false), (1, false), (2, true)]
}

// Half of these heights lie exactly on a level, and many are equal.
type HalfIntervals = Int where 0 <= it <= 8

test "on rough ground, each contour adds a region, and none borders one that's two levels away" (
  nodes: [HalfIntervals; 16],
) {
  ground = Terrain(3, 3, (column, row) => nodes[4 * row + column] * interval / 2)
  lines = contours.trace(ground)
  var borders = Map<Size, List<Int>>()
  for i, pair in sides(ground, lines) {
    for region in [pair.outer, pair.inner] {
      borders.get_or_insert(region, []).push(lines[i].level)
    }
  }

  expect lines.is_empty() or borders.keys().sorted() == List.filled_by(lines.size + 1, i => i)
  for _, levels in borders {
    expect levels.all(one => levels.all(other => one - other <= 1))
  }
}
