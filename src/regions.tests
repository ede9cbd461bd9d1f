import ./grounds { HalfIntervals, expect_sound_regions, rough_ground }

test "two hilltops are regions of their own, with one region around both" {
  ground = Terrain(4, 2, (column, row) => if row == 1 and column % 2 == 1 { 3000 } else { 1000 })
  expect sides(ground, contours.trace(ground))
    == [Sides { outer: 0, inner: 1 }, Sides { outer: 0, inner: 2 }]
}

test "a valley that runs across the map parts the ground on its two sides" {
  ground = Terrain(2, 2, (column, _) => if column == 1 { 1000 } else { 3000 })
  [one, other] = sides(ground, contours.trace(ground)) else panic("it has two contours")
  expect Set.of([one.outer, one.inner, other.outer, other.inner]).size == 3
}

test "of a hill's two rings and a line across the map, only the inner ring is an empty one" {
  ground = Terrain(4, 2, (column, row) => {
    if (column, row) == (1, 1) { 5000 } else if column == 4 { 3000 } else { 1000 }
  })

  lines = contours.trace(ground)
  expect List.filled_by(lines.size, i => (lines[i].level, is_empty_ring(lines, i))).sorted()
    == [(1, false), (1, false), (2, true)]
}

test "on rough ground, each contour adds a region, and none borders one that's two levels away" (
  nodes: [HalfIntervals; 16],
) {
  ground = rough_ground(nodes)
  lines = contours.trace(ground)
  expect_sound_regions(lines, sides(ground, lines))
}
