import vectors { vec2 }

expect level_below(1999) == 0
expect level_below(2000) == 1
expect level_meters(61) == 1220

test "a flat slope has its exact height everywhere, up to the edges" {
  slope = Terrain(3, 2, (column, row) => 1000 + 400 * column + 40 * row)
  x = each(0..=12)
  y = each(0..=8)
  expect slope.height_at(vec2(F64(x), F64(y))) == 1000 + 100 * x + 10 * y
}

test "a cell folds along its diagonal from the northwest" {
  saddle = Terrain(1, 1, (column, row) => if column == row { 800 } else { 0 })
  expect saddle.height_at(vec2(2.0, 2.0)) == 800
  expect saddle.height_at(vec2(3.0, 1.0)) == 400
  expect saddle.height_at(vec2(0.0, 4.0)) == 0
}

test "a margin keeps places away from every edge" {
  flat = Terrain(3, 2, (_, _) => 0)
  expect flat.has(vec2(10.0, 2.0), margin: 2.0)
  outside = each(vec2(1.0, 4.0), vec2(11.0, 4.0), vec2(6.0, 1.0), vec2(6.0, 7.0))
  expect not flat.has(outside, margin: 2.0)
}
