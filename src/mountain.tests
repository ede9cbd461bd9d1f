import ./contours

test "a mountain has hundreds of meters of relief" {
  var rng = random.new(each(1..=5))
  levels = contours.trace(generate(edit rng)).map(contour => contour.level)
  expect 8 <= levels[levels.size - 1] - levels[0] <= 35
}
