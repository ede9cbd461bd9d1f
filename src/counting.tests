import vectors { vec2 }
import ./geometry { Segment }

const anywhere = vec2(0.0, 0.0)

// Returns the heights that stay written on a row of contours, which each had two labels.
fn kept_of(meters: [Int], crossed: [Size], rings: [Size] = []) -> List<Int> {
  row = List.filled_by(meters.size, i => Contour {
    level: meters[i] / 20,
    points: [anywhere, if rings.has(i) { anywhere } else { vec2(9.0, 9.0) }],
  })

  sides = List.filled_by(row.size, i => Sides { outer: i, inner: i + 1 })
  span = Segment { from: anywhere, to: anywhere }
  written =
    List.filled_by(2 * row.size, i => Label { contour: i / 2, level: row[i / 2].level, span })
  crossings = crossed.map(i => Crossing { contour: i, level: row[i].level, place: anywhere })
  counting_labels(row, sides, written, crossings).map(label => 20 * label.level)
}

test "the contours between two heavy ones need no labels" {
  expect kept_of([500, 520, 540, 560, 580, 600], crossed: [1, 2, 3, 4]) == [500, 500, 600, 600]
}

test "past the last heavy contour the slope may turn, so the farthest crossing keeps one label" {
  last = each(620, 640)
  expect kept_of([500, 520, 540, 560, 580, 600, 620, last], crossed: [6, 7])
    == [500, 500, 600, 600, last]
  expect kept_of([500, 520, 540, 560, 580, 600, 620, 640, 660], crossed: [6, 7, 8])
    == [500, 500, 600, 600, 660]
}

test "a contour that no trail crosses may stay in doubt" {
  expect kept_of([500, 520, 540, 560, 580, 600, 620, 640], crossed: [6]) == [500, 500, 600, 600]
}

test "one heavy contour doesn't say which way is up, but a ring does" {
  expect kept_of([480, 500, 520, 540], crossed: [0, 1]) == [480, 500, 500]
  expect kept_of([480, 500, 520, 540], crossed: [0, 1, 2, 3], rings: [2, 3]) == [500, 500]
}

test "a map with no heavy contour keeps enough labels to count from" {
  expect kept_of([520, 540, 560], crossed: [0, 1, 2]) == [520, 560]
  expect kept_of([], crossed: []).is_empty()
}
