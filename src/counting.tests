import vectors { vec2 }
import ./geometry { Segment }
import ./terrain { Place }

const flat = Terrain(100, 100, (_, _) => 0)

// Returns the line at this position in a row. The lines run from north to south, but the rings lie
// east of them, each inside the one before.
fn line_in_row(position: Size, is_ring: Bool) -> List<Place> {
  step = 10.0 * F64(position + 1)
  if not is_ring {
    return [vec2(step, 0.0), vec2(step, 200.0), vec2(step, 400.0)]
  }

  (near, far) = (200.0 + step, 400.0 - step)
  [vec2(near, near), vec2(near, far), vec2(far, far), vec2(far, near), vec2(near, near)]
}

// Returns the heights that stay written on a row of contours, which each had two labels.
fn kept_of(meters: [Int], crossed: [Size], rings: [Size] = []) -> List<Int> {
  row = List.filled_by(meters.size, i => Contour {
    level: meters[i] / 20,
    points: line_in_row(i, is_ring: rings.has(i)),
  })

  written = List.filled_by(2 * row.size, i => {
    Contour { level, points } = row[i / 2]
    Label { contour: i / 2, level, span: Segment { from: points[1], to: points[1] } }
  })

  crossings =
    crossed.map(i => Crossing { contour: i, level: row[i].level, place: row[i].points[1] })
  needed_labels(flat, row, written, crossings).map(label => 20 * label.level)
}

test "the contours between two heavy ones need no labels" {
  expect kept_of([500, 520, 540, 560, 580, 600], crossed: [1, 2, 3, 4]) == [500, 500, 600, 600]
}

test "past the last heavy contour the slope may turn, so the farthest crossing keeps one label" {
  last = each(620, 640)
  expect kept_of([500, 520, 540, 560, 580, 600, 620, last], crossed: [6, 7])
    == [500, 500, 600, 600, last]
  expect kept_of([500, 520, 540, 560, 580, 600, 620, 640, 660], crossed: [6, 7, 8])
    == [500, 500, 600, 600, 660]
}

test "a contour that no trail crosses may stay in doubt" {
  expect kept_of([500, 520, 540, 560, 580, 600, 620, 640], crossed: [6]) == [500, 500, 600, 600]
}

test "one heavy contour doesn't say which way is up, but a ring does" {
  expect kept_of([480, 500, 520, 540], crossed: [0, 1]) == [480, 500, 500]
  expect kept_of([480, 500, 520, 540], crossed: [0, 1, 2, 3], rings: [2, 3]) == [500, 500]
}

test "a map with no heavy contour keeps enough labels to count from" {
  expect kept_of([520, 540, 560], crossed: [0, 1, 2]) == [520, 560]
  expect kept_of([], crossed: []).is_empty()
}
