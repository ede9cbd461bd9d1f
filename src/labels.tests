import random
import vectors { vec2 }
import ./mountain

// Straight contours that run north to south, this many pixels apart.
fn slope(spacing: Int, rows: Int) -> Terrain {
  Terrain(20, rows, (column, _) => 1000 + column * 8000 / spacing)
}

fn labels_on(ground: Terrain, obstacles: [Segment] = []) -> List<Label> {
  place(ground, contours.trace(ground), obstacles)
}

test "each label lies on its own contour, and none is near the edge" {
  labels = labels_on(slope(20, 30))
  expect labels.map(label => label.level) == [2, 3]
  for label in labels {
    expect label.span.from.x.is_near(F64(20 * label.level - 10), 0.02)
  }
}

test "a long contour is labeled more than once" {
  expect labels_on(slope(40, 110)).map(label => label.level) == [1, 1, 2, 2]
}

test "crowded contours get no labels" { expect labels_on(slope(4, 30)).is_empty() }

test "labels keep away from a trail" {
  trail = Segment { from: vec2(20.0, 0.0), to: vec2(20.0, 120.0) }
  expect labels_on(slope(40, 30), [trail]).map(label => label.level) == [2]
}

test "a label doesn't blank out the far side of a hairpin" {
  var rng = random.new(448)
  ground = mountain.generate(edit rng)
  lines = contours.trace(ground)
  far_side = vec2(340.0, 79.15)
  expect lines.any(contour => contour.points.has(far_side))
  expect place(ground, lines, []).all(label => label.span.distance_to(far_side) > 3.0)
}

// How much of the contours lies under a label, which blanks out 3 pixels on each side of its span.
fn hidden_length(span: Segment, lines: [Contour]) -> F64 {
  way = (span.to - span.from) / span.length()
  var hidden = 0.0
  for piece in lines.flat_map(contour => geometry.segments(contour.points)) {
    if not piece.is_within(span, 3.0) { continue }
    for tenth in 0..10 {
      offset = piece.from.mix(piece.to, (F64(tenth) + 0.5) / 10.0) - span.from
      if 0.0 < way.dot(offset) < span.length() and way.cross(offset).abs() < 3.0 {
        hidden += piece.length() / 10.0
      }
    }
  }

  hidden
}

test "a label takes the place of about its own length of line, and no more" {
  var rng = random.new(u64(each(0..400)))
  ground = mountain.generate(edit rng)
  lines = contours.trace(ground)
  for label in place(ground, lines, []) {
    expect 0.9 < hidden_length(label.span, lines) / label.span.length() < 1.15
  }
}
