import vectors { vec2 }

const light = 1
const heavy = 5

fn line(level: Level, places: [(F64, F64)]) -> Contour {
  Contour { level, points: places.map(((x, y)) => vec2(x, y)) }
}

test "two lines need half a pixel of paper between their ink" {
  (one, other, needed) = each((light, light, 1.2), (light, heavy, 1.55), (heavy, heavy, 1.9))
  way = each(vec2(1.0, 0.0), vec2(0.0, 1.0), vec2(0.6, -0.8))
  spare = each(-0.01, 0.01)
  shift = way.perpendicular() * (needed + spare)
  lines = [
    Contour { level: one, points: [vec2(0.0, 0.0), way * 4.0] },
    Contour { level: other, points: [shift, shift + way * 4.0] },
  ]
  expect stays_apart(lines) == (spare > 0.0)
}

test "the tip of a spike can't touch the middle of another line's piece" {
  spike = line(light, [(0.0, 0.0), (4.0, 2.0), (0.0, 4.0)])
  expect not stays_apart([spike, line(light, [(4.63, -9.0), (4.63, 9.0)])])
  expect stays_apart([spike, line(light, [(5.3, -9.0), (5.3, 9.0)])])
}

test "a line can't come back to touch itself" {
  neck = each(0.6, 1.3)
  bottle = line(light, [(0.0, -4.0), (4.0, 0.0), (9.0, -4.0), (9.0, 5.0), (4.0, neck), (0.0, 5.0)])
  expect stays_apart([bottle]) == (neck > 1.2)
}

test "a line doesn't crowd itself at a bend, or where a loop closes" {
  corners = [(0.0, 0.0), (0.1, 0.0), (9.0, 0.0), (9.0, 0.1), (9.0, 9.0), (0.0, 0.1), (0.0, 0.0)]
  expect stays_apart([line(heavy, corners)])
  expect not stays_apart([line(heavy, corners[..6])])
}

type Tenths = Int where 0 <= it <= 120

test "the sweep finds what comparing every pair finds" (
  ends: [[Tenths; 4]; 3],
  are_heavy: [Bool; 3],
) {
  lines = List.filled_by(3, i => {
    at = ends[i].map(tenths => F64(tenths) / 10.0)
    line(if are_heavy[i] { heavy } else { light }, [(at[0], at[1]), (at[2], at[3])])
  })

  all = strokes(lines)
  expect stays_apart(lines) == all.all(one => all.all(other => not one.crowds(other)))
}
