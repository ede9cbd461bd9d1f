import vectors { vec2 }
import ./walks { profile_of, route_through }

// A ridge that runs north to south at x = 100, with contours at x = 10, 30 and so on.
fn ridge() -> Terrain {
  Terrain(50, 50, (column, _) => 11_000 - 400 * (column - 25).abs())
}

fn survey(ground: Terrain, places: [(Int, Int)]) -> Trail? {
  route = route_through(places)
  Trail.of(route, try measure(route, ground), contours.trace(ground))
}

test "a trail over a ridge crosses the same contours on the map and in its profile" {
  trail = survey(ridge(), [(60, 20), (60, 40), (140, 100), (140, 120)]) else panic("it's readable")
  expect trail.profile.levels == [4, 5, 5, 4]
  for i, (x, y) in [(70.0, 47.5), (90.0, 62.5), (110.0, 77.5), (130.0, 92.5)] {
    expect (trail.crossings[i].place - vec2(x, y)).length() < 0.05
  }
}

test "a crossing right beside the start is refused" {
  expect survey(ridge(), [(60, 20), (140, 20), (140, 40)]) is none
}

test "a trail that runs beside a contour is refused, even if its height is clear" {
  // There's a contour at x = 42 on this short, steep bank.
  bank = Terrain(30, 30, (column, _) => if column <= 10 { 1000 } else { 3000 })
  expect survey(bank, [(40, 20), (40, 80)]) is none
  expect survey(bank, [(38, 20), (38, 80)]) is not none
}

test "a profile that isn't the route's is refused" {
  route = route_through([(60, 20), (140, 20)])
  lines = contours.trace(ridge())
  expect Trail.of(route, profile_of([70, 110, 70]), lines) is not none
  expect Trail.of(route, profile_of([70, 110, 90]), lines) is none
}
