import ./walks { route_through }

test "a zigzag turns left and right in turn, and is always the same length" (seed: u64) {
  var rng = random.new(seed)
  route = zigzag(edit rng, Terrain(10, 10, (_, _) => 0))
  legs = route.legs().map(leg => leg.to - leg.from)
  expect route.length() == trail_length
  expect legs.sum(leg => leg.length()).is_near(F64(trail_length), 0.001)
  for i in 2..legs.size {
    expect legs[i - 2].cross(legs[i - 1]) * legs[i - 1].cross(legs[i]) < 0.0
  }
}

test "a place is found by how far along the route it is" {
  route = route_through([(0, 0), (8, 0), (8, 4)])
  expect route.place_at(0) == vec2(0.0, 0.0)
  expect route.place_at(8) == vec2(8.0, 0.0)
  expect route.place_at(9) == vec2(8.0, 1.0)
  expect route.place_at(12) == vec2(8.0, 4.0)
}

test "a route's name needs room too" {
  ground = Terrain(50, 50, (_, _) => 0)
  expect route_through([(100, 50), (20, 50)]).fits_on(ground)
  expect not route_through([(20, 50), (100, 50)]).fits_on(ground)

  north_south = route_through([(50, 0), (50, 100)])
  expect route_through([(180, 50), (100, 50)]).stays_clear_of(north_south)
  expect not route_through([(100, 50), (180, 50)]).stays_clear_of(north_south)
}

test "a stretch keeps the bends between its ends" {
  course = route_through([(0, 0), (10, 0), (10, 10), (20, 10)])
  expect course.stretch(5, 25) == route_through([(5, 0), (10, 0), (10, 10), (15, 10)]).places()
  expect course.stretch(10, 15) == route_through([(10, 0), (10, 5)]).places()
}
