import random
import ./terrain { Terrain }

test "a strip holds its whole trail, which only ever runs from left to right" (seed: u64) {
  var rng = random.new(seed)
  course = route.zigzag(edit rng, Terrain(10, 10, (_, _) => 0))
  view = View.of(course, vec2(328.0, strip_height))
  places = course.places().map(place => view.place(place))
  expect places.all(place => 10.0 < place.x < 318.0 and 10.0 < place.y < strip_height - 10.0)
  expect places.is_sorted_by(place => place.x)
}
