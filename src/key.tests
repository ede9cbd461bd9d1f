import random
import ./terrain { Terrain }

test "a strip holds its whole trail, which only ever runs from left to right" (seed: u64) {
  var rng = random.new(seed)
  course = route.zigzag(edit rng, Terrain(10, 10, (_, _) => 0))
  view = View.of(course, vec2(328.0, strip_height))
  places = course.places().map(place => view.place(place))
  expect places.all(place => 10.0 < place.x < 318.0 and 10.0 < place.y < strip_height - 10.0)
  expect places.is_sorted_by(place => place.x)
}

type Step = Int where 0 <= it <= 380

test "a fold's tag is near the fold, above the trail, and below the panel's heading" (
  seed: u64,
  from: Step,
) {
  var rng = random.new(seed)
  course = route.zigzag(edit rng, Terrain(10, 10, (_, _) => 0))
  size = vec2(328.0, strip_height)
  view = View.of(course, size)
  fold = Fold { landform: :valley, from, turn: from + 10, to: from + 20, rim: 1000 }
  middle = tag_place(course, fold, view, size)
  (low, high) = (middle - tag_size / 2.0, middle + tag_size / 2.0)
  expect low.x >= 0.0 and high.x <= size.x and strip_top + low.y >= 15.0
  expect (middle - view.place(course.place_at(fold.turn))).length() < 80.0
  for step in 0..=course.length() {
    place = view.place(course.place_at(step))
    expect place.x < low.x - 5.0 or place.x > high.x + 5.0 or place.y > high.y + 5.0
  }
}
