import ./geometry
import ./mountain
import ./terrain { Place }
import ./walks { route_through }

test "a rise that's only made by a bend, at the head of a gully, isn't called a ridge" {
  var rng = random.new(27)
  ground = mountain.generate(edit rng)
  course = route_through([
    (167, 400),
    (153, 353),
    (219, 341),
    (212, 293),
    (271, 286),
    (269, 228),
    (321, 212),
    (329, 150),
  ])
  heights = List.filled_by(course.length() + 1, at => ground.height_at(course.place_at(at)))
  profile = Profile.of(heights) else panic("it's readable")
  expect not inversions(ground, course, profile).any(mistake => mistake.inverts(:ridge))
}

// The part of a contour between two places on it, closed by a straight line. On a loop it's the
// shorter way around.
fn cut_off(contour: Contour, one: Place, other: Place) -> Contour {
  pieces = geometry.segments(contour.points)
  ends = [one, other]
    .map(
      place => (
        pieces.find_min_by(piece => piece.distance_to(place)) else panic("it's there"),
        place,
      )
    )
    .sorted_by(end => end.0)
  ((first, from), (last, to)) = (ends[0], ends[1])
  points = if contour.is_loop() and 2 * (last - first) > pieces.size {
    [to].list() + contour.points[last + 1..].list() + contour.points[..=first].list() + [from, to]
  } else {
    [from].list() + contour.points[first + 1..=last].list() + [to, from]
  }

  Contour { ..contour, points }
}

test "on the map, a valley's contour bends around lower ground, and a ridge's around higher" {
  var rng = random.new(u64(each(0..20))), checked = 0
  ground = mountain.generate(edit rng)
  lines = contours.trace(ground)
  for _ in 0..routes_to_try {
    trail = try_trail(edit rng, ground, lines) else continue
    for fold in inversions(ground, trail.route, trail.profile)
        .filter_map(mistake => mistake.inverted) {
      next = trail.profile.steps.count(step => step <= fold.turn)
      (going_in, coming_out) = (trail.crossings[next - 1], trail.crossings[next])

      // Over a pass, the walk leaves one contour and meets another of the same height.
      if going_in.contour != coming_out.contour { continue }
      bend = cut_off(lines[going_in.contour], going_in.place, coming_out.place)
      expect bend.is_hollow() == (fold.landform is :valley)
      checked += 1
    }
  }

  expect checked > 0
}
