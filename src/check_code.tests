import vectors { vec2 }
import ./walks { profile_of, route_through }

data Parts { contours: List<Contour>, trails: List<Route>, profiles: List<Profile> }

fn Parts.code(self) -> CheckCode { of(@contours, @trails, @profiles) }

fn sample() -> Parts {
  Parts {
    contours: [
      Contour { level: 5, points: [vec2(0.0, 1.5), vec2(4.0, 2.25), vec2(8.0, 2.0)] },
      Contour { level: 6, points: [vec2(0.0, 9.0), vec2(4.0, 9.75), vec2(8.0, 11.0)] },
    ],
    trails: [route_through([(0, 0), (3, 4), (6, 0)]), route_through([(0, 7), (3, 11), (6, 7)])],
    profiles: [profile_of([95, 130]), profile_of([130, 95])],
  }
}

test "moving any point of a contour or a trail by a hundredth of a pixel changes the code" {
  var moved = sample()
  (line, point, nudge) = (each(0..2), each(0..3), each(vec2(0.01, 0.0), vec2(0.0, 0.01)))
  if each(true, false) {
    moved.contours[line].points[point] += nudge
  } else {
    moved.trails[line].waypoints[point].place += nudge
  }

  expect moved.code() != sample().code()
}

test "raising any height of a profile by a centimeter changes the code" {
  var raised = sample()
  position = each(0..2)
  var heights = raised.profiles[position].heights
  heights[each(0..heights.size)] += 1
  raised.profiles[position] = Profile.of(heights) else panic("it's readable")
  expect raised.code() != sample().code()
}

type Change =
  | raise_contour
  | move_point_to_next_contour
  | drop_contour
  | swap_trails
  | walk_backward
  | drop_trail
  | swap_letters
  | drop_profile

test "the code changes with a contour's height, and with the order and number of the parts" {
  var changed = sample()
  match each(Change.all) {
    :raise_contour => changed.contours[1].level += 1
    :move_point_to_next_contour => {
      point = changed.contours[0].points.remove(2)
      changed.contours[1].points.insert(0, point)
    }
    :drop_contour => changed.contours.truncate(1)
    :swap_trails => changed.trails.swap(0, 1)
    :walk_backward => changed.trails[0].waypoints.reverse()
    :drop_trail => changed.trails.truncate(1)
    :swap_letters => changed.profiles.swap(0, 1)
    :drop_profile => changed.profiles.truncate(1)
  }

  expect changed.code() != sample().code()
}

test "rounding that's too small to print leaves the code as it was" {
  var rounded = sample()
  rounded.trails[0].waypoints[0].place += vec2(-1e-9, 1e-9)
  expect rounded.code() == sample().code()
}

test "codes start with every digit, and keep a leading zero" {
  codes = List.filled_by(100, level => of([Contour { level, points: [] }], [], []))
  expect codes.all(code => code.size == 6)
  expect Set.of(codes.map(code => code[0])).size == 10
}
