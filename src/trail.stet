// Surveys a route twice, once over the ground and once over the drawn contours.
import ./contours { Contour }
import ./geometry { Segment }
import ./profile { Profile, is_close_call }
import ./route { Route }
import ./terrain { Height, Level, Place, Terrain }

// In pixels, how far a crossing has to be from the next one and from the trail's ends.
const crossing_spacing = 13.0

// A contour may only come this near to a trail if it's within `crossing_reach` of crossing it.
// Otherwise a reader couldn't tell whether the two meet.
const graze_distance = 3.0
const crossing_reach = 8.0

// `contour` is a position in the map's list of contours.
pub data Crossing { contour: Size, level: Level, place: Place }

pub type Trail {
  pub readonly route: Route,
  pub readonly crossings: List<Crossing>,  // as the map shows them, from the start
  pub readonly profile: Profile,
}
  claim @crossings.map(crossing => crossing.level) == @profile.levels

// A piece of a contour that's near a leg.
data Approach { contour: Size, piece: Segment }

fn approaches(leg: Segment, contours: [Contour]) -> List<Approach> {
  var near = List<Approach>()
  for index, contour in contours {
    for i in 1..contour.points.size {
      piece = Segment { from: contour.points[i - 1], to: contour.points[i] }
      if leg.is_within(piece, graze_distance) { near.push(Approach { contour: index, piece }) }
    }
  }

  near
}

// Returns the crossings that a reader would see, or none if a contour grazes the route.
fn read_map(route: Route, contours: [Contour]) -> List<Crossing>? {
  var crossings = List<Crossing>(), near = List<Approach>()
  for leg in route.legs() {
    near_leg = approaches(leg, contours)
    cuts = near_leg.filter_map(
      approach => leg.crossing(approach.piece).map(at => (at, approach.contour))
    )
    for (at, contour) in cuts.sorted_by(cut => cut.0) {
      place = leg.from.mix(leg.to, at)
      crossings.push(Crossing { contour, level: contours[contour].level, place })
    }

    near.append(near_leg)
  }

  if near.all(approach => crossings.any(crossing => approach.leads_to(crossing))) {
    crossings
  } else {
    none
  }
}

fn Approach.leads_to(self, crossing: Crossing) -> Bool {
  @contour == crossing.contour and @piece.distance_to(crossing.place) <= crossing_reach
}

fn is_spread_out(route: Route, places: [Place]) -> Bool {
  stops = [route.start()].list() + places.list() + [route.finish()]
  geometry.segments(stops).all(gap => gap.length() >= crossing_spacing)
}

fn height_along(route: Route, ground: Terrain, distance: Int) -> Height {
  ground.height_at(route.place_at(distance))
}

// Returns the route's profile, or none if its crossings are crowded or too close to call.
pub fn measure(route: Route, ground: Terrain) -> Profile? {
  // Most routes have a close call at an end or a bend, which is quick to find.
  for waypoint in route.waypoints {
    if is_close_call(waypoint.distance, route.length(), at => height_along(route, ground, at)) {
      return none
    }
  }

  heights = List.filled_by(route.length() + 1, at => height_along(route, ground, at))
  profile = try Profile.of(heights)
  if is_spread_out(route, profile.steps.map(step => route.place_at(step))) { profile } else { none }
}

// Returns none unless the map plainly shows the same crossings as the profile.
pub fn Trail.of(take route: Route, take profile: Profile, contours: [Contour]) -> Trail? {
  crossings = try read_map(route, contours)
  if crossings.map(crossing => crossing.level) != profile.levels { return none }
  Trail { route, crossings, profile }
}
