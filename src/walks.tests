// Made-up walks for the tests of several modules.
import vectors { vec2 }
import ./profile { Profile }
import ./route { Route, Waypoint }
import ./terrain { Height }

// Goes from each of these heights, in meters, to the next, a meter at a step.
pub fn walk(meters: [Int]) -> List<Height> {
  var heights: List<Height> = [meters[0] * 100], at = meters[0]
  for goal in meters[1..] {
    while at != goal {
      at += (goal - at).sign()
      heights.push(at * 100)
    }
  }

  heights
}

pub fn profile_of(meters: [Int]) -> Profile {
  Profile.of(walk(meters)) else panic("this walk should be readable")
}

// Each leg has to be a whole number of pixels long.
pub fn route_through(places: [(Int, Int)]) -> Route {
  var waypoints = List<Waypoint>(), distance = 0
  for i, (x, y) in places {
    if i > 0 {
      distance += ((x - places[i - 1].0).pow(2) + (y - places[i - 1].1).pow(2)).isqrt()
    }

    waypoints.push(Waypoint { place: vec2(F64(x), F64(y)), distance })
  }

  Route { waypoints }
}
