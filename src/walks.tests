// Made-up walks for the tests of several modules.
import ./profile { Profile }
import ./terrain { Height }

// Goes from each of these heights, in meters, to the next, a meter at a step.
pub fn walk(meters: [Int]) -> List<Height> {
  var heights: List<Height> = [meters[0] * 100], at = meters[0]
  for goal in meters[1..] {
    while at != goal {
      at += (goal - at).sign()
      heights.push(at * 100)
    }
  }

  heights
}

pub fn profile_of(meters: [Int]) -> Profile {
  Profile.of(walk(meters)) else panic("this walk should be readable")
}
