// Straight lines on the map.
import vectors { vec2 }
import ./terrain { Place }

// Returns a step of one pixel at this angle, in radians clockwise from the east.
pub fn direction(angle: F64) -> Place { vec2(angle.cos(), angle.sin()) }

pub data Segment { from: Place, to: Place }

// Returns the segments that join the points in order.
pub fn segments(points: [Place]) -> List<Segment> {
  var joined = List<Segment>()
  for i in 1..points.size { joined.push(Segment { from: points[i - 1], to: points[i] }) }
  joined
}

pub fn Segment.length(self) -> F64 { (@to - @from).length() }

// Returns how far along this segment the other one crosses it, from 0 to 1. A point that's exactly
// on a segment counts as being to one side, so a line that bends there is crossed only once.
pub fn Segment.crossing(self, other: Segment) -> F64? {
  if (@side(other.from) > 0.0) == (@side(other.to) > 0.0) { return none }
  before = other.side(@from)
  after = other.side(@to)
  if (before > 0.0) == (after > 0.0) { return none }
  before / (before - after)
}

fn Segment.side(self, place: Place) -> F64 { (@to - @from).cross(place - @from) }

pub fn Segment.distance_to(self, place: Place) -> F64 {
  along = @to - @from
  if along.length_squared() == 0.0 { return (place - @from).length() }
  fraction = ((place - @from).dot(along) / along.length_squared()).clamp(0.0, 1.0)
  (place - @from.mix(@to, fraction)).length()
}

// Returns the distance between the segments where they're closest.
pub fn Segment.gap(self, other: Segment) -> F64 {
  if @crossing(other) is not none { return 0.0 }
  min(
    min(@distance_to(other.from), @distance_to(other.to)),
    min(other.distance_to(@from), other.distance_to(@to)),
  )
}

// Whether the gap is less than this distance. It's quick for segments that are far apart.
pub inline fn Segment.is_within(self, other: Segment, distance: F64) -> Bool {
  past = other.from.min(other.to) - @from.max(@to)
  short = @from.min(@to) - other.from.max(other.to)
  past.x < distance
    and past.y < distance
    and short.x < distance
    and short.y < distance
    and @gap(other) < distance
}
