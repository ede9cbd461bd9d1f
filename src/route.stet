// The course of a trail across the map.
import random { Rng }
import vectors { vec2 }
import ./chance { any_direction, between }
import ./geometry { Segment, direction, segments }
import ./terrain { Place, Terrain }

// Every trail is this many pixels long, so that its length doesn't give its profile away.
pub const trail_length = 400

// `distance` is how many pixels the walk has gone by then.
pub data Waypoint { place: Place, distance: Int }

// The start, the bends and the finish.
pub data Route { waypoints: List<Waypoint> }

// Returns a zigzag whose middle is somewhere on the map. Its ends may not be.
pub fn zigzag(edit rng: Rng, ground: Terrain) -> Route {
  heading = any_direction(edit rng)
  leg_count = rng.between(5, 7)
  var side = if rng.chance(0.5) { 1.0 } else { -1.0 }
  var last = Waypoint { place: vec2(0.0, 0.0), distance: 0 }
  var waypoints: List<Waypoint> = [last]
  for leg in 1..=leg_count {
    shift = if leg < leg_count { rng.between(-12, 12) } else { 0 }
    distance = leg * trail_length / leg_count + shift
    way = heading.rotate(direction(side * between(edit rng, 0.5, 0.95)))
    last = Waypoint { place: last.place + way * F64(distance - last.distance), distance }
    waypoints.push(last)
    side = -side
  }

  middle = vec2(ground.width() * rng.float(), ground.depth() * rng.float())
  for edit waypoint in waypoints { waypoint.place += middle - last.place / 2.0 }
  Route { waypoints }
}

pub fn Route.places(self) -> List<Place> { @waypoints.map(waypoint => waypoint.place) }
pub fn Route.legs(self) -> List<Segment> { segments(@places()) }
pub fn Route.start(self) -> Place { @waypoints[0].place }
pub fn Route.finish(self) -> Place { @waypoints[@waypoints.size - 1].place }
pub fn Route.length(self) -> Int { @waypoints[@waypoints.size - 1].distance }

// The direction of the first leg.
pub fn Route.setting_off(self) -> Place { (@waypoints[1].place - @start()).normalize_or_zero() }

pub fn Route.place_at(self, distance: Int) -> Place {
  require 0 <= distance <= @length()

  next = 1 + @waypoints[1..].partition_point(waypoint => waypoint.distance < distance)
  from = @waypoints[next - 1]
  to = @waypoints[next]
  from.place.mix(to.place, F64(distance - from.distance) / F64(to.distance - from.distance))
}

// Returns the line that the route follows between two distances along it.
pub fn Route.stretch(self, from: Int, to: Int) -> List<Place> {
  bends = @waypoints.filter(waypoint => from < waypoint.distance < to)
  [@place_at(from)].list() + bends.map(bend => bend.place) + [@place_at(to)]
}

// The middle of the trail's name, which is written behind its start.
pub fn Route.name_place(self) -> Place { @start() - @setting_off() * vec2(29.0, 21.0) }

// The lines that other things on the map have to stay away from: the legs, and the name.
pub fn Route.footprint(self) -> List<Segment> {
  half_name = vec2(11.0, 0.0)
  @legs() + [Segment { from: @name_place() - half_name, to: @name_place() + half_name }]
}

pub fn Route.fits_on(self, ground: Terrain) -> Bool {
  @footprint()
    .all(part => ground.has(part.from, margin: 12.0) and ground.has(part.to, margin: 12.0))
}

pub fn Route.stays_clear_of(self, other: Route) -> Bool {
  others = other.footprint()
  @footprint().all(part => others.all(other_part => not part.is_within(other_part, 21.0)))
}
