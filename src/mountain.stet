// Makes up a mountainside: a summit with spurs and gullies running down from it, and a lower knoll.
import random { Rng }
import vectors { vec2 }
import ./chance { any_direction, between }
import ./geometry { direction }
import ./terrain { Place, Terrain, cell_pixels, max_height }

const columns = 182
const rows = 110

// Smooth noise from about -1 to 1, whose bumps are about 1 apart.
type Noise { slopes: List<Place> }

const noise_period = 32

fn Noise.new(edit rng: Rng) -> Noise {
  Noise { slopes: List.filled_by(noise_period * noise_period, _ => any_direction(edit rng)) }
}

fn Noise.at(self, place: Place) -> F64 {
  cell = place.map(x => x.floor())
  weight = (place - cell).map(t => t * t * t * (t * (t * 6.0 - 15.0) + 10.0))
  north = mix(@ramp(cell, place), @ramp(cell + vec2(1.0, 0.0), place), weight.x)
  south = mix(@ramp(cell + vec2(0.0, 1.0), place), @ramp(cell + 1.0, place), weight.x)
  1.5 * mix(north, south, weight.y)
}

fn Noise.ramp(self, node: Place, place: Place) -> F64 {
  column = node.x.to_int() else panic("noise is read near the map")
  row = node.y.to_int() else panic("noise is read near the map")
  slope = @slopes[row.floor_mod(noise_period) * noise_period + column.floor_mod(noise_period)]
  slope.dot(place - node)
}

fn mix(from: F64, to: F64, fraction: F64) -> F64 { from + (to - from) * fraction }

// Places are in pixels, and heights are in meters.
type Mountain {
  summit: Place,
  top: F64,
  fall_per_pixel: F64,
  knoll: Place,
  knoll_height: F64,
  bend_east: Noise,
  bend_south: Noise,
  gullies: Noise,
  bumps: Noise,
}

fn Mountain.new(edit rng: Rng) -> Mountain {
  size = vec2(F64(columns * cell_pixels), F64(rows * cell_pixels))
  summit = size * vec2(between(edit rng, 0.12, 0.88), between(edit rng, 0.12, 0.88))
  toward_middle = (size / 2.0 - summit).normalize_or_zero()
  Mountain {
    summit,
    top: between(edit rng, 1500.0, 3000.0),
    fall_per_pixel: between(edit rng, 0.62, 0.76),
    knoll: summit + toward_middle.rotate(direction(between(edit rng, -0.5, 0.5))) * 300.0,
    knoll_height: between(edit rng, 50.0, 100.0),
    bend_east: Noise(edit rng),
    bend_south: Noise(edit rng),
    gullies: Noise(edit rng),
    bumps: Noise(edit rng),
  }
}

fn Mountain.meters_at(self, place: Place) -> F64 {
  // Bending the map keeps the spurs from being straight.
  bent = place + 38.0 * vec2(@bend_east.at(place / 210.0), @bend_south.at(place / 210.0))
  outward = bent - @summit
  distance = (outward.length_squared() + 22.0 * 22.0).sqrt()

  // This noise changes quickly around the summit and slowly away from it, so gullies run downhill.
  // They lie where it's zero, and deepen as they go.
  across = @gullies.at(outward * (distance.pow(0.3) * 0.3 / distance) + 0.5)
  spur = (across * across + 0.012).sqrt() * 150.0 * (distance / 240.0).tanh()

  peak = 70.0 * (-distance / 110.0).exp()
  knoll = @knoll_height * (-(bent - @knoll).length_squared() / (80.0 * 80.0)).exp()
  bumps = 13.0 * @bumps.at(place / 120.0) + 2.0 * @bumps.at(place / 41.0 + 11.0)
  @top - @fall_per_pixel * distance + peak + spur + knoll + bumps
}

pub fn generate(edit rng: Rng) -> Terrain {
  mountain = Mountain(edit rng)
  Terrain(columns, rows, (column, row) => {
    meters = mountain.meters_at(vec2(F64(column * cell_pixels), F64(row * cell_pixels)))
    (meters * 100.0).round().to_int(0, max_height) else panic("a mountain is from 0 to 6,000 m")
  })
}
