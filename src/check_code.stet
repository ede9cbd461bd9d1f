// Six digits that tell one finished puzzle from another, whatever made it and however it's drawn.
//
// Printed sheets carry these codes, so a change to how they're worked out would refuse them all.
import xxh
import ./contours { Contour }
import ./lineup
import ./profile { Profile }
import ./route { Route }
import ./terrain { Place, level_meters }

pub type CheckCode = Text
  where it.size == 6 and it.bytes.all(byte => byte.is_digit()), "has to be exactly six digits"

// Places count to a hundredth of a pixel, as they're printed.
fn hundredths(pixels: F64) -> Int {
  (pixels * 100.0).round().to_int() else panic("a place is on the map")
}

fn coordinates(places: [Place]) -> List<Int> {
  places.flat_map(place => [hundredths(place.x), hundredths(place.y)].list())
}

// Each part gives its size, so that no two puzzles run together into the same bytes.
fn add_part(edit bytes: List<u8>, name: Str, numbers: [Int]) {
  bytes.extend("{name} {numbers.size}:")
  for number in numbers { bytes.put_le_i64(number) }
}

// The trails and the profiles are in the sheet's order.
pub fn of(contours: [Contour], trails: [Route], profiles: [Profile]) -> CheckCode {
  var bytes = List<u8>()
  for contour in contours {
    add_part(edit bytes, "contour {level_meters(contour.level)}", coordinates(contour.points))
  }

  for trail in trails { add_part(edit bytes, "trail", coordinates(trail.places())) }
  for position, profile in profiles {
    add_part(edit bytes, "profile {lineup.letter(position)}", profile.heights)
  }

  Int(xxh.xxh64(bytes) % 1_000_000).zero_pad(6)
}
