// Made-up ground, and a check on its regions, for the tests of several modules.
import ./contours { Contour }
import ./regions { Sides }
import ./terrain { Terrain, interval }

// Half of these heights lie exactly on a level, and many are equal.
pub type HalfIntervals = Int where 0 <= it <= 8

pub fn rough_ground(nodes: [HalfIntervals; 16]) -> Terrain {
  Terrain(3, 3, (column, row) => nodes[4 * row + column] * interval / 2)
}

// Expects that each line adds a region, and that no region has borders that are two levels apart.
pub fn expect_sound_regions(lines: [Contour], sides: [Sides]) {
  var borders = Map<Size, List<Int>>()
  for i, pair in sides {
    for region in [pair.outer, pair.inner] {
      borders.get_or_insert(region, []).push(lines[i].level)
    }
  }

  expect lines.is_empty() or borders.keys().sorted() == List.filled_by(lines.size + 1, i => i)
  for _, levels in borders {
    expect levels.all(one => levels.all(other => one - other <= 1))
  }
}
