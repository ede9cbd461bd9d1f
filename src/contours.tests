import ./geometry { segments }
import ./grounds { HalfIntervals, rough_ground }
import ./svg
import ./terrain { max_height }

// A cone of square rings around the middle of a 4 by 4 map.
fn pyramid(middle: Int, rise_per_ring: Int) -> Terrain {
  Terrain(4, 4, (column, row) => middle + rise_per_ring * max((column - 2).abs(), (row - 2).abs()))
}

test "a slope has a straight line for each level, with the high ground on its left" {
  contours = trace(Terrain(2, 2, (column, _) => 1000 + 2000 * column))
  expect contours.map(contour => contour.level) == [1, 2]
  expect contours[0].points.first() == vec2(2.0, 0.0)
  expect contours[0].points.last() == vec2(2.0, 8.0)
  expect contours[1].points.all(point => point.x == 6.0)
}

test "a hill and a hollow are both loops, and can be told apart" {
  hill = trace(pyramid(5000, -2000))
  expect hill.size == 2 and hill.all(ring => ring.is_loop() and not ring.is_hollow())
  pit = trace(pyramid(1000, 2000))
  expect pit.size == 2 and pit.all(ring => ring.is_hollow())
}

test "flat ground has no contours, even at exactly a level" {
  expect trace(Terrain(2, 2, (_, _) => interval)).is_empty()
}

fn expect_sound_contours(ground: Terrain) {
  contours = trace(ground)
  for i, contour in contours {
    ends = [contour.points[0], contour.points[contour.points.size - 1]]
    expect contour.is_loop() or ends.all(end => not ground.has(end, margin: 0.001))
    for other in contours[..i] {
      for part in segments(contour.points) {
        expect segments(other.points).all(other_part => part.gap(other_part) > 0.0)
      }
    }
  }

  // Going from node to node crosses each level between them once.
  for row in 1..ground.rows {
    for column in 0..ground.columns {
      x = F64(column * cell_pixels)
      y = F64(row * cell_pixels)
      crossed = contours.flat_map(contour => {
        contour.points[1..]
          .filter(point => point.y == y and x < point.x < x + F64(cell_pixels))
          .map(_ => contour.level)
      })

      west = ground.node(column, row)
      east = ground.node(column + 1, row)
      var expected = List<Int>()
      for level in 0..=max_height / interval {
        if (west < level * interval) != (east < level * interval) { expected.push(level) }
      }

      expect crossed == expected
    }
  }
}

test "on rough ground, contours don't touch, stop short or go missing" (
  nodes: [HalfIntervals; 16],
) {
  expect_sound_contours(rough_ground(nodes))
}

test "contours stay apart on the steepest cliff" {
  expect_sound_contours(Terrain(1, 2, (column, row) => {
    if column == 0 and row == 1 { max_height } else { 0 }
  }))
}

test "a tiny loop is a speck" {
  expect trace(pyramid(5000, -2000)).map(ring => ring.is_speck()) == [false, true]
}

test "the SVG holds every hundredth of a pixel on the page exactly" {
  for ticks in 0..=80_000 {
    expect svg.number(in_pixels(ticks))
      == "{ticks / 100}.{(ticks % 100).zero_pad(2)}".without_trailing_zeros()
  }
}
