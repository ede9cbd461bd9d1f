import vectors { vec2 }
import ./grounds { expect_sound_regions }
import ./terrain { interval }

test "a place is on its own piece of a contour" {
  points = [vec2(0.0, 51.0), vec2(25.0, 26.0), vec2(50.0, 1.0), vec2(75.0, 26.0), vec2(100.0, 51.0)]
  map = cut_at_frame(Terrain(25, 25, (_, _) => 0), [Contour { level: 1, points }])
  expect map.line_at(0, vec2(30.0, 21.0)) == 0 and map.line_at(0, vec2(70.0, 21.0)) == 1
}

// A cell is 4 pixels wide, so most of these contours come near the frame.
type Rise = Int where 0 <= it <= 6000

test "on rough ground, each piece adds a region, and none borders one that's two levels away" (
  nodes: [Rise; 25],
) {
  ground = Terrain(4, 4, (column, row) => interval + nodes[5 * row + column])
  map = cut_at_frame(ground, contours.trace(ground))
  expect_sound_regions(map.lines, map.sides)
}
