import vectors { vec2 }
import ./geometry { Segment, segments }
import ./grounds { HalfIntervals, rough_ground }
import ./terrain { cell_pixels }

fn is_inside_odd(outlines: [List<Place>], place: Place) -> Bool {
  ray = Segment { from: place, to: vec2(-1000.0, 617.0) }
  edges = outlines.flat_map(outline => segments(outline + [outline[0]]))
  edges.count(edge => ray.crossing(edge) is not none) % 2 == 1
}

test "on rough ground, a tint covers just the nodes that reach its level" (
  nodes: [HalfIntervals; 16],
) {
  ground = rough_ground(nodes)
  lines = contours.trace(ground)
  for level in 0..=5 {
    outlines = ground_above(ground, lines, level)
    for i, height in nodes {
      node = vec2(F64(i % 4 * cell_pixels), F64(i / 4 * cell_pixels))
      just_inside = node.mix(vec2(6.0, 6.0), 0.0001)
      expect is_inside_odd(outlines, just_inside) == (height >= 2 * level)
    }
  }
}

test "each band is darker than the one below, on maps of up to 60 bands" {
  top = each(1..60)
  for band in 1..=top {
    (below, above) = (color(band - 1, top), color(band, top))
    expect above.size == 7
    expect [1, 3, 5].all(at => above[at..at + 2] <= below[at..at + 2])
    expect above[3..5] < below[3..5] and above[5..7] < below[5..7]
  }
}
