fn segment(x1: F64, y1: F64, x2: F64, y2: F64) -> Segment {
  Segment { from: vec2(x1, y1), to: vec2(x2, y2) }
}

const east = segment(0.0, 0.0, 8.0, 0.0)

expect east.crossing(segment(2.0, -1.0, 2.0, 3.0)) == 0.25
expect east.crossing(segment(9.0, -1.0, 9.0, 3.0)) is none
expect east.crossing(segment(0.0, 1.0, 8.0, 1.0)) is none

expect east.gap(segment(2.0, -1.0, 2.0, 3.0)) == 0.0
expect east.gap(segment(2.0, 1.0, 2.0, 3.0)) == 1.0
expect east.gap(segment(11.0, 4.0, 11.0, 4.0)) == 5.0

test "a line that bends exactly on a segment crosses it once" {
  bent = segments([vec2(1.0, -1.0), vec2(2.0, 0.0), vec2(1.0, 1.0)])
  expect bent.filter_map(part => east.crossing(part)) == [0.25]
}

type Coordinate = Int where 0 <= it <= 9

test "the quick test of a gap agrees with measuring it" (ends: [Coordinate; 8], whole: Coordinate) {
  one = segment(F64(ends[0]), F64(ends[1]), F64(ends[2]), F64(ends[3]))
  other = segment(F64(ends[4]), F64(ends[5]), F64(ends[6]), F64(ends[7]))
  distance = F64(whole) + 0.125
  expect one.is_within(other, distance) == (one.gap(other) < distance)
}
