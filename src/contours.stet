// Traces contour lines over the terrain's triangles.
//
// The tracing uses whole hundredths of a pixel, which the SVG holds exactly, so no rounding can
// push one printed line across another.
part contours_spec, contours_proof, tracing_proof, meeting_proof

import vectors { vec2 }
import ./joining { Piece, Point, has_no_forks, never_returns, runs_along, share_no_point }
import ./terrain { Height, Level, Place, Terrain, cell_pixels, interval, level_below }

const ticks_per_pixel = 100
const cell_ticks = cell_pixels * ticks_per_pixel

// A line of equal height. On the page, the higher ground is to the left of its direction. It either
// runs from one edge of the map to another, or ends where it began.
pub data Contour { level: Level, points: List<Place> }

data Corner { column: u32, row: u32, height: Height }
data Triangle { a: Corner, b: Corner, c: Corner }

// Returns how far up an edge a level lies, out of `cell_ticks`.
fn ticks_up_edge(low: Height, high: Height, level: Level) -> Int {
  require low < level * interval <= high

  // A contour never runs through a node, where it could meet another of its own level.
  claim 0 < result < cell_ticks

  // It's within two ticks of where the ground has that height.
  claim (result * (high - low) - cell_ticks * (level * interval - low)).abs() <= 2 * (high - low)

  1 + (cell_ticks - 2) * (level * interval - low) / (high - low)
}

// Both triangles beside an edge get the same point, which is how their pieces are joined.
fn cut_edge(low: Corner, high: Corner, level: Level) -> Point {
  ticks = ticks_up_edge(low.height, high.height, level)
  Point {
    x: low.column * cell_ticks + (high.column - low.column) * ticks,
    y: low.row * cell_ticks + (high.row - low.row) * ticks,
  }
}

fn Corner.reaches(self, level: Level) -> Bool { @height >= level * interval }

// Returns where the level lies on the one edge that climbs to it, going from a to b to c to a.
fn climbing_cut(a: Corner, b: Corner, c: Corner, level: Level) -> Point {
  if not a.reaches(level) and b.reaches(level) { return cut_edge(a, b, level) }
  if not b.reaches(level) and c.reaches(level) { return cut_edge(b, c, level) }
  cut_edge(c, a, level)
}

fn cut_triangle(a: Corner, b: Corner, c: Corner, level: Level) -> Piece {
  proved require is_half_cell(a, b, c), passes_between(a, b, c, level)

  Piece { from: climbing_cut(a, b, c, level), to: climbing_cut(c, b, a, level) }
}

// Returns the levels that pass between a triangle's corners, from the lowest to the highest.
fn levels_between(a: Height, b: Height, c: Height) -> (Level, Level) {
  // No level is skipped, and none is made up.
  claim every level: Int {
    (result.0 <= level <= result.1) == (min(a, min(b, c)) < level * interval <= max(a, max(b, c)))
  }

  (level_below(min(a, min(b, c))) + 1, level_below(max(a, max(b, c))))
}

fn in_pixels(ticks: Int) -> F64 {
  claim if 0 <= ticks <= 1 << 42 { nearest_tick(result) == ticks }

  F64(ticks) / F64(ticks_per_pixel)
}

fn place(point: Point) -> Place {
  claim if is_in_range(point) { nearest_point(result) == point }

  vec2(in_pixels(point.x), in_pixels(point.y))
}

fn contour_through(line: [Point], level: Level) -> Contour {
  claim result.level == level
  claim if every point in line { is_in_range(point) } { printed(result) == line }

  Contour { level, points: line.map(place) }
}

fn corner(ground: Terrain, column: Int, row: Int) -> Corner {
  claim is_node(ground, result), result.column == column, result.row == row

  Corner { column: u32(column), row: u32(row), height: ground.node(column, row) }
}

fn add_pieces(edit pieces: Map<Level, List<Piece>>, a: Corner, b: Corner, c: Corner) {
  proved require is_half_cell(a, b, c)

  claim every level: Int {
    every piece: Piece {
      holds(pieces, level, piece)
        == (holds(old pieces, level, piece)
          or (passes_between(a, b, c, level) and piece == cut_triangle(a, b, c, level)))
    }
  }

  (lowest, highest) = levels_between(a.height, b.height, c.height)
  for level in lowest..highest + 1 {
    invariant every other: Int {
      every piece: Piece {
        holds(pieces, other, piece)
          == (holds(old pieces, other, piece)
            or (lowest <= other < level and piece == cut_triangle(a, b, c, other)))
      }
    }

    pieces.get_or_insert(level, []).push(cut_triangle(a, b, c, level))
  }
}

// Returns the pieces of each level.
fn cut_ground(ground: Terrain) -> Map<Level, List<Piece>> {
  claim has_only_pieces(ground, result), has_pieces_before(ground, result, 0, ground.rows)

  var pieces = Map<Level, List<Piece>>()
  for row in 0..ground.rows {
    for column in 0..ground.columns {
      invariant has_only_pieces(ground, pieces), has_pieces_before(ground, pieces, column, row)

      northwest = corner(ground, column, row)
      northeast = corner(ground, column + 1, row)
      southeast = corner(ground, column + 1, row + 1)
      southwest = corner(ground, column, row + 1)
      add_pieces(edit pieces, northwest, northeast, southeast)
      add_pieces(edit pieces, northwest, southeast, southwest)
    }
  }

  pieces
}

// Returns every contour, from the lowest to the highest.
pub fn trace(ground: Terrain) -> List<Contour> {
  claim never_cross_or_touch(result)
  claim are_traced(ground, result), skip_no_level(ground, result)

  pieces = cut_ground(ground)
  levels = pieces.keys().sorted()
  var contours = List<Contour>()
  for done, level in levels {
    invariant are_traced(ground, contours)
    invariant every contour in contours { levels[..done].has(contour.level) }
    invariant every earlier in levels[..done] {
      every piece in pieces[earlier] { is_drawn(contours, earlier, piece) }
    }

    added = join_level(proof_only(ground), level, pieces[level])
    proof level_is_added(ground, contours, added, level)
    contours.append(added)
  }

  proof contours_never_meet(ground, contours)
  contours
}

fn join_level(ground: ProofOnly<Terrain>, level: Level, pieces: [Piece]) -> List<Contour> {
  proved require every piece in pieces { is_piece(ground, level, piece) }

  claim are_traced(ground, result), every contour in result { contour.level == level }
  claim every piece in pieces { is_drawn(result, level, piece) }

  proof pieces_have_no_forks(ground, level, pieces)
  lines = joining.join(pieces)
  prove every line in lines {
    every point in line { is_in_range(point) }
  } by {
    line_is_in_range(ground, level, line)
  }

  contours = lines.map(line => contour_through(line, level))

  contours
}

pub fn Contour.is_loop(self) -> Bool { @points.first() == @points.last() }

// Whether this is a loop around lower ground, which on the page runs clockwise.
pub fn Contour.is_hollow(self) -> Bool {
  var area = 0.0
  for i in 1..@points.size { area += @points[i - 1].cross(@points[i]) }
  @is_loop() and area > 0.0
}

// Whether this is a loop that's too small to make out.
pub fn Contour.is_speck(self) -> Bool {
  @is_loop() and @points.all(point => (point - @points[0]).length() < 12.0)
}
