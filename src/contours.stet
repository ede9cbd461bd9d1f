// Traces contour lines over the terrain's triangles.
//
// The tracing uses whole hundredths of a pixel, which the SVG holds exactly, so no rounding can
// push one printed line across another.
part contours_proof

import vectors { vec2 }
import ./terrain { Height, Level, Place, Terrain, cell_pixels, interval, level_below }

const ticks_per_pixel = 100
const cell_ticks = cell_pixels * ticks_per_pixel

// A line of equal height. On the page, the higher ground is to the left of its direction. It either
// runs from one edge of the map to another, or ends where it began.
pub data Contour { level: Level, points: List<Place> }

data Point { x: Int, y: Int }
data Corner { column: u32, row: u32, height: Height }

// The part of a contour that's in one triangle.
data Piece { from: Point, to: Point }

// Returns how far up an edge a level lies, out of `cell_ticks`.
fn ticks_up_edge(low: Height, high: Height, level: Level) -> Int {
  require low < level * interval <= high

  // A contour never runs through a node, where it could meet another of its own level.
  claim 0 < result < cell_ticks

  1 + (cell_ticks - 2) * (level * interval - low) / (high - low)
}

// Both triangles beside an edge get the same point, which is how their pieces are joined.
fn cut_edge(low: Corner, high: Corner, level: Level) -> Point {
  ticks = ticks_up_edge(low.height, high.height, level)
  Point {
    x: low.column * cell_ticks + (high.column - low.column) * ticks,
    y: low.row * cell_ticks + (high.row - low.row) * ticks,
  }
}

fn Corner.reaches(self, level: Level) -> Bool { @height >= level * interval }

// Returns where the level lies on the one edge that climbs to it, going from a to b to c to a.
fn climbing_cut(a: Corner, b: Corner, c: Corner, level: Level) -> Point {
  if not a.reaches(level) and b.reaches(level) { return cut_edge(a, b, level) }
  if not b.reaches(level) and c.reaches(level) { return cut_edge(b, c, level) }
  cut_edge(c, a, level)
}

fn cut_triangle(a: Corner, b: Corner, c: Corner, level: Level) -> Piece {
  proved require is_half_cell(a, b, c), passes_between(a, b, c, level)

  Piece { from: climbing_cut(a, b, c, level), to: climbing_cut(c, b, a, level) }
}

// The corners go clockwise from the cell's northwest.
spec fn is_half_cell(a: Corner, b: Corner, c: Corner) -> Bool {
  (is_offset(a, b, 1, 0) and is_offset(a, c, 1, 1))
    or (is_offset(a, b, 1, 1) and is_offset(a, c, 0, 1))
}

spec fn is_offset(from: Corner, to: Corner, east: Int, south: Int) -> Bool {
  to.column == from.column + east and to.row == from.row + south
}

spec fn passes_between(a: Corner, b: Corner, c: Corner, level: Level) -> Bool {
  min(a.height, min(b.height, c.height))
    < level * interval
    <= max(a.height, max(b.height, c.height))
}

// Returns the levels that pass between a triangle's corners, from the lowest to the highest.
fn levels_between(a: Height, b: Height, c: Height) -> (Level, Level) {
  // No level is skipped, and none is made up.
  claim every level: Int {
    (result.0 <= level <= result.1) == (min(a, min(b, c)) < level * interval <= max(a, max(b, c)))
  }

  (level_below(min(a, min(b, c))) + 1, level_below(max(a, max(b, c))))
}

fn Point.place(self) -> Place { vec2(F64(@x), F64(@y)) / F64(ticks_per_pixel) }

// Follows pieces from `start`, and removes them, until the line leaves the map or closes.
fn follow(edit next: Map<Point, Point>, start: Point) -> List<Place> {
  var points: List<Place> = [start.place()], at = start
  while next.swap_remove(at) is some(to) {
    points.push(to.place())
    at = to
  }

  points
}

fn join_pieces(level: Level, pieces: [Piece]) -> List<Contour> {
  var next = Map.of(pieces, piece => (piece.from, piece.to)), contours = List<Contour>()
  ends = Set.of(pieces.map(piece => piece.to))

  // Lines that come in from the map's edge go first, so that all that's left is loops.
  for piece in pieces.filter(piece => not ends.has(piece.from)) + pieces.list() {
    if next.has(piece.from) {
      contours.push(Contour { level, points: follow(edit next, piece.from) })
    }
  }

  contours
}

fn corner(ground: Terrain, column: Int, row: Int) -> Corner {
  Corner { column: u32(column), row: u32(row), height: ground.node(column, row) }
}

// Returns every contour, from the lowest to the highest.
pub fn trace(ground: Terrain) -> List<Contour> {
  var pieces = Map<Level, List<Piece>>()
  for row in 0..ground.rows {
    for column in 0..ground.columns {
      northwest = corner(ground, column, row)
      northeast = corner(ground, column + 1, row)
      southeast = corner(ground, column + 1, row + 1)
      southwest = corner(ground, column, row + 1)
      for (a, b, c) in [(northwest, northeast, southeast), (northwest, southeast, southwest)] {
        (lowest, highest) = levels_between(a.height, b.height, c.height)
        for level in lowest..=highest {
          pieces.get_or_insert(level, []).push(cut_triangle(a, b, c, level))
        }
      }
    }
  }

  pieces.keys().sorted().flat_map(level => join_pieces(level, pieces[level]))
}

pub fn Contour.is_loop(self) -> Bool { @points.first() == @points.last() }

// Whether this is a loop around lower ground, which on the page runs clockwise.
pub fn Contour.is_hollow(self) -> Bool {
  var area = 0.0
  for i in 1..@points.size { area += @points[i - 1].cross(@points[i]) }
  @is_loop() and area > 0.0
}

// Whether this is a loop that's too small to make out.
pub fn Contour.is_speck(self) -> Bool {
  @is_loop() and @points.all(point => (point - @points[0]).length() < 12.0)
}
