// The ground: a height at each node of a square grid, with two flat triangles in each cell.
//
// Places are in map pixels, with x to the east and y to the south.
import vectors { Vec2 }

pub type Place = Vec2<F64>

// Heights are in centimeters above the sea.
pub const max_height = 600_000
pub type Height = Int where 0 <= it <= max_height

// The height between neighboring contours, which is 20 m.
pub const interval = 2000

// Contours are numbered from the sea, so level n lies at n intervals.
pub type Level = Int

pub const cell_pixels = 4
pub const meters_per_pixel = 5

// Returns the highest level that's at or below this height.
pub fn level_below(height: Height) -> Level {
  claim result * interval <= height < (result + 1) * interval

  height / interval
}

pub fn level_meters(level: Level) -> Int { level * interval / 100 }

pub type Terrain {
  pub readonly columns: Int,  // of cells, so there's one more column of nodes
  pub readonly rows: Int,
  heights: List<Height>,
}

pub spec fn Terrain.height_of_node(self, column: Int, row: Int) -> Int {
  @heights.get(row * (@columns + 1) + column) else 0
}

pub fn Terrain.new(columns: Int, rows: Int, height_of: fn(Int, Int) -> Height) -> Terrain {
  require columns > 0, rows > 0

  var heights = List<Height>()
  for row in 0..=rows {
    for column in 0..=columns { heights.push(height_of(column, row)) }
  }

  Terrain { columns, rows, heights }
}

pub fn Terrain.width(self) -> F64 { F64(@columns * cell_pixels) }
pub fn Terrain.depth(self) -> F64 { F64(@rows * cell_pixels) }

// Whether the place is on the map, and at least `margin` pixels from its edges.
pub fn Terrain.has(self, place: Place, margin: F64 = 0.0) -> Bool {
  margin <= place.x <= @width() - margin and margin <= place.y <= @depth() - margin
}

pub fn Terrain.node(self, column: Int, row: Int) -> Height {
  require 0 <= column <= @columns, 0 <= row <= @rows

  claim result == @height_of_node(column, row)

  @heights[row * (@columns + 1) + column]
}

// Each cell is split from its northwest corner to its southeast one. Contours are traced over the
// same triangles, so they agree with these heights.
pub fn Terrain.height_at(self, place: Place) -> Height {
  require @has(place)

  grid = place / F64(cell_pixels)

  // The far edges belong to the last cells.
  column = grid.x.floor().to_int_clamped(0, @columns - 1)
  row = grid.y.floor().to_int_clamped(0, @rows - 1)
  east = grid.x - F64(column)
  south = grid.y - F64(row)

  side = if east >= south { @node(column + 1, row) } else { @node(column, row + 1) }
  height = F64(@node(column, row)) * (1.0 - max(east, south))
    + F64(side) * (east - south).abs()
    + F64(@node(column + 1, row + 1)) * min(east, south)
  height.round().to_int(0, max_height) else panic("a blend of heights lies between them")
}
