// The land is a grid with one neighbor in each cell. Cells are numbered in rows from the top left.
must only panic explicitly

import shading { Vec2, clamp, saturate, vec2 }

pub const width = 400
pub const height = 250
pub const population = width * height

pub type Column = Int where 0 <= it < width
pub type Row = Int where 0 <= it < height
pub type Cell = Int where 0 <= it < population

pub fn cell_at(column: Column, row: Row) -> Cell { row * width + column }

pub fn column_of(cell: Cell) -> Column {
  // The claims about walks measure by these three functions, so they have to agree.
  claim cell_at(result, row_of(cell)) == cell

  cell % width
}

pub fn row_of(cell: Cell) -> Row { cell / width }

pub type Heading = east | south | west | north

// These go clockwise, so that the next one is a turn to the right.
pub const headings: [Heading; 4] = [:east, :south, :west, :north]

pub spec fn Heading.is_level(self) -> Bool { self == :east or self == :west }

// How far one cell is from another in the direction of this heading, which may be negative.
pub spec fn progress(from: Cell, to: Cell, heading: Heading) -> Int {
  match heading {
    :east => column_of(to) - column_of(from)
    :west => column_of(from) - column_of(to)
    :south => row_of(to) - row_of(from)
    :north => row_of(from) - row_of(to)
  }
}

// The length of the shortest walk between two cells.
pub spec fn doors_between(a: Cell, b: Cell) -> Int {
  (column_of(a) - column_of(b)).abs() + (row_of(a) - row_of(b)).abs()
}

// A point where cells meet. Walls run from corner to corner.
pub data Corner { x: Int, y: Int } where 0 <= x <= width and 0 <= y <= height

// A rectangle of cells, which stops short of its `right` column and its `bottom` row.
pub data Area { left: Int, top: Int, right: Int, bottom: Int }

pub fn Area.has(self, cell: Cell) -> Bool {
  @left <= column_of(cell) < @right and @top <= row_of(cell) < @bottom
}

// The area that a round brush covers as it's dragged in a straight line. Places are measured in
// cells from the land's top left corner, and may be outside the land.
pub data Stroke { from: Vec2, to: Vec2, radius: F32 }

pub fn Stroke.dab(at: Vec2, radius: F32) -> Stroke { Stroke { from: at, to: at, radius } }

pub fn Stroke.covers(self, place: Vec2) -> Bool { distance_to_line(place, @from, @to) <= @radius }

// Every cell that the stroke might touch, and some that it doesn't.
pub fn Stroke.nearby_cells(self) -> List<Cell> {
  low = @from.min(@to) - (@radius + 1)
  high = @from.max(@to) + (@radius + 1)
  var cells = List<Cell>()
  for row in low.y.to_int_clamped(0, height)..high.y.to_int_clamped(0, height) {
    for column in low.x.to_int_clamped(0, width)..high.x.to_int_clamped(0, width) {
      cells.push(cell_at(column, row))
    }
  }

  cells
}

pub fn distance_to_line(place: Vec2, from: Vec2, to: Vec2) -> F32 {
  along = saturate((place - from).dot(to - from) / max((to - from).length_squared(), 1e-6))
  (place - from.mix(to, along)).length()
}

pub fn center_of(cell: Cell) -> Vec2 { vec2(F32(column_of(cell)), F32(row_of(cell))) + 0.5 }

pub fn nearest_corner(place: Vec2) -> Corner {
  Corner {
    x: (place.x + 0.5).to_int_clamped(0, width),
    y: (place.y + 0.5).to_int_clamped(0, height),
  }
}

// The corner that's nearest to where a line first touches the land. If a line misses the land, both
// of its ends give corners on the same side of the rim.
pub fn first_corner(from: Vec2, to: Vec2) -> Corner {
  part = max(part_before(from.x, to.x, F32(width)), part_before(from.y, to.y, F32(height)))
  nearest_corner(from + (to - from) * part)
}

// The part of the way from one number to another that's gone before it comes within 0..size.
fn part_before(from: F32, to: F32, size: F32) -> F32 {
  if from == to { return 0 }
  saturate((clamp(from, 0, size) - from) / (to - from))
}

pub fn Corner.place(self) -> Vec2 { vec2(F32(@x), F32(@y)) }

pub fn cell_under(place: Vec2) -> Cell? {
  cell_at(try Column.of(try place.x.floor().to_int()), try Row.of(try place.y.floor().to_int()))
}
