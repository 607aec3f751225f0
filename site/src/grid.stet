// The land is a grid with one neighbor in each cell. Cells are numbered in rows from the top left.

pub const width = 400
pub const height = 250
pub const population = width * height

pub type Column = Int where 0 <= it < width
pub type Row = Int where 0 <= it < height
pub type Cell = Int where 0 <= it < population

pub fn cell_at(column: Column, row: Row) -> Cell { row * width + column }

pub fn column_of(cell: Cell) -> Column { cell % width }

pub fn row_of(cell: Cell) -> Row { cell / width }
