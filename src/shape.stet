// The size of an upright grid, whose cells are numbered row by row from 0.
import ./grid { Side }

pub data Shape { width: Side, height: Side }

pub fn Shape.text(self) -> Text { "{@width} wide by {@height} high" }

pub fn Shape.cell_count(self) -> Size { @width * @height }

pub fn Shape.cell(self, column: Size, row: Size) -> Size { row * @width + column }

pub fn Shape.column_of(self, cell: Size) -> Size { cell % @width }

pub fn Shape.row_of(self, cell: Size) -> Size { cell / @width }

// Returns the cells that are at most `reach` columns and rows from this one.
pub fn Shape.cells_near(self, cell: Size, reach: Size) -> List<Size> {
  (column, row) = (@column_of(cell), @row_of(cell))
  var cells = List<Size>()
  for y in max(row - reach, 0)..min(row + reach + 1, @height) {
    for x in max(column - reach, 0)..min(column + reach + 1, @width) { cells.push(@cell(x, y)) }
  }

  cells
}
