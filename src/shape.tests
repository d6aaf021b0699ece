const three_by_two = Shape { width: 3, height: 2 }

test "cells are numbered row by row" {
  expect three_by_two.cell_count() == 6
  expect three_by_two.cell(2, 0) == 2 and three_by_two.cell(0, 1) == 3
  expect (three_by_two.column_of(5), three_by_two.row_of(5)) == (2, 1)
}

test "the cells near one stop at the grid's edges" {
  expect three_by_two.cells_near(2, 1) == [1, 2, 4, 5]
  expect three_by_two.cells_near(3, 2) == [0, 1, 2, 3, 4, 5]
}
