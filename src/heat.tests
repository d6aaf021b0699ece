import ./samples { grid_of }

fn combined(pictures: [Str]) -> Heat {
  grids = pictures.map(picture => grid_of(picture))
  Heat.of(Shape { width: 3, height: 2 }, grids.map(grid => grid.marks[..]))
}

test "a combined map counts the marks in each cell" {
  heat = combined(["SS. ...", "S.. ..S"])
  expect heat.counts == [2, 1, 0, 0, 0, 1] and heat.at(2, 1) == 1
  expect heat.without(combined(["SS. ..."])) == combined(["S.. ..S"])
}

test "the median of an even number of cells is the lower of the middle two" {
  heat = combined(["SS. ...", "S.. ..S"])
  expect heat.median([0, 1, 2]) == 1 and heat.median([0, 1]) == 1 and heat.median([0]) == 2
}
