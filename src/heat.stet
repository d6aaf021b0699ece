// A combined map, which adds up the marks of many flaws.
import ./grid { Mark }
import ./shape { Shape }

// `counts` has the number of marks in each of the shape's cells.
pub data Heat { shape: Shape, counts: List<Int> }

pub fn Heat.blank(shape: Shape) -> Heat {
  Heat { shape, counts: List.filled(shape.cell_count(), 0) }
}

// `flaws` has the marks of each flaw.
pub fn Heat.of(shape: Shape, flaws: [[Mark]]) -> Heat {
  var heat = Heat.blank(shape)
  for marks in flaws { heat.add(marks) }
  heat
}

pub fn Heat.add(edit self, marks: [Mark]) {
  for mark in marks { @counts[@shape.cell(mark.x, mark.y)] += 1 }
}

pub fn Heat.at(self, column: Size, row: Size) -> Int { @counts[@shape.cell(column, row)] }

// The flaws of `some_flaws` have to be among this map's.
pub fn Heat.without(self, some_flaws: Heat) -> Heat {
  counts = List.filled_by(@counts.size, cell => @counts[cell] - some_flaws.counts[cell])
  Heat { shape: @shape, counts }
}

pub fn Heat.mean(self, cells: [Size]) -> F64 {
  F64(cells.sum(cell => @counts[cell])) / F64(cells.size)
}

// The count of the typical one of these cells. Of an even number, it's the lower of the middle two.
pub fn Heat.median(self, cells: [Size]) -> Int {
  cells.map(cell => @counts[cell]).sorted()[(cells.size - 1) / 2]
}
