// Combines the marks of many parts, and finds the spots where they recur.
//
// Nothing here may depend on the order in which cells are visited, or turning the parts would
// change the spots.
import ./chance
import ./grid { Mark }
import ./outline { median }
import ./shape { Shape }

// It takes this many large flaws on the same cells to show that they stay in one place. Fewer often
// overlap by chance.
const min_pile = 5

// A combined map. `counts` has the number of parts that are marked in each cell, row by row.
// `flaws` has the marks of each flaw. Spots are found as if the grid didn't have the `ignored`
// cells, which have no marks.
pub type Heat {
  pub readonly shape: Shape,
  pub readonly ignored: Set<Size>,
  pub readonly counts: List<Int>,
  flaws: List<[Mark]>,
}

// The cells of a spot, as positions in `Heat.counts`.
pub type Spot = List<Size>

pub fn Heat.new(shape: Shape, take ignored: Set<Size> = Set()) -> Heat {
  claim result.shape == shape and result.ignored == old ignored

  Heat { shape, ignored, counts: List.filled(shape.cell_count(), 0), flaws: [] }
}

pub fn Heat.cell(self, mark: Mark) -> Size { @shape.cell(mark.x, mark.y) }

// Adds the marks of one flaw.
pub fn Heat.add(edit self, marks: [Mark]) {
  from marks

  claim @shape == old @shape and identical(@ignored, old @ignored)

  for mark in marks { @counts[@cell(mark)] += 1 }
  @flaws.push(marks)
}

// Returns the counts of just some of the flaws.
fn Heat.counts_of(self, flaws: [[Mark]]) -> List<Int> {
  var counts = List.filled(@counts.size, 0)
  for marks in flaws {
    for mark in marks { counts[@cell(mark)] += 1 }
  }

  counts
}

// No cell is in two spots.
pub spec fn are_apart(spots: [Spot]) -> Bool {
  every i in 0..spots.size {
    every j in 0..spots.size {
      every cell in spots[i] { i == j or not spots[j].has(cell) }
    }
  }
}

// A spot is a peak that's above the background, with the touching cells that are too and that reach
// a quarter of its height. The quarter keeps a faint trail from joining two peaks into one spot.
pub fn Heat.spots(self) -> List<Spot> {
  claim are_apart(result)
  claim every spot in result {
    every cell in spot { not @ignored.has(cell) }
  }

  floor = @floor()
  var peaks = List<Size>()
  for cell, count in @counts {
    if count >= floor and not @ignored.has(cell) { peaks.push(cell) }
  }

  // The highest peak goes first, and takes its spot and then the slopes that lead down from it.
  peaks.sort_by_int(cell => -@counts[cell])
  topped = @topped_counts()
  var is_taken = List.filled(@counts.size, false), spots = List<Spot>()
  for peak in peaks {
    invariant every spot in spots {
      every cell in spot { cell < is_taken.size and is_taken[cell] }
    }

    if is_taken[peak] { continue }
    level = max(floor, @counts[peak].ceil_div(4))
    spot = @spread(peak, level, edit is_taken)
    if not @is_bump(spot, level, floor, topped) { spots.push(spot) }
    @take_slopes(spot, floor, edit is_taken)
  }

  spots
}

// Takes `peak`, and the free cells that it can reach without dropping below `level`.
fn Heat.spread(self, peak: Size, level: Int, edit is_taken: [Bool]) -> Spot {
  claim every cell in 0..is_taken.size {
    if (old is_taken)[cell] { is_taken[cell] }
  }

  claim every cell in result {
    cell < is_taken.size
      and is_taken[cell]
      and (cell == peak or (not (old is_taken)[cell] and not @ignored.has(cell)))
  }

  var cells: Spot = [peak], next = 0
  is_taken[peak] = true
  while next < cells.size {
    for cell in @neighbors(cells[next]) {
      if not is_taken[cell] and @counts[cell] >= level and not @ignored.has(cell) {
        is_taken[cell] = true
        cells.push(cell)
      }
    }

    next += 1
  }

  cells
}

// Takes the cells that can be reached from the spot without climbing, down to the floor.
fn Heat.take_slopes(self, spot: Spot, floor: Int, edit is_taken: [Bool]) {
  claim every cell in 0..is_taken.size {
    if (old is_taken)[cell] { is_taken[cell] }
  }

  var edge = copy spot
  while edge.pop() is some(above) {
    for cell in @neighbors(above) {
      if not is_taken[cell] and floor <= @counts[cell] <= @counts[above] {
        is_taken[cell] = true
        edge.push(cell)
      }
    }
  }
}

// Whether the spot is only a bump on a higher one's slope, as strays and uneven tapping make. To be
// more, it needs flaws of its own, well beyond those of the cells around it.
fn Heat.is_bump(self, spot: Spot, level: Int, floor: Int, topped: [Int]) -> Bool {
  around = Set.of(spot.flat_map(cell => @neighbors(cell))).difference(Set.of(spot)).keys()
  if around.all(cell => @counts[cell] < level) { return false }

  // One cell is passed over, since it may be just a trail between two flaws.
  shelf = around.map(cell => topped[cell]).sorted().get(around.size - 2) else 0
  spot.all(cell => topped[cell] < max(floor, 2 * shelf))
}

// Returns, for each cell, how many flaws cover it and no higher cell.
fn Heat.topped_counts(self) -> List<Int> {
  var topped = List.filled(@counts.size, 0)
  for marks in @flaws {
    var top = 0
    for mark in marks { top = max(top, @counts[@cell(mark)]) }
    for mark in marks {
      if @counts[@cell(mark)] == top { topped[@cell(mark)] += 1 }
    }
  }

  topped
}

// Returns the cell itself and those that touch it.
fn Heat.neighbors(self, cell: Size) -> List<Size> { @shape.cells_near(cell, 1) }

// Returns the least count that's more than stray marks explain, which is never less than 2.
fn Heat.floor(self) -> Int {
  cells = List.filled_by(@counts.size, cell => Size(cell)).filter(cell => not @ignored.has(cell))
  on_grid = @floor_among(cells)

  // Blank cells that are off the part would make its strays seem fewer than they are.
  lone = @counts_of(@flaws.filter(marks => marks.size == 1))
  on_part = outline.find(@shape, cells, lone) else return on_grid
  max(on_grid, @floor_among(on_part))
}

// Returns the floor for a grid of just these cells. The strays' level is their mean in the cells
// that are below the floor, so that a strong spot can't hide a weak one. The two depend on each
// other, so the floor rises until it settles.
fn Heat.floor_among(self, cells: [Size]) -> Int {
  large = @flaws.filter(marks => 4 * marks.size >= cells.size)

  // Starting from the median keeps cells that are off the part from setting the strays' level. It's
  // the small flaws' median, or a flaw over half of the grid would be taken for that level.
  large_counts = @counts_of(large)
  typical = median(cells.map(cell => @counts[cell] - large_counts[cell]))
  lowest = cells.map(cell => @counts[cell]).min() else panic("a grid has a cell")
  var floor = max(2, max(typical, lowest) + 1)
  loop {
    // A large flaw that stays in one place is no stray, even where its edge is below the floor.
    pile = max(floor, min_pile)
    in_place = @counts_of(large.filter(marks => {
      4 * marks.count(mark => @counts[@cell(mark)] >= pile) >= cells.size
    }))

    background = cells.filter(cell => @counts[cell] < floor)
    strays = background.sum(cell => @counts[cell] - in_place[cell])
    level = F64(max(strays, lowest * background.size)) / F64(background.size)
    needed = chance.unlikely_count(level, cells.size)
    if needed <= floor { return floor }
    floor = needed
  }
}
