// Combines the marks of many parts, and finds the spots where they recur.
//
// Nothing here may depend on the order in which cells are visited, or turning the parts would
// change the spots.
import ./chance
import ./grid { Mark }
import ./survey { Shape }

// A combined map. `counts` has the number of parts that are marked in each cell, row by row.
// `small_counts` has just the flaws that cover under a quarter of the grid. Spots are found as if
// the grid didn't have the `ignored` cells.
pub type Heat {
  pub readonly shape: Shape,
  pub readonly ignored: Set<Size>,
  pub readonly counts: List<Int>,
  small_counts: List<Int>,
}

// The cells of a spot, as positions in `Heat.counts`.
pub type Spot = List<Size>

pub fn Heat.new(shape: Shape, take ignored: Set<Size> = Set()) -> Heat {
  claim result.shape == shape and result.ignored == old ignored

  clean = List.filled(shape.width * shape.height, 0)
  Heat { shape, ignored, counts: clean, small_counts: clean }
}

pub fn Heat.cell(self, mark: Mark) -> Size { mark.y * @shape.width + mark.x }

// Adds the marks of one flaw.
pub fn Heat.add(edit self, marks: [Mark]) {
  claim @shape == old @shape and identical(@ignored, old @ignored)

  is_small = 4 * marks.size < @counts.size - @ignored.size
  for mark in marks {
    @counts[@cell(mark)] += 1
    if is_small { @small_counts[@cell(mark)] += 1 }
  }
}

// No cell is in two spots.
pub spec fn are_apart(spots: [Spot]) -> Bool {
  every i in 0..spots.size {
    every j in 0..spots.size {
      every cell in spots[i] { i == j or not spots[j].has(cell) }
    }
  }
}

// A spot is a peak that's above the background, with the touching cells that are too and that reach
// a quarter of its height. The quarter keeps a faint trail from joining two peaks into one spot.
pub fn Heat.spots(self) -> List<Spot> {
  claim are_apart(result)
  claim every spot in result {
    every cell in spot { not @ignored.has(cell) }
  }

  floor = @floor()
  var peaks = List<Size>()
  for cell, count in @counts {
    if count >= floor and not @ignored.has(cell) { peaks.push(cell) }
  }

  // Each cell goes to the highest peak that reaches it.
  peaks.sort_by_int(cell => -@counts[cell])
  var owners: List<Size?> = List.filled(@counts.size, none), spots = List<Spot>()
  for peak in peaks {
    invariant every spot in spots {
      every cell in spot { cell < owners.size and owners[cell] is not none }
    }

    if owners[peak] is not none { continue }
    if @spread(peak, max(floor, @counts[peak].ceil_div(4)), edit owners) is some(spot) {
      spots.push(spot)
    }
  }

  spots
}

// Gives `peak` the free cells that it can reach without dropping below `level`. Returns none if
// they touch the cells of a higher peak, since they're then only its slope.
fn Heat.spread(self, peak: Size, level: Int, edit owners: [Size?]) -> Spot? {
  claim every cell in 0..owners.size { (old owners)[cell] is none or owners[cell] is not none }
  claim if result is some(spot) {
    every cell in spot {
      cell < owners.size
        and owners[cell] is not none
        and (cell == peak or ((old owners)[cell] is none and not @ignored.has(cell)))
    }
  }

  var cells: Spot = [peak], next = 0, is_slope = false
  owners[peak] = peak
  while next < cells.size {
    for cell in @neighbors(cells[next]) {
      if owners[cell] is some(owner) {
        if owner != peak { is_slope = true }
      } else if @counts[cell] >= level and not @ignored.has(cell) {
        owners[cell] = peak
        cells.push(cell)
      }
    }

    next += 1
  }

  if is_slope { none } else { cells }
}

// Returns the cell itself and those that touch it.
fn Heat.neighbors(self, cell: Size) -> List<Size> {
  Shape { width, height } = @shape
  var cells = List<Size>()
  for y in max(cell / width - 1, 0)..min(cell / width + 2, height) {
    for x in max(cell % width - 1, 0)..min(cell % width + 2, width) { cells.push(y * width + x) }
  }

  cells
}

// Returns the least count that's more than stray marks explain, which is never less than 2. The
// strays' level is the mean of the cells that are below the floor, so that a strong spot can't hide
// a weak one. The two depend on each other, so the floor rises until it settles.
fn Heat.floor(self) -> Int {
  counts = @remaining(@counts)

  // Starting from the median keeps cells that are off the part from setting the strays' level. It's
  // the small flaws' median, or a flaw over half of the grid would be taken for that level.
  median = @remaining(@small_counts).sorted()[(counts.size - 1) / 2]
  lowest = counts.min() else panic("a grid has a cell")
  var floor = max(2, max(median, lowest) + 1)
  loop {
    background = counts.filter(count => count < floor)
    needed = chance.unlikely_count(F64(background.sum()) / F64(background.size), counts.size)
    if needed <= floor { return floor }
    floor = needed
  }
}

// Returns the counts of the cells that aren't ignored.
fn Heat.remaining(self, counts: [Int]) -> List<Int> {
  var kept = List<Int>()
  for cell, count in counts {
    if not @ignored.has(cell) { kept.push(count) }
  }

  kept
}
