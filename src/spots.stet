// Finds the spots where one kind of flaw recurs.
//
// Nothing here may depend on the order in which cells are visited, or turning the parts would
// change the spots.
import ./grid { Mark }
import ./heat { Heat }
import ./shape { Shape }
import ./strays

// The numbers of a spot's cells.
pub type Spot = List<Size>

// No cell is in two spots.
pub spec fn are_apart(spots: [Spot]) -> Bool {
  every i in 0..spots.size {
    every j in 0..spots.size {
      every cell in spots[i] { i == j or not spots[j].has(cell) }
    }
  }
}

// A spot is a peak that reaches the floor, with the touching cells that do too and that reach a
// quarter of its height. The quarter keeps a faint trail from joining two peaks into one spot.
// `flaws` has the marks of each flaw. Spots are found as if the grid had no `ignored` cells.
pub fn find(shape: Shape, flaws: [[Mark]], ignored: Set<Size>) -> List<Spot> {
  claim are_apart(result)
  claim every spot in result {
    every cell in spot { not ignored.has(cell) }
  }

  heat = Heat.of(shape, flaws)
  floor = strays.floor(heat, flaws, ignored)
  var peaks = List<Size>()
  for cell, count in heat.counts {
    if count >= floor and not ignored.has(cell) { peaks.push(cell) }
  }

  // The highest peak goes first, and takes its spot and then the slopes that lead down from it.
  peaks.sort_by_int(cell => -heat.counts[cell])
  own = own_counts(heat, flaws)
  var is_taken = List.filled(heat.counts.size, false), spots = List<Spot>()
  for peak in peaks {
    invariant every spot in spots {
      every cell in spot { cell < is_taken.size and is_taken[cell] }
    }

    if is_taken[peak] { continue }
    cutoff = max(floor, heat.counts[peak].ceil_div(4))
    spot = spread(heat, ignored, peak, cutoff, edit is_taken)
    if not is_bump(heat, spot, cutoff, floor, own) { spots.push(spot) }
    take_slopes(heat, spot, floor, edit is_taken)
  }

  spots
}

// Takes `peak`, and the free cells that it can reach without dropping below `cutoff`.
fn spread(heat: Heat, ignored: Set<Size>, peak: Size, cutoff: Int, edit is_taken: [Bool]) -> Spot {
  claim every cell in 0..is_taken.size {
    if (old is_taken)[cell] { is_taken[cell] }
  }

  claim every cell in result {
    cell < is_taken.size
      and is_taken[cell]
      and (cell == peak or (not (old is_taken)[cell] and not ignored.has(cell)))
  }

  var cells: Spot = [peak], next = 0
  is_taken[peak] = true
  while next < cells.size {
    for cell in neighbors(heat, cells[next]) {
      if not is_taken[cell] and heat.counts[cell] >= cutoff and not ignored.has(cell) {
        is_taken[cell] = true
        cells.push(cell)
      }
    }

    next += 1
  }

  cells
}

// Takes the cells that can be reached from the spot without climbing, down to the floor.
fn take_slopes(heat: Heat, spot: Spot, floor: Int, edit is_taken: [Bool]) {
  claim every cell in 0..is_taken.size {
    if (old is_taken)[cell] { is_taken[cell] }
  }

  var edge = copy spot
  while edge.pop() is some(above) {
    for cell in neighbors(heat, above) {
      if not is_taken[cell] and floor <= heat.counts[cell] <= heat.counts[above] {
        is_taken[cell] = true
        edge.push(cell)
      }
    }
  }
}

// Whether the spot is only a bump on a higher one's slope, as strays and uneven tapping make. To be
// more, it needs flaws of its own, well beyond those of the cells around it.
fn is_bump(heat: Heat, spot: Spot, cutoff: Int, floor: Int, own: [Int]) -> Bool {
  around = Set.of(spot.flat_map(cell => neighbors(heat, cell))).difference(Set.of(spot)).keys()
  if around.all(cell => heat.counts[cell] < cutoff) { return false }

  // One cell is passed over, since it may be just a trail between two flaws.
  shelf = around.map(cell => own[cell]).sorted().get(around.size - 2) else 0
  spot.all(cell => own[cell] < max(floor, 2 * shelf))
}

// Counts each cell's own flaws, which cover it and no higher cell.
fn own_counts(heat: Heat, flaws: [[Mark]]) -> List<Int> {
  var own = List.filled(heat.counts.size, 0)
  for marks in flaws {
    var top = 0
    for mark in marks { top = max(top, heat.at(mark.x, mark.y)) }
    for mark in marks {
      if heat.at(mark.x, mark.y) == top { own[heat.shape.cell(mark.x, mark.y)] += 1 }
    }
  }

  own
}

// Returns the cell itself and those that touch it.
fn neighbors(heat: Heat, cell: Size) -> List<Size> { heat.shape.cells_near(cell, 1) }
