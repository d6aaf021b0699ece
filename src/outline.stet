// Maps don't say where the part ends, but its strays can show it.
import ./chance
import ./flaws
import ./grid { Mark }
import ./heat { Heat }
import ./shape { Shape }
import ./span { Span }

// A flaw may be tapped this many cells from its place.
const tap_reach = 2

// Returns those of `cells` that are on the part, if its lone marks show that it doesn't fill them.
// `lone` is the combined map of the flaws that have just one mark.
pub fn find(lone: Heat, cells: [Size]) -> List<Size>? {
  marked = cells.filter(cell => lone.counts[cell] > 0)
  if marked.is_empty() { return none }
  typical = lone.median(marked)

  // Sparse strays leave cells blank by chance. Their mean may be half a mark under the median.
  blank_by_chance = F64(cells.size) * (0.5 - F64(typical)).exp()
  if cells.size - marked.size < chance.unlikely_count(blank_by_chance, 1) { return none }

  // A few slips of the finger, off the part, don't add to it.
  least = typical.ceil_div(4)
  on_part = cells.filter(cell => lone.counts[cell] >= least)
  if reaches_across(lone.shape, cells, on_part) and is_widespread(lone, cells, max(least, 2)) {
    on_part
  } else {
    none
  }
}

// Whether a chain of touching cells on the part spans over half of the width and of the height.
fn reaches_across(shape: Shape, cells: [Size], on_part: [Size]) -> Bool {
  (width, height) = extent(as_marks(shape, cells))
  flaws.join(as_marks(shape, on_part)).any(chain => {
    (columns, rows) = extent(chain.marks)
    2 * columns > width and 2 * rows > height
  })
}

// `flaws.join` is proved to find the chains of touching marks of one kind. With a mark in each
// cell, all of the same kind, it finds the chains of touching cells. Any kind would do.
fn as_marks(shape: Shape, cells: [Size]) -> List<Mark> {
  cells.map(cell => Mark { x: shape.column_of(cell), y: shape.row_of(cell), kind: :other })
}

// Returns how many columns and rows the marks span.
fn extent(marks: [Mark]) -> (Int, Int) {
  columns = Span.around(marks.map(mark => Size(mark.x)))
  rows = Span.around(marks.map(mark => Size(mark.y)))
  (columns.size(), rows.size())
}

// Whether, away from any one place, the cells with `enough` marks outnumber those with fewer, by a
// quarter of all the marked cells. If not, the chain may be one flaw and a few marks that touch it.
fn is_widespread(lone: Heat, cells: [Size], enough: Int) -> Bool {
  votes = lone.counts.map(count => if count >= enough { 1 } else if count > 0 { -1 } else { 0 })
  (total, marked) = (votes.sum(), lone.counts.count(count => count > 0))
  cells.all(
    place => 4 * (total - lone.shape.cells_near(place, tap_reach).sum(at => votes[at])) >= marked
  )
}
