// Areas of the upright part, as `--ignore` names them.
import ./shape { Shape }
import ./span { Span }

// `typed` is for messages, since a number that's too large for a Size isn't kept exactly.
pub data Area { columns: Span, rows: Span, typed: Text }

pub Area is Shown {
  fn text(self) -> Text { @typed }
}

pub Area is FromText {
  misfit = "has to be COLUMNS,ROWS, each a number from 1 or a rising range, as in 3-4,1"

  fn read(text: Str) -> Area? {
    (columns, rows) = text.cut(',')
    Area { columns: try read_span(columns), rows: try read_span(try rows), typed: text }
  }
}

// A number that's too large for a Size is read as the largest one, which is beyond every grid too.
fn read_span(text: Str) -> Span? {
  (from, rest) = text.cut('-')
  to = rest else from
  (first, last) = (try from.parse_size_clamped(), try to.parse_size_clamped())
  if first == 0 or magnitude(from) > magnitude(to) { return none }
  Span { first: first - 1, last: last - 1 }
}

// Orders numbers by their digits, however many there are.
fn magnitude(digits: Str) -> (Size, Str) {
  significant = digits.trim_start_chars("0")
  (significant.size, significant)
}

spec fn is_in(span: Span, position: Int) -> Bool {
  position >= span.first and position <= span.last
}

// The cell is in one of the areas. This is for claims alone, so keep it apart from `cover`.
pub spec fn is_ignored(areas: [Area], x: Int, y: Int) -> Bool {
  any area in areas { is_in(area.columns, x) and is_in(area.rows, y) }
}

// Whether any of the areas has the cell.
pub fn cover(areas: [Area], x: Int, y: Int) -> Bool {
  claim result == is_ignored(areas, x, y)

  areas.any(area => {
    area.columns.first <= x <= area.columns.last and area.rows.first <= y <= area.rows.last
  })
}

pub data Misfit { reason: Text }

// The areas have to be on the grid, and leave some of it.
pub fn check(areas: [Area], shape: Shape) {
  grid = "the upright grid, which is {shape.text()}"
  for area in areas {
    if area.columns.last >= shape.width or area.rows.last >= shape.height {
      fail Misfit { reason: "--ignore {area} reaches beyond {grid}" }
    }
  }

  for cell in 0..shape.cell_count() {
    if not cover(areas, shape.column_of(cell), shape.row_of(cell)) { return }
  }

  fail Misfit { reason: "--ignore leaves no cell of {grid}" }
}
