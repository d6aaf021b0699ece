// Helpers that make grids and counts for the tests.
import random
import ./areas { Area }
import ./grid { Grid, Kind, Mark, Position }
import ./heat { Heat }
import ./rates { Group, Outcome, Rate }
import ./shape { Shape }

// The grids are small, and two kinds are common, so that generated marks often touch.
pub type SmallSide = Int where 1 <= it <= 7
pub data Tap { x: u8, y: u8, kind: Kind, is_any_kind: Bool }
pub data Drawing { width: SmallSide, height: SmallSide, taps: List<Tap> }

// A later tap on a cell replaces an earlier one.
pub fn Drawing.grid(self) -> Grid {
  var cells = Map<(Position, Position), Kind>()
  for tap in @taps {
    kind = if tap.is_any_kind { tap.kind } else { Kind.all[Int(tap.kind) % 2] }
    cells[(tap.x % @width, tap.y % @height)] = kind
  }

  marks = cells.map((cell, kind) => Mark { x: cell.0, y: cell.1, kind })
  Grid { width: @width, height: @height, marks }
}

// Reads rows of letters with a space between them, such as "SS. ..K".
pub fn grid_of(picture: Str) -> Grid {
  rows = picture.words().list()
  var marks = List<Mark>()
  for y, row in rows {
    for x, byte in row.bytes {
      if Kind.all.first_where(each => each.letter == Char(byte)) is some(kind) {
        marks.push(Mark { x, y, kind })
      }
    }
  }

  Grid { width: rows[0].size, height: rows.size, marks }
}

pub fn heat_of(width: Int, counts: [Int]) -> Heat {
  Heat { shape: Shape { width, height: counts.size / width }, counts }
}

// A mark for each cell of a grid of up to 50 by 50, which the flaws below borrow.
const every_mark = List.filled_by(2500, at => Mark { x: at % 50, y: at / 50, kind: :burn })

// Returns flaws of one mark each, which add up to the map.
pub fn lone_marks(heat: Heat) -> List<[Mark]> {
  var flaws = List<[Mark]>()
  for cell, count in heat.counts {
    at = cell / heat.shape.width * 50 + cell % heat.shape.width
    flaws.grow_by(count, every_mark[at..at + 1])
  }

  flaws
}

// Draws a rectangle of burns between two columns. It's often as large as they allow.
pub fn draw_patch(edit rng: random.Rng, from: Int, to: Int, height: Int) -> List<Mark> {
  (columns, rows) = if rng.below(2) == 0 {
    (to - from, height)
  } else {
    (1 + rng.below(to - from), 1 + rng.below(height))
  }

  (left, top) = (from + rng.below(to - from - columns + 1), rng.below(height - rows + 1))
  List.filled_by(columns * rows, at => {
    Mark { x: left + at % columns, y: top + at / columns, kind: :burn }
  })
}

// Reads areas with a space between them, such as "3-4,1 4,1-2".
pub fn areas_of(text: Str) -> List<Area> {
  text.words().map(word => Area.read(word) else panic("a typo"))
}

pub fn cavity(number: Size) -> Group { Group { factor: :cavity, number } }

pub fn batch(number: Size) -> Group { Group { factor: :batch, number } }

// One flaw's rates, with a row for each batch and a column for each cavity.
pub type Counts = List<List<Rate>>

// Reads a row for each batch, with a comma between rows, and affected/inspected for each cavity.
pub fn counts_of(rows: Str) -> Counts {
  rows.split(',').map(row => row.words().map(cell => {
    [affected, inspected] = cell.split('/').filter_map(text => text.to_int()) else panic("a typo")
    Rate { affected, inspected }
  }))
}

// Returns a part for each one that's counted, by batch and then by cavity.
pub fn outcomes_from(counts: Counts) -> List<Outcome> {
  var outcomes = List<Outcome>()
  for batch, row in counts {
    for cavity, rate in row {
      for at in 0..rate.inspected {
        outcomes.push(Outcome { cavity, batch, is_affected: at < rate.affected })
      }
    }
  }

  outcomes
}

// Returns the bytes after one to four kinds of damage, which may by luck undo each other.
pub fn damage(bytes: [u8], edit rng: random.Rng) -> List<u8> {
  var damaged = copy bytes
  for _ in 0..=rng.below(4) {
    if damaged.is_empty() { break }
    at = rng.below(damaged.size)
    end = min(at + 1 + rng.below(8), damaged.size)
    match rng.below(8) {
      0 => damaged[at] = u8(rng.below(256))
      1 => damaged[at] ^= u8(1 << rng.below(8))
      2 => damaged[min(2 + rng.below(7), damaged.size - 1)] = u8(rng.below(9))  // In a header.
      3 => damaged.insert(at, u8(rng.below(256)))
      4 => damaged.remove_range(at, end)
      5 => damaged = concat([damaged[..end], damaged[at..]])
      6 => damaged.swap(at, rng.below(damaged.size))
      else => {
        filler = [u8(0), 0xff][rng.below(2)]
        for edit byte in damaged[at..end] { byte = filler }
      }
    }
  }

  damaged
}
