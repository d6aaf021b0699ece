import random
import ./grid { Grid }
import ./samples { cavity, grid_of, heat_of, lone_marks }
import ./surveys { in_turn, placed, with_burns }

// NOTES.md's plain bar for strays, which takes every cell of the grid and every flaw alike.
fn is_over_plain_bar(counts: [Int]) -> Bool {
  typical = counts.sorted()[if counts.size > 4 { (counts.size - 1) / 2 } else { 0 }]
  var floor = max(2, typical + 1)
  loop {
    below = counts.filter(count => count < floor)
    needed = chance.unlikely_count(F64(below.sum()) / F64(below.size), counts.size)
    if needed <= floor { return below.size < counts.size }
    floor = needed
  }
}

fn spot_count(picture: Str) -> Int { placed(in_turn(12, _ => grid_of(picture))).spots.size }

// Returns the cells of the first columns of a grid that's 10 by 6.
fn first_columns(count: Int) -> List<Int> {
  List.filled_by(60, cell => cell).filter(cell => cell % 10 < count)
}

// Returns the floor of a grid that has only these cells' counts.
fn floor_in_column(cells: [Size], counts: [Int]) -> Int {
  heat = heat_of(1, cells.map(cell => counts[cell]))
  floor_among(List.filled_by(cells.size, at => Size(at)), heat, lone_marks(heat))
}

test "strays get no spot unless a cell is over the plain bar, on any grid or part" (seed: u64) {
  var rng = random.new(seed)
  (width, height, rim) = (1 + rng.below(10), 1 + rng.below(10), 1 + rng.below(5))
  part = List
    .filled_by(width * height, cell => cell)
    .filter(cell => { min(cell % width, cell / width) < rim })

  // On a wider grid, some strays have a second mark to the right of the first.
  strays = List.filled_by(1 + rng.below(4 * part.size), _ => {
    cell = part[rng.below(part.size)]
    is_long = width > 8 and cell % width < width - 1 and rng.below(3) == 0
    List.filled_by(1 + Int(is_long), at => cell + at)
  })

  counts = List.filled_by(width * height, cell => strays.count(stray => stray.has(cell)))
  parts = with_burns(width, height, strays.size, n => strays[n])
  expect is_over_plain_bar(counts) or placed(parts).spots == []
}

// The corners are never marked, which mustn't make the specks elsewhere look like one large spot.
test "many strays on a part that doesn't fill its grid don't hide a spot" {
  parts = in_turn(1728, n => {
    cell = if n % 4 == 2 and n % 5 == 0 { 14 } else { n / 12 % 36 }
    (x, y) = (cell % 6, cell / 6)
    is_corner = x % 5 == 0 and y % 5 == 0
    Grid { width: 6, height: 6, marks: if is_corner { [] } else { [Mark { x, y, kind: :splay }] } }
  })

  found = placed(parts)
  expect found.spots == [[14]] and found.verdicts == [:follows([cavity(2)])]
}

// A flaw on every cell has no spot, and those under a quarter of the grid can pass for strays.
test spot_count {
  "KKKKKKKK"  => 0
  "KKKKKKK."  => 1
  "KK.KK.KK"  => 3
  "KK.KK.KK." => 0
}

test "a flaw that covers most of the grid has a spot, and doesn't hide another" {
  found = placed(in_turn(120, n => grid_of(if n % 4 == 2 { "LLL.. LLL.L" } else { "LLL.. LLL.." })))
  expect found.spots == [[0, 1, 2, 5, 6, 7], [9]] and found.spotless == 0
  expect found.verdicts == [:every_part, :follows([cavity(2)])]
}

test "a large flaw of varying size has a spot with no strays, too" {
  reaches = [3, 3, 4, 4, 5, 5, 6, 6, 7, 7, 8, 9]
  parts = with_burns(10, 6, 240, n => first_columns(if n % 20 == 2 { reaches[n / 20] } else { 0 }))
  found = placed(parts)
  expect found.spots == [first_columns(7).map(cell => Size(cell))]
  expect found.verdicts == [:follows([cavity(2)])]
}

test "a large flaw has one spot, however its size and its edge vary" (seed: u64) {
  var rng = random.new(seed)
  (flaw_count, stray_count, longest) = (12 + rng.below(20), rng.below(61), 5 + rng.below(5))
  reaches = List.filled_by(flaw_count, _ => {
    reach = 4 + rng.below(longest - 3)
    List.filled_by(6, _ => reach - rng.below(2))
  })

  parts = with_burns(10, 6, 240, n => {
    if n % 4 == 2 and reaches.get(n / 4) is some(rows) {
      return first_columns(10).filter(cell => cell % 10 < rows[cell / 10])
    }

    if n >= 240 - stray_count { [n * 7 % 60] } else { [] }
  })

  [spot] = placed(parts).spots else panic("there's one spot")
  expect first_columns(3).all(cell => spot.has(cell)) and spot.all(cell => cell % 10 < longest)
}

test "large strays that are spread evenly have no spot" {
  (columns, part_count) = (each(3, 5, 8), each(10, 13, 47, 200))
  parts = with_burns(10, 6, part_count, n => {
    first_columns(columns).map(cell => cell / 10 * 10 + (cell + 3 * n) % 10)
  })

  expect placed(parts).spots == []
}

test "the strays' level is that of a grid of just the remaining cells" (seed: u64) {
  var rng = random.new(seed)
  (top, share) = (1 + rng.below(30), rng.below(10))
  var counts = List.filled(48, 0), remaining = List<Size>(), ignored = Set<Size>()
  for cell in 0..48 {
    if cell != 20 and rng.below(10) < share {
      _ = ignored.add(cell)
    } else {
      counts[cell] = rng.below(top)
      remaining.push(cell)
    }
  }

  heat = heat_of(8, counts)
  on_part = outline.find(heat, remaining) else remaining
  expect floor(heat, lone_marks(heat), ignored)
    == max(floor_in_column(remaining, counts), floor_in_column(on_part, counts))
}

test "a large area doesn't make spots of the strays beside it" {
  parts = in_turn(120, n => {
    Grid { width: 20, height: 2, marks: [Mark { x: n % 3, y: n % 2, kind: :black_speck }] }
  })

  (whole, narrow) = (placed(parts), placed(parts, "4-20,1-2"))
  expect whole.spots == [[0, 1, 2, 20, 21, 22]] and whole.spotless == 0
  expect narrow.spots == [] and narrow.spotless == 1
}

test "a flaw's size is set against the remaining cells" {
  parts = in_turn(12, _ => grid_of("KK.KK.KK."))
  for ignored in ["", "2-9,1"] {
    expect placed(parts, ignored).spots == [] and placed(parts, ignored).spotless == 1
  }

  found = placed(parts, "9,1")
  expect found.spots == [[0, 1], [3, 4], [6, 7]] and found.spotless == 0
}
