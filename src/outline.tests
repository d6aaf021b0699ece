import random
import ./samples { cavity, heat_of }
import ./surveys { placed, with_burns }

// Reads rows of counts with a space between them. Returns the number of cells on the part.
fn part_size(picture: Str) -> Size? {
  rows = picture.words().list()
  lone = rows.flat_map(row => row.bytes.map(cell => Int(cell.to_digit(10) else 0)))
  cells = List.filled_by(lone.size, cell => Size(cell))
  find(heat_of(rows[0].size, lone), cells)?.size
}

type Outline = frame | ring | ell | disc

// Whether a part of this shape, which is `side` cells across, has the cell.
fn Outline.has(self, side: Int, thickness: Int, x: Int, y: Int) -> Bool {
  if min(x, y) < 0 or max(x, y) >= side { return false }

  // This is the square of the distance from the middle, in half cells.
  distance = (2 * x + 1 - side).pow(2) + (2 * y + 1 - side).pow(2)
  match self {
    :frame => min(min(x, y), side - 1 - max(x, y)) < thickness
    :ring => (side - 2 * thickness).pow(2) <= distance <= side * side
    :ell => min(x, y) < thickness
    :disc => distance <= side * side
  }
}

test "the part's cells have a quarter of the typical count" {
  expect part_size("88888888 8..1.... 8....... 8....... 8....... 8.......") == 13
  expect part_size("88888888 8..2.... 8....... 8....... 8....... 8.......") == 14
}

test "the chain has to span over half of each side" {
  expect part_size("888888888....... 8............... 8............... ................") == 11
  expect part_size("88888888........ 8............... 8............... ................") is none
  expect part_size("888888888....... 8............... ................ ................") is none
  expect part_size("8888.88888...... 8............... 8............... ................") is none
}

test "one place, with a few strays beside it, isn't the part" {
  expect part_size("88888... 88888... 88888... ........") is none
  expect part_size("8888888. 888888.. 888888.. ........") is none
  expect part_size("8888888. 8888888. 888888.. ........") == 20
  expect part_size("88888881 8888888. 888888.. ........") is none
}

test "strays that leave cells blank by chance show no part" {
  expect part_size("22.22.22 2.222222 2222.22. .22222.2") is none
  expect part_size("66.66.66 6.666666 6666.66. .66666.6") == 25
}

test "strays on a quarter of 20,000 discs don't hide a speck on 2% of one cavity's" {
  var rng = random.new(1)
  disc = List.filled_by(144, cell => cell).filter(at => Outline.disc.has(12, 0, at % 12, at / 12))
  parts = with_burns(12, 12, 20_000, n => {
    var cells: List<Int> = if rng.below(4) == 0 { [disc[rng.below(disc.size)]] } else { [] }
    if n % 200 == 2 { cells.push(65) }
    cells
  })

  found = placed(parts)
  expect found.spots == [[65]] and found.verdicts == [:follows([cavity(2)])]
}

// The grid may have a margin around the part, and each cell has about as many strays as the next.
test "strays have no spot and hide none, whatever the part's shape" (outline: Outline, seed: u64) {
  var rng = random.new(seed)
  (side, thickness, margin) = (8 + rng.below(5), 1 + rng.below(3), rng.below(3))
  width = side + 2 * margin
  part = List.filled_by(width * width, cell => cell).filter(cell => {
    outline.has(side, thickness, cell % width - margin, cell / width - margin)
  })

  level = [2, 3, 6, 14][rng.below(4)]
  strays = part.flat_map(cell => List.filled(level + rng.below(1 + level / 3), cell))
  (bad_cell, is_bad) = (part[rng.below(part.size)], rng.below(4) > 0)
  parts = with_burns(width, width, strays.size + 144, n => {
    if strays.get(n) is some(stray) {
      [stray]
    } else if is_bad and n % 4 == 2 {
      [bad_cell]
    } else {
      []
    }
  })

  found = placed(parts)
  expect found.spots == if is_bad { [[Size(bad_cell)]] } else { [] }
  expect found.verdicts.all(verdict => verdict == :follows([cavity(2)]))
}

// Strays may touch the flaw's cells, and reach across the grid from there.
test "a flaw that's tapped within two cells of one place keeps its spot" (seed: u64) {
  var rng = random.new(seed)
  (width, height, reach) = (8 + rng.below(6), 7 + rng.below(6), 1 + rng.below(2))
  (x, y, share) = (rng.below(width), rng.below(height), rng.below(10))
  grid = List.filled_by(width * height, cell => cell)
  near = grid.filter(cell => max((cell % width - x).abs(), (cell / width - y).abs()) <= reach)
  taps = near.flat_map(cell => List.filled(12 + rng.below(8), cell))
    + grid.filter(_ => rng.below(10) < share)
  expect placed(with_burns(width, height, taps.size, n => [taps[n]])).spots
    == [near.map(cell => Size(cell))]
}

test "a long flaw isn't taken for the shape of the part" {
  diagonal = List.filled_by(10, at => 11 * at)
  expect placed(with_burns(10, 10, 40, _ => diagonal)).spots.map(spot => spot.size) == [10]

  // Here it's tapped anywhere along one row.
  expect placed(with_burns(10, 10, 80, n => [n % 10])).spots.map(spot => spot.size) == [10]
}

test "a flaw that's tapped around one place keeps its spot when another touches it" {
  taps = (Shape { width: 8, height: 8 }).cells_near(20, 2).flat_map(cell => List.filled(6, cell))
  expect placed(with_burns(8, 8, 160, n => [taps.get(n) else 41])).spots.map(spot => spot.size)
    == [26]
}
