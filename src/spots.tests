import random
import ./samples { cavity, grid_of, heat_of, lone_marks }
import ./surveys { in_turn, placed, with_burns }

fn spots_among(width: Int, counts: [Int]) -> List<Spot> {
  heat = heat_of(width, counts)
  find(heat.shape, lone_marks(heat), Set())
}

// Puts the counts at the start of a long, clean row, and returns each spot's columns.
fn spots_in_row(counts: [Int]) -> List<List<Size>> {
  spots_among(50, copy counts + List.filled(50 - counts.size, 0)).map(spot => spot.sorted())
}

table Height | count: Int {
  clean      | 0
  stray      | 1
  low        | 8
  middle     | 31
  high       | 32
  top        | 125
}

type Bumps = List<(u8, Height)> where it.size <= 24

// The cells that are reached from `start` by the steps that are allowed, in a grid of 8 by 6.
fn reached(start: [Size], may_step: fn(Size, Size) -> Bool) -> List<Size> {
  var cells = copy start, next = 0
  while next < cells.size {
    had = cells[next]
    for cell in 0..48 {
      is_near = (had % 8 - cell % 8).abs() < 2 and (had / 8 - cell / 8).abs() < 2
      if is_near and may_step(had, cell) { _ = cells.push_unique(cell) }
    }

    next += 1
  }

  cells.sorted()
}

test spots_in_row {
  [0]                      => []
  [1]                      => []
  [2]                      => [[0]]
  [9, 0, 9]                => [[0], [2]]
  [9, 10, 11, 10]          => [[0, 1, 2, 3]]
  [1000, 0, 0, 3]          => [[0], [3]]
  [100, 25, 24, 5]         => [[0, 1]]
  [100, 10, 10, 90]        => [[0], [3]]
  [100, 10, 20]            => [[0], [2]]
  [400, 16, 20]            => [[0], [2]]
  [90, 20, 60]             => [[0], [2]]
  [100, 24, 23, 22]        => [[0]]
  [2, 0, 1, 1, 1, 1, 1, 1] => []
}

test "cells touch at a corner, and not around the edge" {
  expect spots_among(4, [9, 0, 0, 0, 0, 9, 0, 0, 0, 0, 0, 0]).size == 1
  expect spots_among(4, [0, 0, 0, 9, 9, 0, 0, 0, 0, 0, 0, 0]).size == 2
}

test "stray marks make no spot, and don't hide one" {
  stray_count = each(30, 400, 40_000)
  var rng = random.new(1), counts = List.filled(400, 0)
  for _ in 0..stray_count { counts[rng.below(400)] += 1 }
  expect spots_among(20, counts) == []

  counts[45] += 90
  expect spots_among(20, counts) == [[45]]
}

// The model takes all the peaks of one height together, so it has no order to depend on.
test "spots are those of a plain model" (bumps: Bumps) {
  var counts = List.filled(48, 0)
  for (cell, height) in bumps { counts[cell % 48] = height.count }
  heat = heat_of(8, counts)
  floor = strays.floor(heat, lone_marks(heat), Set())

  var expected = Set<List<Size>>(), raised = List<Size>()
  for height in Height.all.map(each => each.count).reversed() {
    taken = reached(raised, (from_cell, to) => counts[to] <= counts[from_cell])
    for peak, count in counts {
      if count != height or count < floor or taken.has(peak) { continue }
      level = max(floor, (count + 3) / 4)
      cells = reached([peak], (_, to) => counts[to] >= level and not taken.has(to))
      around =
        reached(cells, (from_cell, _) => cells.has(from_cell)).filter(at => not cells.has(at))
      is_bump =
        around.any(at => counts[at] >= level) and around.count(at => 2 * counts[at] > count) > 1
      if not is_bump { _ = expected.add(cells) }
      raised.extend(cells)
    }
  }

  expect spots_among(8, counts).map(spot => spot.sorted()).sorted() == expected.keys().sorted()
}

test "a cavity's flaw has a spot near a scar that sometimes reaches toward it" {
  parts = with_burns(10, 6, 400, n => {
    var cells: List<Int> = if n >= 384 { [0, 1] } else if n % 20 == 2 { [0, 2] } else { [0] }
    if n < 120 { cells.push(20 + n % 40) }
    cells
  })

  found = placed(parts)
  expect found.spots == [[0], [2]] and found.verdicts == [:every_part, :follows([cavity(2)])]
}

// The common flaw is on every part, at the left of the top row, and some reach along the row.
test "a peak has a spot however a commoner flaw fades toward it" (seed: u64) {
  var rng = random.new(seed)
  (gap, height) = (1 + rng.below(4), 20 + rng.below(35))
  reach = List.filled_by(gap, _ => rng.below(height)).sorted().reversed()
  parts = with_burns(12, 8, 480, n => {
    if n % 4 == 2 and n / 4 >= 120 - height { return [0, gap + 1] }
    List.filled_by(1 + reach.count(parts => n < parts), cell => cell)
  })

  found = placed(parts)
  expect found.spots == [[0], [gap + 1]] and found.verdicts == [:every_part, :follows([cavity(2)])]
}

// The edge is nearly level, so the strays make small peaks on it.
test "a flaw's fading edge is no second spot, even with strays on it" (seed: u64) {
  var rng = random.new(seed)
  strays = List.filled_by(400, _ => rng.below(3))
  edge = 16 + rng.below(8)
  parts = with_burns(20, 20, 1000, n => {
    if n >= 200 {
      return if (n - 200) / 400 < strays[n % 400] { [n % 400] } else { [] }
    }

    List.filled_by(if n < edge { 8 - n / 4 % 2 } else { 1 }, cell => cell)
  })

  expect placed(parts).spots == [[0]]
}

// Most taps hit the place, and the others fall anywhere within two cells of it.
test "uneven taps around a spot are no second spot" (seed: u64) {
  var rng = random.new(seed), taps = List.filled(200, 65)
  for cell in (Shape { width: 12, height: 12 }).cells_near(65, 2) {
    taps.grow_by(14 + rng.below(14), cell)
  }

  expect placed(with_burns(12, 12, taps.size, n => [taps[n]])).spots == [[65]]
}

test "a spot doesn't reach across an area, and its cells keep their numbers" {
  found = placed(in_turn(12, _ => grid_of(".KKKK... ........")), "3,1")
  expect found.spots == [[1], [3, 4]] and found.spotless == 0
}
