import random

// A mark for each cell of a grid of up to 50 by 50, which the maps below borrow.
const every_mark = List.filled_by(2500, at => Mark { x: at % 50, y: at / 50, kind: :burn })

// Each mark is a flaw by itself.
fn heat_of(width: Int, counts: [Int]) -> Heat {
  var heat = Heat.new(Shape { width, height: counts.size / width })
  for cell, count in counts {
    at = cell / width * 50 + cell % width
    for _ in 0..count { heat.add(every_mark[at..at + 1]) }
  }

  heat
}

// Puts the counts at the start of a long, clean row, and returns each spot's columns.
fn spots_in_row(counts: [Int]) -> List<List<Size>> {
  heat_of(50, copy counts + List.filled(50 - counts.size, 0)).spots().map(spot => spot.sorted())
}

test spots_in_row {
  [0]                      => []
  [1]                      => []
  [2]                      => [[0]]
  [9, 0, 9]                => [[0], [2]]
  [9, 10, 11, 10]          => [[0, 1, 2, 3]]
  [1000, 0, 0, 3]          => [[0], [3]]
  [100, 25, 24, 5]         => [[0, 1]]
  [100, 10, 10, 90]        => [[0], [3]]
  [100, 10, 20]            => [[0], [2]]
  [400, 16, 20]            => [[0], [2]]
  [90, 20, 60]             => [[0], [2]]
  [100, 24, 23, 22]        => [[0]]
  [2, 0, 1, 1, 1, 1, 1, 1] => []
}

test "cells touch at a corner, and not around the edge" {
  expect heat_of(4, [9, 0, 0, 0, 0, 9, 0, 0, 0, 0, 0, 0]).spots().size == 1
  expect heat_of(4, [0, 0, 0, 9, 9, 0, 0, 0, 0, 0, 0, 0]).spots().size == 2
}

test "stray marks make no spot, and don't hide one" {
  strays = each(30, 400, 40_000)
  var rng = random.new(1), counts = List.filled(400, 0)
  for _ in 0..strays { counts[rng.below(400)] += 1 }
  expect heat_of(20, counts).spots() == []

  counts[45] += 90
  expect heat_of(20, counts).spots() == [[45]]
}

table Height | count: Int {
  clean      | 0
  stray      | 1
  low        | 8
  middle     | 31
  high       | 32
  top        | 125
}

type Bumps = List<(u8, Height)> where it.size <= 24

// The cells that are reached from `start` by the steps that are allowed, in a grid of 8 by 6.
fn reached(start: [Size], may_step: fn(Size, Size) -> Bool) -> List<Size> {
  var cells = copy start, next = 0
  while next < cells.size {
    had = cells[next]
    for cell in 0..48 {
      is_near = (had % 8 - cell % 8).abs() < 2 and (had / 8 - cell / 8).abs() < 2
      if is_near and may_step(had, cell) { _ = cells.push_unique(cell) }
    }

    next += 1
  }

  cells.sorted()
}

// The model takes all the peaks of one height together, so it has no order to depend on.
test "spots are those of a plain model" (bumps: Bumps) {
  var counts = List.filled(48, 0)
  for (cell, height) in bumps { counts[cell % 48] = height.count }
  heat = heat_of(8, counts)
  floor = heat.floor()

  var expected = Set<List<Size>>(), raised = List<Size>()
  for height in Height.all.map(each => each.count).reversed() {
    taken = reached(raised, (from_cell, to) => counts[to] <= counts[from_cell])
    for peak, count in counts {
      if count != height or count < floor or taken.has(peak) { continue }
      level = max(floor, (count + 3) / 4)
      cells = reached([peak], (_, to) => counts[to] >= level and not taken.has(to))
      around =
        reached(cells, (from_cell, _) => cells.has(from_cell)).filter(at => not cells.has(at))
      is_bump =
        around.any(at => counts[at] >= level) and around.count(at => 2 * counts[at] > count) > 1
      if not is_bump { _ = expected.add(cells) }
      raised.extend(cells)
    }
  }

  expect heat.spots().map(spot => spot.sorted()).sorted() == expected.keys().sorted()
}

// Returns the floor of a grid that has only these cells' counts.
fn floor_in_column(cells: [Size], counts: [Int]) -> Int {
  heat_of(1, cells.map(cell => counts[cell]))
    .floor_among(List.filled_by(cells.size, at => Size(at)))
}

test "the strays' level is that of a grid of just the remaining cells" (seed: u64) {
  var rng = random.new(seed)
  (top, share) = (1 + rng.below(30), rng.below(10))
  var counts = List.filled(48, 0), remaining = List<Size>(), ignored = Set<Size>()
  for cell in 0..48 {
    if cell != 20 and rng.below(10) < share {
      _ = ignored.add(cell)
    } else {
      counts[cell] = rng.below(top)
      remaining.push(cell)
    }
  }

  heat = Heat { ..heat_of(8, counts), ignored }
  on_part = outline.find(heat.shape, remaining, counts) else remaining
  expect heat.floor() == max(floor_in_column(remaining, counts), floor_in_column(on_part, counts))
}
