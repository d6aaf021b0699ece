import random
import ./samples { heat_of, lone_marks }

// Returns the floor of a grid that has only these cells' counts.
fn floor_in_column(cells: [Size], counts: [Int]) -> Int {
  heat = heat_of(1, cells.map(cell => counts[cell]))
  floor_among(List.filled_by(cells.size, at => Size(at)), heat, lone_marks(heat))
}

test "the strays' level is that of a grid of just the remaining cells" (seed: u64) {
  var rng = random.new(seed)
  (top, share) = (1 + rng.below(30), rng.below(10))
  var counts = List.filled(48, 0), remaining = List<Size>(), ignored = Set<Size>()
  for cell in 0..48 {
    if cell != 20 and rng.below(10) < share {
      _ = ignored.add(cell)
    } else {
      counts[cell] = rng.below(top)
      remaining.push(cell)
    }
  }

  heat = heat_of(8, counts)
  on_part = outline.find(heat, remaining) else remaining
  expect floor(heat, lone_marks(heat), ignored)
    == max(floor_in_column(remaining, counts), floor_in_column(on_part, counts))
}
