// Works out how many marks in one cell are more than stray marks explain. That count is the floor.
import ./chance
import ./grid { Mark }
import ./heat { Heat }
import ./outline
import ./rates { min_recurring }

// It takes this many large flaws on the same cells to show that they stay in one place. Fewer often
// overlap by chance.
const min_pile = 5

// `heat` is the combined map of `flaws`. One mark never reaches the floor, which is found as if the
// grid didn't have the `ignored` cells.
pub fn floor(heat: Heat, flaws: [[Mark]], ignored: Set<Size>) -> Int {
  cells = List.filled_by(heat.counts.size, cell => Size(cell)).filter(cell => not ignored.has(cell))
  on_grid = floor_among(cells, heat, flaws)

  // Blank cells that are off the part would make its strays seem fewer than they are.
  lone = Heat.of(heat.shape, flaws.filter(marks => marks.size == 1))
  on_part = outline.find(lone, cells) else return on_grid
  max(on_grid, floor_among(on_part, heat, flaws))
}

// Returns the floor for a grid of just these cells. The strays' level is their mean in the cells
// that are below the floor, so that a strong spot can't hide a weak one. The two depend on each
// other, so the floor rises until it settles.
fn floor_among(cells: [Size], heat: Heat, flaws: [[Mark]]) -> Int {
  large = flaws.filter(marks => is_large(marks.size, cells))
  cleanest = cells.map(cell => heat.counts[cell]).min() else panic("a grid has a cell")
  var trial = max(min_recurring, max(typical_count(cells, heat, large), cleanest) + 1)
  loop {
    background = cells.filter(cell => heat.counts[cell] < trial)
    strays = heat.without(staying_in_place(large, cells, heat, trial))
    level = max(strays.mean(background), F64(cleanest))
    needed = chance.unlikely_count(level, cells.size)
    if needed <= trial { return trial }
    trial = needed
  }
}

// Whether this many marks cover a quarter of the cells.
fn is_large(mark_count: Size, cells: [Size]) -> Bool { 4 * mark_count >= cells.size }

// Starting from the median keeps cells that are off the part from setting the strays' level. It's
// the small flaws' median, or a flaw over half of the grid would be taken for that level.
fn typical_count(cells: [Size], heat: Heat, large: [[Mark]]) -> Int {
  heat.without(Heat.of(heat.shape, large)).median(cells)
}

// Combines the large flaws that pile up on a quarter of the cells. Such a flaw is no stray, even
// where its edge is below the floor.
fn staying_in_place(large: [[Mark]], cells: [Size], heat: Heat, trial_floor: Int) -> Heat {
  pile = max(trial_floor, min_pile)
  piled = large.filter(marks => {
    is_large(marks.count(mark => heat.at(mark.x, mark.y) >= pile), cells)
  })

  Heat.of(heat.shape, piled)
}
