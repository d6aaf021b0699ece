// Helpers that make up parts, and write them as a sheet. They work on text, so they share nothing
// with grid.stet or sheet.stet.
import random

// A part's rows are upright. On a sheet, batch 2 is named B2.
pub data Drawn { cavity: Int, batch: Int, rows: List<Text> }

// A cavity, a batch, and how many parts they made.
pub type Run = (Int, Int, Int)

// Each cavity makes `size` parts of each batch.
pub fn even_runs(cavities: [Int], batches: [Int], size: Int) -> List<Run> {
  batches.flat_map(batch => cavities.map(cavity => (cavity, batch, size)))
}

// `rows_of` is given a cavity, a batch and a part's position in their run.
pub fn parts_of(runs: [Run], rows_of: fn(Int, Int, Int) -> List<Text>) -> List<Drawn> {
  runs.flat_map(((cavity, batch, size)) => {
    List.filled_by(size, at => Drawn { cavity, batch, rows: rows_of(cavity, batch, at) })
  })
}

// Which of the 8 ways to hold a part is used for each.
pub type Holding = upright | in_turn | at_random(seed: u64)

// The parts are named by `prefix` and their positions, from 1.
pub fn sheet_of(prefix: Str, parts: [Drawn], holding: Holding = :in_turn) -> Text {
  var text = "", rng = random.new(if holding is :at_random(seed) { seed } else { 0 })
  for at, part in parts {
    way = match holding {
      :upright => 0
      :in_turn => (at + at / 8) % 8  // It shifts, so that cavities that take turns get every way.
      :at_random(_) => rng.below(8)
    }

    text.add("part {prefix}{at + 1} cavity {part.cavity} batch B{part.batch} ")
    text.add(as_held(part.rows, way >= 4, way % 4))
  }

  text
}

// Returns the end of a heading, and the grid.
fn as_held(upright: [Text], is_mirrored: Bool, quarter_turns: Int) -> Text {
  var rows = upright.map(row => row.char_list().map(cell => "{cell}"))
  if is_mirrored { rows = rows.map(row => row.reversed()) }
  for _ in 0..quarter_turns {
    rows = List.filled_by(rows[0].size, x => rows.reversed().map(row => row[x]))
  }

  pose = "{if is_mirrored { "mirrored" } else { "" }} turned {90 * quarter_turns}"
  grid = rows.map(row => row.join("")).join("\n")
  "{pose}\n{grid}\n"
}
