// The --ignore option of report and compare.
import random
import server/scenarios { CommandResult, run_command }
import ../flaws
import ../samples { grid_of }
import ../sheets { Drawn, sheet_of }
import ./made_up { before_small_runs, draw_parts, two_parts }
import ./tool { refused, report_on, with_tool }

const ignored_scar_output: Str = embed "golden/ignored_scar.txt"
const ignored_most_output: Str = embed "golden/ignored_most.txt"
const ignored_compared_output: Str = embed "golden/ignored_compared.txt"
const ignored_weld_output: Str = embed "golden/ignored_weld.txt"

// Four cavities make 12 parts from each of two batches, and most have a gate scar in columns 3-4.
// Before the repair, cavity 3 has flash beside it. Batch B2 has splay, which moves to cavity 4.
// `specks` has a character for each part: the cell of its black speck, from a, or a dot.
fn gated_parts(is_repaired: Bool, specks: Str) -> List<Drawn> {
  List.filled_by(specks.size, at => {
    (cavity, batch) = (at % 4 + 1, at / 48 + 1)
    var cells = List.filled(24, ".")
    if at % 48 < 44 {
      cells[2] = "F"
      cells[3] = "F"
    }

    if not is_repaired and cavity == 3 and at % 48 < 36 { cells[4] = "F" }
    if batch == 2 and (cavity == 4) == is_repaired { cells[23] = "Y" }
    if specks[at] != '.' { cells[specks[at] - 'a'] = "P" }
    Drawn { cavity, batch, rows: cells.chunks(6).map(row => row.join("")) }
  })
}

fn pack_gated_parts() {
  before = ".gk.ejqj...v.xa...u.uf..mxw..o.bn.st.p..vh..lgr."
    + "..s...t.wolh...e....b....qnfk.a.....m......pii.r"
  after = "a......gqtna.m.j..fr.v...s..os.uo.mrhp..b....n.j"
    + "..e.lt....i...bfgw...q....k...x...u.e...ip.vwklh"
  expect run_command("pack - -o old", input: sheet_of("P", gated_parts(false, before)))
    == CommandResult {}
  expect run_command("pack - -o new", input: sheet_of("Q", gated_parts(true, after)))
    == CommandResult {}
}

// Returns the part with these cells wiped clean.
fn wiped(part: Drawn, cells: Set<(Int, Int)>) -> Drawn {
  rows = List.filled_by(part.rows.size, y => {
    row = part.rows[y]
    List.filled_by(row.size, x => if cells.has((x, y)) { "." } else { row[x..x + 1] }).join("")
  })

  Drawn { ..part, rows }
}

// Whether some flaw hangs together only by its marks in these cells.
fn is_bridged(part: Drawn, cells: Set<(Int, Int)>) -> Bool {
  flaws.join(grid_of(part.rows.join(" ")).marks).any(flaw => {
    flaws.join(flaw.marks.filter(mark => not cells.has((mark.x, mark.y)))).size > 1
  })
}

// Returns the cells that show a mark in any of the maps for all the parts.
fn shown_cells(text: Str) -> Set<(Int, Int)> {
  var cells = Set<(Int, Int)>()
  for map in text.split_text("\nall parts\n").list()[1..] {
    for y, row in map.cut_text("\n\n").0.lines()[1..] {
      for x, shade in row.words().list() {
        if shade != "." { _ = cells.add((x, y)) }
      }
    }
  }

  cells
}

test "ignoring the gate's scar shows the flash beside it, and makes no spots of strays"
    with scenarios {
  with_tool(() => {
    pack_gated_parts()
    expect run_command("report old -n 10 --ignore 3-4,1")
      == CommandResult { stdout: ignored_scar_output }
    expect run_command("report old -n 10 --ignore 3-6,1-4")
      == CommandResult { stdout: ignored_most_output }
    expect run_command("compare old new -n 10 --ignore 3-4,1 --ignore 4,1-2")
      == CommandResult { stdout: ignored_compared_output }
  })
}

test "ignoring a cell that a weld line runs through adds no second weld line" with scenarios {
  with_tool(() => {
    expect report_on(sheet_of("A", before_small_runs()), "-n 30 --ignore 4,1")
      == ignored_weld_output
  })
}

test "marks in the areas only join flaws, and maps show just the other marks" (seed: u64)
    with scenarios {
  with_tool(() => {
    var rng = random.new(seed), options = "-n 3", ignored = Set<(Int, Int)>()

    // Each part comes twice, so that every flaw recurs and is drawn.
    once = draw_parts(edit rng)
    parts = once + once
    (width, height) = (once[0].rows[0].size, once[0].rows.size)

    // The areas all keep off one column, so that they leave a cell.
    spared = rng.below(width)
    for _ in 0..=rng.below(3) {
      (from, to) = if spared > 0 and (spared == width - 1 or rng.below(2) == 0) {
        (0, spared)
      } else {
        (spared + 1, width)
      }

      (left, top) = (from + rng.below(to - from), rng.below(height))
      (right, bottom) = (left + rng.below(to - left), top + rng.below(height - top))
      options.add(" --ignore {left + 1}-{right + 1},{top + 1}-{bottom + 1}")
      for x in left..=right {
        for y in top..=bottom { _ = ignored.add((x, y)) }
      }
    }

    clean = parts.map(part => if is_bridged(part, ignored) { part } else { wiped(part, ignored) })
    text = report_on(sheet_of("P", parts, :at_random(seed)), options)
    expect text == report_on(sheet_of("P", clean, :upright), options)

    var marked = Set<(Int, Int)>()
    for part in parts {
      for y, row in wiped(part, ignored).rows {
        for x, cell in row.bytes {
          if cell != '.' { _ = marked.add((x, y)) }
        }
      }
    }

    expect shown_cells(text) == marked
  })
}

test "one cell is enough to leave, and each area has a line, in the order given" with scenarios {
  with_tool(() => {
    text = report_on(two_parts, "-n 1 --ignore 1-3,2 --ignore 3-3,1-2 --ignore 1,1 --ignore 1,1")
    expect text.starts_with("""
      2 parts (0 clean) from 2 cavities and 1 batch. Minimum sample: 1.
      Ignoring columns 1-3, row 2.
      Ignoring column 3, rows 1-2.
      Ignoring column 1, row 1.
      Ignoring column 1, row 1.

      1. short shot in no one spot: undecided, too few parts from a second batch
         2 flaws on 2 of 2 parts (100.0%)

      """)
  })
}

test "areas are refused if they're malformed, reach beyond the upright grid or leave no cell"
    with scenarios {
  with_tool(() => {
    pack_gated_parts()
    command = each("report old -n 10", "compare old new -n 10")
    for area in ["4-3,1", "0,1", "1,0-2", "3", "3,", "1,2,3", "-3,1", "a,b", ""] {
      result = run_command("{command} --ignore 1,1 --ignore {area}")
      expect result.exit_code == 2 and result.stdout == "" and result.stderr.contains("--ignore")
    }

    grid = "the upright grid, which is 6 wide by 4 high"
    for area in ["1,4-5", "7,1", "256,1", "1,1-{"9".repeat(30)}"] {
      expect run_command("{command} --ignore 1,1 --ignore {area}")
        == refused("--ignore {area} reaches beyond {grid}")
    }

    for ignored in ["1-6,1-4", "1-3,1-4 --ignore 4-6,1-4", "1-6,1-3 --ignore 1-6,2-4"] {
      expect run_command("{command} --ignore {ignored}")
        == refused("--ignore leaves no cell of {grid}")
    }
  })
}
