import random
import server/scenarios { CommandResult, run_command }
import ../drawing
import ../sheets { Drawn, even_runs, parts_of, sheet_of }
import ./captions { caption_rate, short_shot_captions, short_shots }
import ./made_up { bar_parts, draw_parts, two_parts }
import ./tool { report_on, with_tool }

const bar_output: Str = embed "golden/bar.txt"
const bar_all_output: Str = embed "golden/bar_all.txt"
const scar_output: Str = embed "golden/scar.txt"
const frame_output: Str = embed "golden/frame.txt"

// Returns the cells that `is_kept` picks, column by column.
fn cells_where(width: Int, height: Int, is_kept: fn(Int, Int) -> Bool) -> List<(Int, Int)> {
  List.filled_by(width * height, at => (at / height, at % height)).filter(((x, y)) => is_kept(x, y))
}

// Every part has a gate's scar. Cavity 3 has flash near it, and cavity 2 has short shots of many
// sizes. Both kinds also have strays.
fn scarred_parts() -> List<Drawn> {
  stray_cells = cells_where(10, 6, (x, y) => x > 3 or y > 0)
  reaches = [[4, 4, 5, 5, 6, 8], [4, 5, 5, 5, 7, 8]]
  parts_of(even_runs([1, 2, 3, 4], [1, 2], 50), (cavity, batch, at) => {
    var rows = List.filled(6, List.filled(10, "."))
    rows[0][0] = "F"
    match at {
      0..=9 if cavity == 3 => rows[0][2] = "F"
      10..=24 => {
        stray = (2 * cavity + batch - 3) * 15 + at - 10
        rows[2 + stray / 10 % 4][stray % 10] = "F"
      }
      26..=31 if cavity == 2 => for edit row in rows {
        for x in 10 - reaches[batch - 1][at - 26]..10 { row[x] = "S" }
      }
      32..=38 => {
        (x, y) = stray_cells[(at - 32) * 8 + 4 * batch + cavity - 5]
        rows[y][x] = "S"
      }
      48..=49 => rows[0][1] = "F"
      else => {}
    }

    rows.map(row => row.join(""))
  })
}

test "report finds one flaw on parts that were held in different ways" with scenarios {
  with_tool(() => {
    expect run_command("pack sheet -o maps") == CommandResult {}
    expect run_command("report maps -n 1").stdout.starts_with("""
      2 parts (0 clean) from 2 cavities and 1 batch. Minimum sample: 1.

      1. short shot at columns 1-2, row 1: undecided, too few parts from a second batch
         2 flaws on 2 of 2 parts (100.0%)
      2. sink mark at column 3, row 2: undecided, too few parts from a second batch
         2 flaws on 2 of 2 parts (100.0%)

      """)
  })
}

test "the whole report is the same, however each part was held" (seed: u64) with scenarios {
  with_tool(() => {
    var rng = random.new(seed)
    parts = draw_parts(edit rng)
    expect report_on(sheet_of("P", parts, :at_random(seed)), "-n 3")
      == report_on(sheet_of("P", parts, :upright), "-n 3")
  })
}

test "each printed rate is that of a plain count, with the clean parts" (seed: u64) with scenarios {
  with_tool(() => {
    var rng = random.new(seed)
    parts = draw_parts(edit rng)
    text = report_on(sheet_of("P", parts, :upright), "-n 3")
    clean = parts.count(part => part.rows.all(row => row.bytes.all(cell => cell == '.')))
    expect text.starts_with("{parts.size} parts ({clean} clean)")
    expect text.contains("{short_shots(parts)} flaws on {short_shots(parts)} of {parts.size} parts")

    captions = short_shot_captions(text)
    var expected = Map<Text, Text>()
    expected["all parts"] = caption_rate(parts)
    for (singular, plural) in [("cavity", "cavities"), ("batch", "batches")] {
      var pooled = List<List<Drawn>>()
      for number, own in parts.group_by(part => if singular == "cavity" {
        part.cavity
      } else {
        part.batch
      }) {
        name = if singular == "cavity" { "cavity {number}" } else { "batch B{number}" }
        if captions.has(name) { expected[name] = caption_rate(own) } else { pooled.push(own) }
      }

      if not pooled.is_empty() {
        expected["{pooled.size} other {plural}"] = caption_rate(pooled.flat_map(own => own))
      }
    }

    expect captions == expected
  })
}

test "the legend comes once, before the first maps" with scenarios {
  with_tool(() => {
    text = report_on(two_parts, "-n 1")
    expect text.count(drawing.legend) == 1 and text.contains("{drawing.legend}\n== 1. ")
  })
}

test "a long part's maps are cropped, and ten batches share some unless all are asked for"
    with scenarios {
  with_tool(() => {
    expect report_on(sheet_of("P", bar_parts()), "-n 8") == bar_output
    expect report_on(sheet_of("P", bar_parts()), "-n 8 --all") == bar_all_output
  })
}

test "short shots of many sizes have a spot among strays, as has flash near a scar" with scenarios {
  with_tool(() => {
    expect report_on(sheet_of("P", scarred_parts()), "--min-sample 30") == scar_output
  })
}

test "strays on a frame don't hide a cavity's speck" with scenarios {
  with_tool(() => {
    frame = cells_where(8, 8, (x, y) => x % 7 == 0 or y % 7 == 0)
    parts = parts_of(even_runs([1, 2, 3, 4], [1, 2], 100), (cavity, batch, at) => {
      var rows = List.filled(8, List.filled(8, "."))
      (x, y) = frame[((2 * cavity + batch - 3) * 21 + at) % 28]
      if at < 21 { rows[y][x] = "P" } else if cavity == 3 and at < 30 { rows[0][4] = "P" }
      rows.map(row => row.join(""))
    })

    expect report_on(sheet_of("P", parts), "--min-sample 30") == frame_output
  })
}
