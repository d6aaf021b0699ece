import random
import server/scenarios
import ../sheets { Drawn, even_runs, parts_of, sheet_of }
import ./captions { caption_rate, short_shot_captions, short_shots }
import ./made_up { after_small_runs, before_small_runs }
import ./tool { comparison_of, with_tool }

const repaired_output: Str = embed "golden/repaired.txt"
const reversed_output: Str = embed "golden/reversed.txt"
const blocked_output: Str = embed "golden/blocked.txt"
const small_runs_output: Str = embed "golden/small_runs.txt"

// Each cavity makes 20 parts of each batch. A flaw is its letter, the words that pick its cavity or
// batch, and how many of each 20 have it.
fn trial(cavities: [Int], batches: [Int], flaws: [(Str, Str, Int)]) -> List<Drawn> {
  parts_of(even_runs(cavities, batches, 20), (cavity, batch, at) => {
    source = "cavity {cavity} batch B{batch}"
    letters = flaws.filter(flaw => source.contains(flaw.1) and at < flaw.2).map(flaw => flaw.0)
    row = "F S K W L Y P C".words().map(letter => if letters.has(letter) { letter } else { "." })
    [row.join("")]
  })
}

fn before_repair() -> List<Drawn> {
  trial(
    [1, 2, 3, 4],
    [1, 2, 3, 4],
    [
      ("W", "", 8),
      ("L", "", 4),
      ("K", "cavity 2", 10),
      ("F", "cavity 3", 12),
      ("Y", "batch B1", 11),
      ("P", "batch B2", 14),
      ("C", "cavity 4 batch B1", 1),
    ],
  )
}

fn after_repair() -> List<Drawn> {
  trial(
    [1, 2, 3, 4],
    [2, 5, 6],
    [("W", "", 7), ("L", "", 1), ("S", "cavity 1", 9), ("K", "cavity 4", 10)],
  )
}

// Returns a file of 4 cavities and 3 batches, with short shots from one cavity and from one batch.
fn draw_trial(edit rng: random.Rng) -> List<Drawn> {
  (bad_cavity, bad_batch) = (rng.below(4), rng.below(3))
  List.filled_by(100 + rng.below(60), _ => {
    (cavity, batch) = (rng.below(4), rng.below(3))
    is_short = rng.below(20) < if cavity == bad_cavity or batch == bad_batch { 19 } else { 1 }
    rows: List<Text> = [if is_short { "S.." } else { "..." }, ["...", ".FF", "..K"][rng.below(3)]]
    Drawn { cavity, batch, rows }
  })
}

test "compare says which flaws a repair made better or worse" with scenarios {
  with_tool(() => {
    expect comparison_of(
      sheet_of("A", before_repair()),
      sheet_of("R", after_repair()),
      "--min-sample 30",
    ) == repaired_output
  })
}

test "compare can call a flaw worse, but not better, while each cavity is short of parts"
    with scenarios {
  with_tool(() => {
    expect comparison_of(sheet_of("R", after_repair()), sheet_of("A", before_repair()), "-n 61")
      == reversed_output
  })
}

test "compare doesn't take a blocked cavity or a change of batch for a repair" with scenarios {
  with_tool(() => {
    blocked = trial(
      [5, 4, 2, 1],
      [7, 8],
      [
        ("W", "cavity 4", 18),
        ("W", "cavity 2", 8),
        ("W", "cavity 1", 18),
        ("P", "cavity 4 batch B8", 10),
        ("P", "cavity 2 batch B8", 10),
        ("P", "cavity 1 batch B8", 10),
      ],
    )
    expect comparison_of(sheet_of("A", before_repair()), sheet_of("K", blocked), "-n 40")
      == blocked_output
  })
}

test "a cavity that's worse within a set-apart batch has its own line and maps" with scenarios {
  with_tool(() => {
    flaws = [("F", "batch B2", 2), ("F", "cavity 1 batch B2", 12), ("F", "cavity 2 batch B2", 12)]
    before = trial([1, 2, 3], [1, 2], flaws)
    after = trial([1, 2, 3], [1, 2], [("F", "cavity 3 batch B2", 18)])
    text = comparison_of(sheet_of("A", before), sheet_of("R", after), "-n 20")
    expect text.contains("1. flash at column 1, row 1: worse\n") and text.contains("""
         batch B2: no clear change, 26 of 60 parts (43.3%) to 18 of 60 parts (30.0%)
         cavity 3 in batch B2: worse, 2 of 20 parts (10.0%) to 18 of 20 parts (90.0%)

      The maps
      """)
    expect text.ends_with("""
      2 . . . . . . .     1 . . . . . . .

      cavity 3 in batch B2 before    cavity 3 in batch B2 after
      2/20 10.0%                     18/20 90.0%
      1 . . . . . . .                9 . . . . . . .

      """)
  })
}

test "a repair is undecided while a cavity goes bad on a few parts of a set-apart batch"
    with scenarios {
  with_tool(() => {
    expect comparison_of(
      sheet_of("A", before_small_runs()),
      sheet_of("Z", after_small_runs()),
      "-n 30",
    ) == small_runs_output
  })
}

test "a flaw recurs if it's on one part of each file" with scenarios {
  with_tool(() => {
    (first, second) = ("part 1 cavity 1 batch A\n", "part 2 cavity １ batch A\n")
    expect comparison_of("{first}S..", "{second}...", "-n 1") == """
      Before: 1 part (0 clean) from 1 cavity and 1 batch.
      After: 1 part (1 clean) from 1 cavity and 1 batch.
      Minimum sample: 1.

      No flaw recurs.
      Strays that don't recur: short shot.

      """
    expect comparison_of("{first}S..", "{second}S..", "-n 1").contains("""
      1. short shot at column 1, row 1: no clear change
         before: 1 of 1 part (100.0%)
         after: 1 of 1 part (100.0%)
         all cavities: no clear change
         cavity 1: no clear change, 1 of 1 part (100.0%) to 1 of 1 part (100.0%)

      """)
  })
}

test "the whole comparison is the same, however each part was held" (seed: u64) with scenarios {
  with_tool(() => {
    var rng = random.new(seed)
    before = draw_trial(edit rng)
    after = draw_trial(edit rng)
    (held_before, held_after) =
      (sheet_of("A", before, :at_random(seed)), sheet_of("R", after, :at_random(~seed)))
    expect comparison_of(held_before, held_after, "-n 10")
      == comparison_of(sheet_of("A", before, :upright), sheet_of("R", after, :upright), "-n 10")
  })
}

test "a pair of maps is cropped to the marks of both files" with scenarios {
  with_tool(() => {
    before = "part 1 cavity 1 batch A\n{".".repeat(34)}S....."
    after = "part 2 cavity 1 batch A\n{".".repeat(34)}..S..."
    expect comparison_of(before, after, "-n 1").ends_with("""
      Showing columns 33-39, row 1.

      all parts before    all parts after
      1/1 100.0%          1/1 100.0%
      . . # . . . .       . . . . # . .

      """)
  })
}

test "each pair of maps is drawn from its line's parts, with the clean ones" (seed: u64)
    with scenarios {
  with_tool(() => {
    var rng = random.new(seed)
    before = draw_trial(edit rng)
    after = draw_trial(edit rng)
    text = comparison_of(sheet_of("A", before, :upright), sheet_of("R", after, :upright), "-n 10")
    sections = text.split_text(". short shot").list()
    lines = sections[1].replace("\n   ", "|").lines()[0]
    maps = sections[2].cut_text("\n== ").0

    // Each caption's rate, and the shade of the first cell below it.
    var captions = Map<Text, Text>(), shades = List<Text>()
    names = lines.split('|')
      .list()[4..]
      .filter(line => line.contains(": better,") or line.contains(": worse,"))
    for name in ["all parts"] + names.map(line => line.cut(':').0) {
      for (side, parts) in [("before", before), ("after", after)] {
        own = parts.filter(part => {
          is_set_apart = lines.contains("|batch B{part.batch}:")
          name == "all parts"
            or name == "cavity {part.cavity} in batch B{part.batch}"
            or name == if is_set_apart { "batch B{part.batch}" } else { "cavity {part.cavity}" }
        })

        captions["{name} {side}"] = caption_rate(own)
        tenths = 10 * short_shots(own) / own.size
        shades.push(if short_shots(own) == 0 { "." } else { "+123456789#"[tenths..tenths + 1] })
      }
    }

    expect short_shot_captions(text) == captions
    top_rows = maps.split_text("\n\n").list()[1..].map(pair => pair.lines()[2].words().list())
    expect top_rows.flat_map(cells => [cells[0], cells[3]]).join("") == shades.join("")
  })
}
