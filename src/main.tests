// These tests run the real main on a simulated machine, with the real C module.
import random
import server/scenarios {
  CommandResult, check_all_or_nothing, read_file, read_file_bytes, run_command, write_file,
}
import ./flaws
import ./samples { damage, grid_of }
import ./sheets { Drawn, Run, even_runs, parts_of, sheet_of }

const two_parts = """
  part P1 cavity 1 batch B7
  SS.
  ..K

  part P2 cavity 2 batch B7 mirrored turned 90
  K.
  .S
  .S

  """

fn with_tool(scene: fn()) {
  scenarios.run(main, autostart: false, files: [("sheet", two_parts)], scene)
}

fn refused(message: Str) -> CommandResult {
  CommandResult { exit_code: 1, stderr: "defectmap: {message}\n" }
}

fn bytes_of(path: Str) -> List<u8> { read_file_bytes(path) else panic("the file was written") }

test "pack saves each map as it was held" with scenarios {
  with_tool(() => {
    expect run_command("pack sheet -o maps") == CommandResult {}
    first = CModule.read(bytes_of("maps"))
    second = CModule.read(bytes_of("maps")[first.size..])
    expect first.map.cells == [1, 1, 0, 0, 0, 3]
    expect second.map == RawMap {
      part: "P2",
      cavity: "2",
      batch: "B7",
      quarter_turns: 1,
      is_mirrored: true,
      width: 2,
      height: 3,
      cells: [3, 0, 0, 1, 0, 1],
    }

    expect first.size + second.size == bytes_of("maps").size
  })
}

test "a pack that's refused changes no file" with scenarios {
  with_tool(() => {
    expect run_command("pack sheet -o maps") == CommandResult {}
    before = bytes_of("maps")
    expect run_command("pack - -o maps", input: two_parts + "...")
      == refused("-: line 9: the row isn't as long as the one above it")
    expect run_command("pack - -o maps", input: "part {"x".repeat(256)} cavity 1 batch 1\n.")
      == refused(
        "-: line 1: a name has to be 1 to 255 bytes of UTF-8, with no space or control character"
      )
    expect run_command("pack - -o maps") == refused("-: there are no maps to pack")
    expect run_command("pack sheet -o ./sheet") == refused("sheet: --out would overwrite the sheet")
    expect run_command("pack missing -o maps")
      == CommandResult { exit_code: 2, stderr: "defectmap: \"missing\": no such file or folder\n" }
    expect bytes_of("maps") == before and read_file("sheet") == two_parts
  })
}

test "show prints the maps as they were held, or upright" with scenarios {
  with_tool(() => {
    expect run_command("pack sheet -o maps") == CommandResult {}
    expect run_command("show maps") == CommandResult { stdout: two_parts + "\n" }
    expect run_command("show - --upright", input: bytes_of("maps")) == CommandResult {
      stdout: "part P1 cavity 1 batch B7\nSS.\n..K\n\npart P2 cavity 2 batch B7\nSS.\n..K\n\n",
    }
  })
}

test "show stops at a damaged map, and says where it is" with scenarios {
  with_tool(() => {
    expect run_command("pack sheet -o maps") == CommandResult {}
    write_file("cut", bytes_of("maps")[..40])
    expect run_command("show cut") == CommandResult {
      ..refused("cut: map 2, at byte 21: it's cut short"),
      stdout: "part P1 cavity 1 batch B7\nSS.\n..K\n\nincomplete\n",
    }

    junk = refused("sheet: map 1, at byte 0: it isn't a defect map")
    expect run_command("show sheet") == junk
    expect run_command("show maps sheet")
      == CommandResult { ..junk, stdout: "{two_parts}\nincomplete\n" }
  })
}

test "verify compares the readers on each map of each file" with scenarios {
  with_tool(() => {
    expect run_command("pack sheet -o maps") == CommandResult {}
    expect run_command("verify maps maps")
      == CommandResult { stdout: "Both readers agree on 24 cells in 4 maps.\n" }

    var damaged = bytes_of("maps")
    damaged[35] ^= 0x10
    expect run_command("verify maps -", input: damaged)
      == refused("-: map 2, at byte 21: its checksum is wrong")
  })
}

test "report finds one flaw on parts that were held in different ways" with scenarios {
  with_tool(() => {
    expect run_command("pack sheet -o maps") == CommandResult {}
    expect run_command("report maps -n 1").stdout.starts_with("""
      2 parts (0 clean) from 2 cavities and 1 batch. Minimum sample: 1.

      1. short shot at columns 1-2, row 1: undecided, too few parts from a second batch
         2 flaws on 2 of 2 parts (100.0%)
      2. sink mark at column 3, row 2: undecided, too few parts from a second batch
         2 flaws on 2 of 2 parts (100.0%)

      """)
  })
}

test "report prints nothing if any of its input is wrong" with scenarios {
  with_tool(() => {
    expect run_command("pack sheet -o maps") == CommandResult {}
    expect run_command("pack - -o tall", input: "part P3 cavity 1 batch B7\n..\n..\n..")
      == CommandResult {}
    expect run_command("report maps maps -n 1")
      == refused("maps: map 1, at byte 0: part P1 was already counted")
    expect run_command("report maps tall -n 1") == refused(
      "tall: map 1, at byte 0: upright, part P3 is 2 wide by 3 high, but the first was 3 wide by 2 high"
    )
    expect run_command("report - -n 1", input: bytes_of("maps")[..40])
      == refused("-: map 2, at byte 21: it's cut short")
    expect run_command("report - -n 1") == refused("-: it's empty")
    write_file("empty", "")
    expect run_command("report maps empty -n 30") == refused("empty: it's empty")
    for arguments in ["report maps", "report maps -n 0", "report -n 1"] {
      expect run_command(arguments) is CommandResult { exit_code: 2, stdout: "", .. }
    }
  })
}

test "a pack that's interrupted leaves the old maps or the new ones" with scenarios {
  with_tool(() => {
    expect run_command("pack - -o maps", input: "part a cavity 1 batch 1\n.") == CommandResult {}
    check_all_or_nothing("pack sheet -o maps", reads: ["show maps"])
  })
}

test "a report counts no file that has a damaged map" (seed: u64) with scenarios {
  with_tool(() => {
    expect run_command("pack sheet -o maps") == CommandResult {}
    maps = bytes_of("maps")
    var rng = random.new(seed)
    damaged = damage(maps, edit rng)
    write_file("damaged", damaged)
    result = run_command("report damaged -n 1")
    is_whole = damaged == maps or damaged == maps[..21] or damaged == maps[21..]
    expect result.exit_code == if is_whole { 0 } else { 1 }
    expect result.stdout.is_empty() == not is_whole
  })
}

// Returns one to four inputs. Half of them are sound, and the rest are damaged or can't be read.
fn draw_inputs(edit rng: random.Rng) -> List<Text> {
  write_file("folder/maps", bytes_of("maps"))
  List.filled_by(1 + rng.below(4), at => match rng.below(8) {
    0 => "missing"
    1 => "folder"
    2 | 3 => {
      write_file("damaged{at}", damage(bytes_of("maps"), edit rng))
      "damaged{at}"
    }
    else => "maps"
  })
}

test "repacking saves all of show's input, or changes nothing" (seed: u64) with scenarios {
  with_tool(() => {
    expect run_command("pack sheet -o maps") == CommandResult {}
    var rng = random.new(seed)
    inputs = draw_inputs(edit rng)
    shown = run_command("show {inputs.join(" ")} {["", "--upright"][rng.below(2)]}")
    write_file("saved", "as it was")
    repacked = run_command("pack - -o saved", input: shown.stdout)
    if shown.exit_code == 0 {
      expect repacked.exit_code == 0
      expect bytes_of("saved").size == inputs.sum(path => bytes_of(path).size)
    } else {
      expect repacked.exit_code == 1 and read_file("saved") == "as it was"
    }
  })
}

test "each command stops at an empty input, wherever it is, and names it" with scenarios {
  with_tool(() => {
    command = each("report -n 1", "show", "verify")
    (empty, at) = (each("empty", "-"), each(0..=2))
    write_file("empty", "")
    var inputs = List<Text>(), shown = ""
    for day in 0..2 {
      entry = "part P{day} cavity 1 batch 1\nS.\n\n"
      expect run_command("pack - -o day{day}", input: entry) == CommandResult {}
      inputs.push("day{day}")
      if day < at { shown.add(entry) }
    }

    inputs.insert(at, empty)
    stdout = if command == "show" and at > 0 { "{shown}incomplete\n" } else { "" }
    expect run_command("{command} {inputs.join(" ")} missing")
      == CommandResult { ..refused("{empty}: it's empty"), stdout }
  })
}

test "a file that's cut between two maps reads as a shorter one" with scenarios {
  with_tool(() => {
    expect run_command("pack sheet -o maps") == CommandResult {}
    expect run_command("report - -n 1", input: bytes_of("maps")[..21]).stdout.starts_with("1 part ")
  })
}

test "the legend comes once, before the first maps" with scenarios {
  with_tool(() => {
    text = report_on(two_parts, "-n 1")
    expect text.count(drawing.legend) == 1 and text.contains("{drawing.legend}\n== 1. ")
  })
}

// There may be more cavities or batches than get maps of their own. Only a part's first cell can
// have a short shot, so that's one finding.
fn draw_parts(edit rng: random.Rng) -> List<Drawn> {
  (width, height) = (2 + rng.below(4), 1 + rng.below(4))
  (cavities, batches) = (1 + rng.below(11), 1 + rng.below(11))
  List.filled_by(2 + rng.below(60), number => {
    (cavity, batch) = (rng.below(cavities), rng.below(batches))
    is_short = number < 2 or rng.below(10) < if cavity == 0 { 9 } else { 1 }
    is_clean = rng.below(2) == 0
    rows = List.filled_by(
      height,
      y => List
        .filled_by(width, x => {
          if is_short and x + y == 0 {
            "S"
          } else if is_clean {
            "."
          } else {
            [".", ".", "F", "K"][rng.below(4)]
          }
        })
        .join(""),
    )

    Drawn { cavity, batch, rows }
  })
}

fn report_on(sheet: Str, options: Str) -> Text {
  expect run_command("pack - -o maps", input: sheet) == CommandResult {}
  result = run_command("report maps {options}")
  expect result.exit_code == 0
  result.stdout
}

test "the whole report is the same, however each part was held" (seed: u64) with scenarios {
  with_tool(() => {
    var rng = random.new(seed)
    parts = draw_parts(edit rng)
    expect report_on(sheet_of("P", parts, :at_random(seed)), "-n 3")
      == report_on(sheet_of("P", parts, :upright), "-n 3")
  })
}

// Returns each caption of the short shot's maps, with the "affected/inspected" that's below it.
fn short_shot_captions(text: Str) -> Map<Text, Text> {
  section = text.split_text("\n== ").list()[1..].first_where(each => each.contains(". short shot"))
  lines = (section else panic("short shots recur")).lines()
  var captions = Map<Text, Text>()
  for at, line in lines {
    if not line.contains("/") { continue }
    above =
      lines[at - 1].split_text("  ").map(each => each.trim()).filter(each => not each.is_empty())
    for column, rate in line.words().filter(word => word.contains("/")) {
      captions[above[column]] = rate
    }
  }

  captions
}

fn short_shots(parts: [Drawn]) -> Int { parts.count(part => part.rows[0].starts_with("S")) }

fn caption_rate(parts: [Drawn]) -> Text { "{short_shots(parts)}/{parts.size}" }

test "each printed rate is that of a plain count, with the clean parts" (seed: u64) with scenarios {
  with_tool(() => {
    var rng = random.new(seed)
    parts = draw_parts(edit rng)
    text = report_on(sheet_of("P", parts, :upright), "-n 3")
    clean = parts.count(part => part.rows.all(row => row.bytes.all(cell => cell == '.')))
    expect text.starts_with("{parts.size} parts ({clean} clean)")
    expect text.contains("{short_shots(parts)} flaws on {short_shots(parts)} of {parts.size} parts")

    captions = short_shot_captions(text)
    var expected = Map<Text, Text>()
    expected["all parts"] = caption_rate(parts)
    for (singular, plural) in [("cavity", "cavities"), ("batch", "batches")] {
      var pooled = List<List<Drawn>>()
      for number, own in parts.group_by(part => if singular == "cavity" {
        part.cavity
      } else {
        part.batch
      }) {
        name = if singular == "cavity" { "cavity {number}" } else { "batch B{number}" }
        if captions.has(name) { expected[name] = caption_rate(own) } else { pooled.push(own) }
      }

      if not pooled.is_empty() {
        expected["{pooled.size} other {plural}"] = caption_rate(pooled.flat_map(own => own))
      }
    }

    expect captions == expected
  })
}

fn comparison_of(before: Str, after: Str, options: Str) -> Text {
  expect run_command("pack - -o before", input: before) == CommandResult {}
  expect run_command("pack - -o after", input: after) == CommandResult {}
  result = run_command("compare before after {options}")
  expect result.exit_code == 0 and result.stderr == ""
  result.stdout
}

// Each cavity makes 20 parts of each batch. A flaw is its letter, the words that pick its cavity or
// batch, and how many of each 20 have it.
fn trial(cavities: [Int], batches: [Int], flaws: [(Str, Str, Int)]) -> List<Drawn> {
  parts_of(even_runs(cavities, batches, 20), (cavity, batch, at) => {
    source = "cavity {cavity} batch B{batch}"
    letters = flaws.filter(flaw => source.contains(flaw.1) and at < flaw.2).map(flaw => flaw.0)
    row = "F S K W L Y P C".words().map(letter => if letters.has(letter) { letter } else { "." })
    [row.join("")]
  })
}

fn before_repair() -> List<Drawn> {
  trial(
    [1, 2, 3, 4],
    [1, 2, 3, 4],
    [
      ("W", "", 8),
      ("L", "", 4),
      ("K", "cavity 2", 10),
      ("F", "cavity 3", 12),
      ("Y", "batch B1", 11),
      ("P", "batch B2", 14),
      ("C", "cavity 4 batch B1", 1),
    ],
  )
}

fn after_repair() -> List<Drawn> {
  trial(
    [1, 2, 3, 4],
    [2, 5, 6],
    [("W", "", 7), ("L", "", 1), ("S", "cavity 1", 9), ("K", "cavity 4", 10)],
  )
}

const repaired_output: Str = embed "golden/repaired.txt"
const reversed_output: Str = embed "golden/reversed.txt"
const blocked_output: Str = embed "golden/blocked.txt"

test "compare says which flaws a repair made better or worse" with scenarios {
  with_tool(() => {
    expect comparison_of(
      sheet_of("A", before_repair()),
      sheet_of("R", after_repair()),
      "--min-sample 30",
    ) == repaired_output
  })
}

test "compare can call a flaw worse, but not better, while each cavity is short of parts"
    with scenarios {
  with_tool(() => {
    expect comparison_of(sheet_of("R", after_repair()), sheet_of("A", before_repair()), "-n 61")
      == reversed_output
  })
}

test "compare doesn't take a blocked cavity or a change of batch for a repair" with scenarios {
  with_tool(() => {
    blocked = trial(
      [5, 4, 2, 1],
      [7, 8],
      [
        ("W", "cavity 4", 18),
        ("W", "cavity 2", 8),
        ("W", "cavity 1", 18),
        ("P", "cavity 4 batch B8", 10),
        ("P", "cavity 2 batch B8", 10),
        ("P", "cavity 1 batch B8", 10),
      ],
    )
    expect comparison_of(sheet_of("A", before_repair()), sheet_of("K", blocked), "-n 40")
      == blocked_output
  })
}

test "a cavity that's worse within a set-apart batch has its own line and maps" with scenarios {
  with_tool(() => {
    flaws = [("F", "batch B2", 2), ("F", "cavity 1 batch B2", 12), ("F", "cavity 2 batch B2", 12)]
    before = trial([1, 2, 3], [1, 2], flaws)
    after = trial([1, 2, 3], [1, 2], [("F", "cavity 3 batch B2", 18)])
    text = comparison_of(sheet_of("A", before), sheet_of("R", after), "-n 20")
    expect text.contains("1. flash at column 1, row 1: worse\n") and text.contains("""
         batch B2: no clear change, 26 of 60 parts (43.3%) to 18 of 60 parts (30.0%)
         cavity 3 in batch B2: worse, 2 of 20 parts (10.0%) to 18 of 20 parts (90.0%)

      The maps
      """)
    expect text.ends_with("""
      2 . . . . . . .     1 . . . . . . .

      cavity 3 in batch B2 before    cavity 3 in batch B2 after
      2/20 10.0%                     18/20 90.0%
      1 . . . . . . .                9 . . . . . . .

      """)
  })
}

test "a flaw recurs if it's on one part of each file" with scenarios {
  with_tool(() => {
    (first, second) = ("part 1 cavity 1 batch A\n", "part 2 cavity １ batch A\n")
    expect comparison_of("{first}S..", "{second}...", "-n 1") == """
      Before: 1 part (0 clean) from 1 cavity and 1 batch.
      After: 1 part (1 clean) from 1 cavity and 1 batch.
      Minimum sample: 1.

      No flaw recurs.
      Strays that don't recur: short shot.

      """
    expect comparison_of("{first}S..", "{second}S..", "-n 1").contains("""
      1. short shot at column 1, row 1: no clear change
         before: 1 of 1 part (100.0%)
         after: 1 of 1 part (100.0%)
         all cavities: no clear change
         cavity 1: no clear change, 1 of 1 part (100.0%) to 1 of 1 part (100.0%)

      """)
  })
}

test "compare takes and refuses just the inputs that report does" with scenarios {
  with_tool(() => {
    _ = comparison_of(two_parts, "part P3 cavity 1 batch B7\n...\n...", "-n 1")
    expect run_command("pack - -o tall", input: "part P4 cavity 1 batch B7\n.\n.")
      == CommandResult {}
    write_file("empty", "")
    write_file("cut", bytes_of("before")[..40])
    names = ["before", "after", "-", "tall", "empty", "cut", "missing"]
    for first in names {
      for second in names {
        reported = run_command("report {first} {second} -n 1", input: bytes_of("after"))
        compared = run_command("compare {first} {second} -n 1", input: bytes_of("after"))
        if reported.exit_code == 0 {
          expect compared.exit_code == 0
          expect compared == run_command("compare {"{first} {second}".replace("-", "after")} -n 1")
        } else {
          expect compared == reported
        }
      }
    }

    expect run_command("compare before before -n 30")
      == refused("before: map 1, at byte 0: part P1 was already counted")
    expect run_command("compare before empty -n 30") == refused("empty: it's empty")
    for rest in ["-n 1", "after", "after -n 0", "after tall -n 1", "after -n 1 --all"] {
      expect run_command("compare before {rest}") is CommandResult { exit_code: 2, stdout: "", .. }
    }
  })
}

test "a pair of maps is cropped to the marks of both files" with scenarios {
  with_tool(() => {
    before = "part 1 cavity 1 batch A\n{".".repeat(34)}S....."
    after = "part 2 cavity 1 batch A\n{".".repeat(34)}..S..."
    expect comparison_of(before, after, "-n 1").ends_with("""
      Showing columns 33-39, row 1.

      all parts before    all parts after
      1/1 100.0%          1/1 100.0%
      . . # . . . .       . . . . # . .

      """)
  })
}

// Returns a file of 4 cavities and 3 batches, with short shots from one cavity and from one batch.
fn draw_trial(edit rng: random.Rng) -> List<Drawn> {
  (bad_cavity, bad_batch) = (rng.below(4), rng.below(3))
  List.filled_by(100 + rng.below(60), _ => {
    (cavity, batch) = (rng.below(4), rng.below(3))
    is_short = rng.below(20) < if cavity == bad_cavity or batch == bad_batch { 19 } else { 1 }
    rows: List<Text> = [if is_short { "S.." } else { "..." }, ["...", ".FF", "..K"][rng.below(3)]]
    Drawn { cavity, batch, rows }
  })
}

test "the whole comparison is the same, however each part was held" (seed: u64) with scenarios {
  with_tool(() => {
    var rng = random.new(seed)
    before = draw_trial(edit rng)
    after = draw_trial(edit rng)
    (held_before, held_after) =
      (sheet_of("A", before, :at_random(seed)), sheet_of("R", after, :at_random(~seed)))
    expect comparison_of(held_before, held_after, "-n 10")
      == comparison_of(sheet_of("A", before, :upright), sheet_of("R", after, :upright), "-n 10")
  })
}

test "each pair of maps is drawn from its line's parts, with the clean ones" (seed: u64)
    with scenarios {
  with_tool(() => {
    var rng = random.new(seed)
    before = draw_trial(edit rng)
    after = draw_trial(edit rng)
    text = comparison_of(sheet_of("A", before, :upright), sheet_of("R", after, :upright), "-n 10")
    sections = text.split_text(". short shot").list()
    lines = sections[1].replace("\n   ", "|").lines()[0]
    maps = sections[2].cut_text("\n== ").0

    // Each caption's rate, and the shade of the first cell below it.
    var captions = Map<Text, Text>(), shades = List<Text>()
    names = lines.split('|')
      .list()[4..]
      .filter(line => line.contains(": better,") or line.contains(": worse,"))
    for name in ["all parts"] + names.map(line => line.cut(':').0) {
      for (side, parts) in [("before", before), ("after", after)] {
        own = parts.filter(part => {
          is_set_apart = lines.contains("|batch B{part.batch}:")
          name == "all parts"
            or name == "cavity {part.cavity} in batch B{part.batch}"
            or name == if is_set_apart { "batch B{part.batch}" } else { "cavity {part.cavity}" }
        })

        captions["{name} {side}"] = caption_rate(own)
        tenths = 10 * short_shots(own) / own.size
        shades.push(if short_shots(own) == 0 { "." } else { "+123456789#"[tenths..tenths + 1] })
      }
    }

    expect short_shot_captions(text) == captions
    top_rows = maps.split_text("\n\n").list()[1..].map(pair => pair.lines()[2].words().list())
    expect top_rows.flat_map(cells => [cells[0], cells[3]]).join("") == shades.join("")
  })
}

// Four cavities make 12 parts from each of two batches, and most have a gate scar in columns 3-4.
// Before the repair, cavity 3 has flash beside it. Batch B2 has splay, which moves to cavity 4.
// `specks` has a character for each part: the cell of its black speck, from a, or a dot.
fn gated_parts(is_repaired: Bool, specks: Str) -> List<Drawn> {
  List.filled_by(specks.size, at => {
    (cavity, batch) = (at % 4 + 1, at / 48 + 1)
    var cells = List.filled(24, ".")
    if at % 48 < 44 {
      cells[2] = "F"
      cells[3] = "F"
    }

    if not is_repaired and cavity == 3 and at % 48 < 36 { cells[4] = "F" }
    if batch == 2 and (cavity == 4) == is_repaired { cells[23] = "Y" }
    if specks[at] != '.' { cells[specks[at] - 'a'] = "P" }
    Drawn { cavity, batch, rows: cells.chunks(6).map(row => row.join("")) }
  })
}

fn pack_gated_parts() {
  before = ".gk.ejqj...v.xa...u.uf..mxw..o.bn.st.p..vh..lgr."
    + "..s...t.wolh...e....b....qnfk.a.....m......pii.r"
  after = "a......gqtna.m.j..fr.v...s..os.uo.mrhp..b....n.j"
    + "..e.lt....i...bfgw...q....k...x...u.e...ip.vwklh"
  expect run_command("pack - -o old", input: sheet_of("P", gated_parts(false, before)))
    == CommandResult {}
  expect run_command("pack - -o new", input: sheet_of("Q", gated_parts(true, after)))
    == CommandResult {}
}

const ignored_scar_output: Str = embed "golden/ignored_scar.txt"
const ignored_most_output: Str = embed "golden/ignored_most.txt"
const ignored_compared_output: Str = embed "golden/ignored_compared.txt"

test "ignoring the gate's scar shows the flash beside it, and makes no spots of strays"
    with scenarios {
  with_tool(() => {
    pack_gated_parts()
    expect run_command("report old -n 10 --ignore 3-4,1")
      == CommandResult { stdout: ignored_scar_output }
    expect run_command("report old -n 10 --ignore 3-6,1-4")
      == CommandResult { stdout: ignored_most_output }
    expect run_command("compare old new -n 10 --ignore 3-4,1 --ignore 4,1-2")
      == CommandResult { stdout: ignored_compared_output }
  })
}

test "areas are refused if they're malformed, reach beyond the upright grid or leave no cell"
    with scenarios {
  with_tool(() => {
    pack_gated_parts()
    command = each("report old -n 10", "compare old new -n 10")
    for area in ["4-3,1", "0,1", "1,0-2", "3", "3,", "1,2,3", "-3,1", "a,b", ""] {
      result = run_command("{command} --ignore 1,1 --ignore {area}")
      expect result.exit_code == 2 and result.stdout == "" and result.stderr.contains("--ignore")
    }

    grid = "the upright grid, which is 6 wide by 4 high"
    for area in ["1,4-5", "7,1", "256,1", "1,1-{"9".repeat(30)}"] {
      expect run_command("{command} --ignore 1,1 --ignore {area}")
        == refused("--ignore {area} reaches beyond {grid}")
    }

    for ignored in ["1-6,1-4", "1-3,1-4 --ignore 4-6,1-4", "1-6,1-3 --ignore 1-6,2-4"] {
      expect run_command("{command} --ignore {ignored}")
        == refused("--ignore leaves no cell of {grid}")
    }
  })
}

test "one cell is enough to leave, and each area has a line, in the order given" with scenarios {
  with_tool(() => {
    text = report_on(two_parts, "-n 1 --ignore 1-3,2 --ignore 3-3,1-2 --ignore 1,1 --ignore 1,1")
    expect text.starts_with("""
      2 parts (0 clean) from 2 cavities and 1 batch. Minimum sample: 1.
      Ignoring columns 1-3, row 2.
      Ignoring column 3, rows 1-2.
      Ignoring column 1, row 1.
      Ignoring column 1, row 1.

      1. short shot in no one spot: undecided, too few parts from a second batch
         2 flaws on 2 of 2 parts (100.0%)

      """)
  })
}

// Returns the part with these cells wiped clean.
fn wiped(part: Drawn, cells: Set<(Int, Int)>) -> Drawn {
  rows = List.filled_by(part.rows.size, y => {
    row = part.rows[y]
    List.filled_by(row.size, x => if cells.has((x, y)) { "." } else { row[x..x + 1] }).join("")
  })

  Drawn { ..part, rows }
}

// Whether some flaw hangs together only by its marks in these cells.
fn is_bridged(part: Drawn, cells: Set<(Int, Int)>) -> Bool {
  flaws.join(grid_of(part.rows.join(" ")).marks).any(flaw => {
    flaws.join(flaw.marks.filter(mark => not cells.has((mark.x, mark.y)))).size > 1
  })
}

// Returns the cells that show a mark in any of the maps for all the parts.
fn shown_cells(text: Str) -> Set<(Int, Int)> {
  var cells = Set<(Int, Int)>()
  for map in text.split_text("\nall parts\n").list()[1..] {
    for y, row in map.cut_text("\n\n").0.lines()[1..] {
      for x, shade in row.words().list() {
        if shade != "." { _ = cells.add((x, y)) }
      }
    }
  }

  cells
}

test "marks in the areas only join flaws, and maps show just the other marks" (seed: u64)
    with scenarios {
  with_tool(() => {
    var rng = random.new(seed), options = "-n 3", ignored = Set<(Int, Int)>()

    // Each part comes twice, so that every flaw recurs and is drawn.
    once = draw_parts(edit rng)
    parts = once + once
    (width, height) = (once[0].rows[0].size, once[0].rows.size)

    // The areas all keep off one column, so that they leave a cell.
    spared = rng.below(width)
    for _ in 0..=rng.below(3) {
      (from, to) = if spared > 0 and (spared == width - 1 or rng.below(2) == 0) {
        (0, spared)
      } else {
        (spared + 1, width)
      }

      (left, top) = (from + rng.below(to - from), rng.below(height))
      (right, bottom) = (left + rng.below(to - left), top + rng.below(height - top))
      options.add(" --ignore {left + 1}-{right + 1},{top + 1}-{bottom + 1}")
      for x in left..=right {
        for y in top..=bottom { _ = ignored.add((x, y)) }
      }
    }

    clean = parts.map(part => if is_bridged(part, ignored) { part } else { wiped(part, ignored) })
    text = report_on(sheet_of("P", parts, :at_random(seed)), options)
    expect text == report_on(sheet_of("P", clean, :upright), options)

    var marked = Set<(Int, Int)>()
    for part in parts {
      for y, row in wiped(part, ignored).rows {
        for x, cell in row.bytes {
          if cell != '.' { _ = marked.add((x, y)) }
        }
      }
    }

    expect shown_cells(text) == marked
  })
}

// Five cavities run batch B1, and three of them make as many parts from B2.
fn full_runs() -> List<Run> { List.filled_by(8, at => (at % 5 + 1, at / 5 + 1, 40)) }

// Batch B2 has splay, burns and flow marks. Every part has a weld line, which runs on in two.
fn before_small_runs() -> List<Drawn> {
  parts_of(full_runs() + [(4, 2, 12)], (cavity, batch, at) => {
    last: Text = match (cavity, batch) {
      (1..=3, 2) if at < 20 => "Y.B.L.."
      (4, 2) if at < 6 => "....L.."
      else => "......."
    }

    match (cavity, batch, at) {
      (1, 1, 0) => ["WWWWW..", ".......", ".......", last]
      (2, 1, 0) => ["WWWW...", "....W..", ".......", last]
      else => ["WWW....", ".......", ".......", last]
    }
  })
}

// Only the two small runs of B2 still have its flaws.
fn after_small_runs() -> List<Drawn> {
  parts_of(full_runs() + [(4, 2, 12), (5, 2, 20)], (cavity, batch, at) => {
    last: Text = match (cavity, batch) {
      (4, 2) => if at < 8 { "Y...L.." } else { "Y......" }
      (5, 2) => if at < 1 { "..B.L.." } else { "..B...." }
      else => "......."
    }

    ["WWW....", ".......", ".......", last]
  })
}

const small_runs_output: Str = embed "golden/small_runs.txt"

test "a repair is undecided while a cavity goes bad on a few parts of a set-apart batch"
    with scenarios {
  with_tool(() => {
    expect comparison_of(
      sheet_of("A", before_small_runs()),
      sheet_of("Z", after_small_runs()),
      "-n 30",
    ) == small_runs_output
  })
}

const ignored_weld_output: Str = embed "golden/ignored_weld.txt"

test "ignoring a cell that a weld line runs through adds no second weld line" with scenarios {
  with_tool(() => {
    expect report_on(sheet_of("A", before_small_runs()), "-n 30 --ignore 4,1")
      == ignored_weld_output
  })
}

// Returns the cells that `is_kept` picks, column by column.
fn cells_where(width: Int, height: Int, is_kept: fn(Int, Int) -> Bool) -> List<(Int, Int)> {
  List.filled_by(width * height, at => (at / height, at % height)).filter(((x, y)) => is_kept(x, y))
}

// Every part has a gate's scar. Cavity 3 has flash near it, and cavity 2 has short shots of many
// sizes. Both kinds also have strays.
fn scarred_parts() -> List<Drawn> {
  stray_cells = cells_where(10, 6, (x, y) => x > 3 or y > 0)
  reaches = [[4, 4, 5, 5, 6, 8], [4, 5, 5, 5, 7, 8]]
  parts_of(even_runs([1, 2, 3, 4], [1, 2], 50), (cavity, batch, at) => {
    var rows = List.filled(6, List.filled(10, "."))
    rows[0][0] = "F"
    match at {
      0..=9 if cavity == 3 => rows[0][2] = "F"
      10..=24 => {
        stray = (2 * cavity + batch - 3) * 15 + at - 10
        rows[2 + stray / 10 % 4][stray % 10] = "F"
      }
      26..=31 if cavity == 2 => for edit row in rows {
        for x in 10 - reaches[batch - 1][at - 26]..10 { row[x] = "S" }
      }
      32..=38 => {
        (x, y) = stray_cells[(at - 32) * 8 + 4 * batch + cavity - 5]
        rows[y][x] = "S"
      }
      48..=49 => rows[0][1] = "F"
      else => {}
    }

    rows.map(row => row.join(""))
  })
}

const scar_output: Str = embed "golden/scar.txt"

test "short shots of many sizes have a spot among strays, as has flash near a scar" with scenarios {
  with_tool(() => {
    expect report_on(sheet_of("P", scarred_parts()), "--min-sample 30") == scar_output
  })
}

const frame_output: Str = embed "golden/frame.txt"

test "strays on a frame don't hide a cavity's speck" with scenarios {
  with_tool(() => {
    frame = cells_where(8, 8, (x, y) => x % 7 == 0 or y % 7 == 0)
    parts = parts_of(even_runs([1, 2, 3, 4], [1, 2], 100), (cavity, batch, at) => {
      var rows = List.filled(8, List.filled(8, "."))
      (x, y) = frame[((2 * cavity + batch - 3) * 21 + at) % 28]
      if at < 21 { rows[y][x] = "P" } else if cavity == 3 and at < 30 { rows[0][4] = "P" }
      rows.map(row => row.join(""))
    })

    expect report_on(sheet_of("P", parts), "--min-sample 30") == frame_output
  })
}

// Two cavities make 4 parts from each of ten batches, on a grid that's too wide to draw whole.
// Cavity 2 has flash at the right end, and batch B7 has a void at the left.
fn bar_parts() -> List<Drawn> {
  runs = even_runs([1, 2], List.filled_by(10, at => at + 1), 4)
  parts_of(runs, (cavity, batch, at) => {
    has_flash = cavity == 2 and at < [3, 2, 3, 2, 3, 2, 3, 2, 4, 4][batch - 1]
    (flash, void) = (if has_flash { "F" } else { "." }, if batch == 7 { "V" } else { "." })
    ["{".".repeat(31)}{flash}..", "{void}{".".repeat(31)}{flash}."]
  })
}

const bar_output: Str = embed "golden/bar.txt"
const bar_all_output: Str = embed "golden/bar_all.txt"

test "a long part's maps are cropped, and ten batches share some unless all are asked for"
    with scenarios {
  with_tool(() => {
    expect report_on(sheet_of("P", bar_parts()), "-n 8") == bar_output
    expect report_on(sheet_of("P", bar_parts()), "-n 8 --all") == bar_all_output
  })
}

// The first part is typed in full-width characters, as a Japanese keyboard gives them.
const typed_parts = """
  # 昼勤
  part　Ｑ１　cavity　３　batch　樹脂Ａ　mirrored　turned　９０
  Ｋ．
  ．Ｓ
  ．Ｓ

  part Q2 cavity 3 batch 樹脂A turned 270
  .K
  S.
  S.

  """

test "a full-width sheet packs as a half-width one, and a refused sheet leaves it alone"
    with scenarios {
  with_tool(() => {
    expect run_command("pack - -o typed.dm", input: typed_parts) == CommandResult {}
    expect run_command("show typed.dm --upright") == CommandResult {
      stdout: "part Q1 cavity 3 batch 樹脂A\nSS.\n..K\n\npart Q2 cavity 3 batch 樹脂A\nSS.\n..K\n\n",
    }

    saved = bytes_of("typed.dm")
    expect run_command("pack - -o typed.dm", input: "part Q3 cavity 3 batch B1\nS..\n.K\n")
      == refused("-: line 3: the row isn't as long as the one above it")
    expect bytes_of("typed.dm") == saved
  })
}

test "verify takes files of two designs of part together, and report doesn't" with scenarios {
  with_tool(() => {
    expect run_command("pack - -o bar.dm", input: sheet_of("P", bar_parts())) == CommandResult {}
    expect run_command("pack - -o typed.dm", input: typed_parts) == CommandResult {}
    expect run_command("verify bar.dm typed.dm")
      == CommandResult { stdout: "Both readers agree on 5,452 cells in 82 maps.\n" }
    expect run_command("report bar.dm typed.dm -n 8") == refused(
      "typed.dm: map 1, at byte 0: upright, part Q1 is 3 wide by 2 high, but the first was 34 wide by 2 high"
    )
  })
}
