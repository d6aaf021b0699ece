import random
import server/scenarios { CommandResult, check_all_or_nothing, read_file, run_command, write_file }
import ../c_module { CModule, RawMap }
import ../samples { damage }
import ./made_up { two_parts, typed_parts }
import ./tool { bytes_of, refused, with_tool }

// Returns one to four inputs. Half of them are sound, and the rest are damaged or can't be read.
fn draw_inputs(edit rng: random.Rng) -> List<Text> {
  write_file("folder/maps", bytes_of("maps"))
  List.filled_by(1 + rng.below(4), at => match rng.below(8) {
    0 => "missing"
    1 => "folder"
    2 | 3 => {
      write_file("damaged{at}", damage(bytes_of("maps"), edit rng))
      "damaged{at}"
    }
    else => "maps"
  })
}

test "pack saves each map as it was held" with scenarios {
  with_tool(() => {
    expect run_command("pack sheet -o maps") == CommandResult {}
    first = CModule.read(bytes_of("maps"))
    second = CModule.read(bytes_of("maps")[first.size..])
    expect first.map.cells == [1, 1, 0, 0, 0, 3]
    expect second.map == RawMap {
      part: "P2",
      cavity: "2",
      batch: "B7",
      quarter_turns: 1,
      is_mirrored: true,
      width: 2,
      height: 3,
      cells: [3, 0, 0, 1, 0, 1],
    }

    expect first.size + second.size == bytes_of("maps").size
  })
}

test "a full-width sheet packs as a half-width one, and a refused sheet leaves it alone"
    with scenarios {
  with_tool(() => {
    expect run_command("pack - -o typed.dm", input: typed_parts) == CommandResult {}
    expect run_command("show typed.dm --upright") == CommandResult {
      stdout: "part Q1 cavity 3 batch 樹脂A\nSS.\n..K\n\npart Q2 cavity 3 batch 樹脂A\nSS.\n..K\n\n",
    }

    saved = bytes_of("typed.dm")
    expect run_command("pack - -o typed.dm", input: "part Q3 cavity 3 batch B1\nS..\n.K\n")
      == refused("-: line 3: the row isn't as long as the one above it")
    expect bytes_of("typed.dm") == saved
  })
}

test "a pack that's refused changes no file" with scenarios {
  with_tool(() => {
    expect run_command("pack sheet -o maps") == CommandResult {}
    before = bytes_of("maps")
    expect run_command("pack - -o maps", input: two_parts + "...")
      == refused("-: line 9: the row isn't as long as the one above it")
    expect run_command("pack - -o maps", input: "part {"x".repeat(256)} cavity 1 batch 1\n.")
      == refused(
        "-: line 1: a name has to be 1 to 255 bytes of UTF-8, with no space or control character"
      )
    expect run_command("pack - -o maps") == refused("-: there are no maps to pack")
    expect run_command("pack sheet -o ./sheet") == refused("sheet: --out would overwrite the sheet")
    expect run_command("pack missing -o maps")
      == CommandResult { exit_code: 2, stderr: "defectmap: \"missing\": no such file or folder\n" }
    expect bytes_of("maps") == before and read_file("sheet") == two_parts
  })
}

test "a pack that's interrupted leaves the old maps or the new ones" with scenarios {
  with_tool(() => {
    expect run_command("pack - -o maps", input: "part a cavity 1 batch 1\n.") == CommandResult {}
    check_all_or_nothing("pack sheet -o maps", reads: ["show maps"])
  })
}

test "repacking saves all of show's input, or changes nothing" (seed: u64) with scenarios {
  with_tool(() => {
    expect run_command("pack sheet -o maps") == CommandResult {}
    var rng = random.new(seed)
    inputs = draw_inputs(edit rng)
    shown = run_command("show {inputs.join(" ")} {["", "--upright"][rng.below(2)]}")
    write_file("saved", "as it was")
    repacked = run_command("pack - -o saved", input: shown.stdout)
    if shown.exit_code == 0 {
      expect repacked.exit_code == 0
      expect bytes_of("saved").size == inputs.sum(path => bytes_of(path).size)
    } else {
      expect repacked.exit_code == 1 and read_file("saved") == "as it was"
    }
  })
}
