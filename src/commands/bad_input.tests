// What the commands that read packed maps do with a file that's damaged, empty or doesn't belong.
import random
import server/scenarios { CommandResult, run_command, write_file }
import ../samples { damage }
import ./made_up { two_parts }
import ./tool { bytes_of, comparison_of, refused, with_tool }

test "report prints nothing if any of its input is wrong" with scenarios {
  with_tool(() => {
    expect run_command("pack sheet -o maps") == CommandResult {}
    expect run_command("pack - -o tall", input: "part P3 cavity 1 batch B7\n..\n..\n..")
      == CommandResult {}
    expect run_command("report maps maps -n 1")
      == refused("maps: map 1, at byte 0: part P1 was already counted")
    expect run_command("report maps tall -n 1") == refused(
      "tall: map 1, at byte 0: upright, part P3 is 2 wide by 3 high, but the first was 3 wide by 2 high"
    )
    expect run_command("report - -n 1", input: bytes_of("maps")[..40])
      == refused("-: map 2, at byte 21: it's cut short")
    expect run_command("report - -n 1") == refused("-: it's empty")
    write_file("empty", "")
    expect run_command("report maps empty -n 30") == refused("empty: it's empty")
    for arguments in ["report maps", "report maps -n 0", "report -n 1"] {
      expect run_command(arguments) is CommandResult { exit_code: 2, stdout: "", .. }
    }
  })
}

test "a report counts no file that has a damaged map" (seed: u64) with scenarios {
  with_tool(() => {
    expect run_command("pack sheet -o maps") == CommandResult {}
    maps = bytes_of("maps")
    var rng = random.new(seed)
    damaged = damage(maps, edit rng)
    write_file("damaged", damaged)
    result = run_command("report damaged -n 1")
    is_whole = damaged == maps or damaged == maps[..21] or damaged == maps[21..]
    expect result.exit_code == if is_whole { 0 } else { 1 }
    expect result.stdout.is_empty() == not is_whole
  })
}

test "a file that's cut between two maps reads as a shorter one" with scenarios {
  with_tool(() => {
    expect run_command("pack sheet -o maps") == CommandResult {}
    expect run_command("report - -n 1", input: bytes_of("maps")[..21]).stdout.starts_with("1 part ")
  })
}

test "each command stops at an empty input, wherever it is, and names it" with scenarios {
  with_tool(() => {
    command = each("report -n 1", "show", "verify")
    (empty, at) = (each("empty", "-"), each(0..=2))
    write_file("empty", "")
    var inputs = List<Text>(), shown = ""
    for day in 0..2 {
      entry = "part P{day} cavity 1 batch 1\nS.\n\n"
      expect run_command("pack - -o day{day}", input: entry) == CommandResult {}
      inputs.push("day{day}")
      if day < at { shown.add(entry) }
    }

    inputs.insert(at, empty)
    stdout = if command == "show" and at > 0 { "{shown}incomplete\n" } else { "" }
    expect run_command("{command} {inputs.join(" ")} missing")
      == CommandResult { ..refused("{empty}: it's empty"), stdout }
  })
}

test "compare takes and refuses just the inputs that report does" with scenarios {
  with_tool(() => {
    _ = comparison_of(two_parts, "part P3 cavity 1 batch B7\n...\n...", "-n 1")
    expect run_command("pack - -o tall", input: "part P4 cavity 1 batch B7\n.\n.")
      == CommandResult {}
    write_file("empty", "")
    write_file("cut", bytes_of("before")[..40])
    names = ["before", "after", "-", "tall", "empty", "cut", "missing"]
    for first in names {
      for second in names {
        reported = run_command("report {first} {second} -n 1", input: bytes_of("after"))
        compared = run_command("compare {first} {second} -n 1", input: bytes_of("after"))
        if reported.exit_code == 0 {
          expect compared.exit_code == 0
          expect compared == run_command("compare {"{first} {second}".replace("-", "after")} -n 1")
        } else {
          expect compared == reported
        }
      }
    }

    expect run_command("compare before before -n 30")
      == refused("before: map 1, at byte 0: part P1 was already counted")
    expect run_command("compare before empty -n 30") == refused("empty: it's empty")
    for rest in ["-n 1", "after", "after -n 0", "after tall -n 1", "after -n 1 --all"] {
      expect run_command("compare before {rest}") is CommandResult { exit_code: 2, stdout: "", .. }
    }
  })
}
