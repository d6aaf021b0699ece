import server/scenarios { CommandResult, run_command }
import ../sheets { sheet_of }
import ./made_up { bar_parts, typed_parts }
import ./tool { bytes_of, refused, with_tool }

test "verify compares the readers on each map of each file" with scenarios {
  with_tool(() => {
    expect run_command("pack sheet -o maps") == CommandResult {}
    expect run_command("verify maps maps")
      == CommandResult { stdout: "Both readers agree on 24 cells in 4 maps.\n" }

    var damaged = bytes_of("maps")
    damaged[35] ^= 0x10
    expect run_command("verify maps -", input: damaged)
      == refused("-: map 2, at byte 21: its checksum is wrong")
  })
}

test "verify takes files of two designs of part together, and report doesn't" with scenarios {
  with_tool(() => {
    expect run_command("pack - -o bar.dm", input: sheet_of("P", bar_parts())) == CommandResult {}
    expect run_command("pack - -o typed.dm", input: typed_parts) == CommandResult {}
    expect run_command("verify bar.dm typed.dm")
      == CommandResult { stdout: "Both readers agree on 5,452 cells in 82 maps.\n" }
    expect run_command("report bar.dm typed.dm -n 8") == refused(
      "typed.dm: map 1, at byte 0: upright, part Q1 is 3 wide by 2 high, but the first was 34 wide by 2 high"
    )
  })
}
