import server/scenarios { CommandResult, run_command, write_file }
import ./made_up { two_parts }
import ./tool { bytes_of, refused, with_tool }

test "show prints the maps as they were held, or upright" with scenarios {
  with_tool(() => {
    expect run_command("pack sheet -o maps") == CommandResult {}
    expect run_command("show maps") == CommandResult { stdout: two_parts + "\n" }
    expect run_command("show - --upright", input: bytes_of("maps")) == CommandResult {
      stdout: "part P1 cavity 1 batch B7\nSS.\n..K\n\npart P2 cavity 2 batch B7\nSS.\n..K\n\n",
    }
  })
}

test "show stops at a damaged map, and says where it is" with scenarios {
  with_tool(() => {
    expect run_command("pack sheet -o maps") == CommandResult {}
    write_file("cut", bytes_of("maps")[..40])
    expect run_command("show cut") == CommandResult {
      ..refused("cut: map 2, at byte 21: it's cut short"),
      stdout: "part P1 cavity 1 batch B7\nSS.\n..K\n\nincomplete\n",
    }

    junk = refused("sheet: map 1, at byte 0: it isn't a defect map")
    expect run_command("show sheet") == junk
    expect run_command("show maps sheet")
      == CommandResult { ..junk, stdout: "{two_parts}\nincomplete\n" }
  })
}
