// The memory file, when it's damaged, shared or interrupted.
import server/scenarios {
  CommandResult, check_all_or_nothing, check_concurrent, read_file_bytes, run_command, write_file,
}
import ./scenes { cut, refused, with_tool }

test "a memory that can't be read is never replaced" with scenarios {
  with_tool(() => {
    expect run_command("--memory cut learn")
      == refused("the memory file is damaged, or isn't this program's")
    expect read_file_bytes("cut") == cut.bytes
    expect run_command("--memory other banks")
      == CommandResult { exit_code: 2, stderr: "batteries: \"other\": no such file or folder\n" }
  })
}

test "a change to any byte of the memory is noticed" with scenarios {
  with_tool(() => {
    saved = read_file_bytes("batteries.memory") else panic("the setup saved it")
    for at in 0..saved.size {
      var damaged = copy saved
      damaged[at] ^= 4
      write_file("batteries.memory", damaged)
      expect run_command("banks") == refused("the memory file is damaged, or isn't this program's")
    }
  })
}

table Concurrent | arguments: Str {
  cut            | "learn cut"
  shutdown       | "learn shutdown"
  banks          | "banks"
}

test "two commands at once act as if one ran after the other" (
  first: Concurrent,
  second: Concurrent,
) with scenarios {
  with_tool(() => check_concurrent(first.arguments, second.arguments))
}

test "whatever fails, the memory is the old one or the new one" with scenarios {
  with_tool(() => check_all_or_nothing("learn cut shutdown", reads: ["banks"]))
}
