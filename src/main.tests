// These tests run the real main, and the real C code, on a simulated machine.
import server/scenarios { CommandResult, run_command, start_command }

fn with_tool(scene: fn()) { scenarios.run(main, autostart: false, scene) }

fn expect_output(arguments: Str, lines: [Str]) {
  with_tool(() => {
    expect run_command(arguments) == CommandResult { stdout: lines.join("\n") + "\n" }
  })
}

fn expect_refusal(arguments: Str, exit_code: u8, message: Str) {
  with_tool(() => {
    expect run_command(arguments) == CommandResult { exit_code, stderr: "chartab: {message}\n" }
  })
}

test "partitions are listed" with scenarios {
  expect_output("partitions 4", ["4", "3,1", "2^2", "2,1^2", "1^4"])
}

test "0 has the empty partition" with scenarios { expect_output("partitions 0", ["0"]) }

test "a number that the listing can't hold is refused" with scenarios {
  expect_refusal(
    each("partitions -1", "partitions 32768"),
    2,
    "N: has to be from 0 to 32767 (see --help)",
  )
}

test "a reader that goes away ends the tool with 141" with scenarios {
  with_tool(() => {
    process = start_command("partitions 4")
    process.close_output()
    expect process.wait_for_exit(1m) == 141
  })
}
