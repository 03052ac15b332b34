// Helpers that run the real main and the real C code, and the tests of how main ends a command.
// What each command prints or refuses is tested in commands/.
import system { FakeEnv, FakeLog, FakeStdout }
import server/scenarios { CommandResult, run_command, start_command }

// Inside the scene, `run_command` starts the tool on a simulated machine.
pub fn with_tool(scene: fn()) { scenarios.run(main, autostart: false, scene) }

pub fn expect_output(arguments: Str, lines: [Str]) {
  with_tool(() => {
    expect run_command(arguments) == CommandResult { stdout: lines.join("\n") + "\n" }
  })
}

pub fn expect_refusal(arguments: Str, exit_code: u8, message: Str) {
  with_tool(() => {
    expect run_command(arguments) == CommandResult { exit_code, stderr: "chartab: {message}\n" }
  })
}

// Calls main with no simulated machine. That lets `answer_next` make the C code give a wrong
// answer, and it's quick enough for a test to try many generated command lines.
pub fn run_directly(arguments: [Str]) -> CommandResult {
  with Env = FakeEnv.new(), Log = FakeLog.new(), Stdout, Console = FakeStdout.new() {
    Env.arguments = arguments.map(argument => copy argument)
    exit_code = main()
    CommandResult { exit_code, stdout: Stdout.out.utf8_lossy(), stderr: Log.lines.join("\n") }
  }
}

test "a reader that goes away ends the tool with 141" with scenarios {
  with_tool(() => {
    process = start_command("partitions 4")
    process.close_output()
    expect process.wait_for_exit(1m) == 141
  })
}

// The exact table has no faults, so these are made up.
test "one fault of either kind in the exact table fails the check, after it's reported" {
  clean = identities.audit(murnaghan_nakayama.calculate(3))
  (faulty, line) = each(
    (Audit { ..clean, wrong_dimensions: [1] }, "exact dimensions: 1 of 3 wrong, first in row 2,1"),
    (
      Audit { ..clean, wrong_inner_products: [(0, 2)] },
      "exact inner products: 1 of 6 wrong, first between rows 3 and 1^3",
    ),
  )

  var printed = List<u8>()
  expect report_audits(clean, faulty, text => printed.extend(text)) fails error.Error { .. }
  expect printed.contains("\n{line}\n")
  expect report_audits(faulty, clean, _ => {}) succeeds
}
