// The commands that need no whole table: `value`, `row`, `column` and `multiplicity`.
import server/scenarios { run_command }
import ../main { expect_output, expect_refusal, run_directly, with_tool }

test "one value is printed alone" with scenarios {
  (arguments, value) = each(
    ("0 0", "1"),
    ("3,1 2,2", "-1"),
    ("2^2 4", "0"),
    ("7,4,2,1 1^14", "42042"),
    ("998,2 2^100,1^800", "318900"),
    ("13,10,8,7,6,5,4,3,2,1^2 5,3^2,2^3,1^43", "-76697871792074411837098140"),
  )

  expect_output("value {arguments}", [value])
}

test "a row is printed with each class's size" with scenarios {
  expect_output("row 3,2", [
    "class  value  size",
    "5          0    24",
    "4,1       -1    30",
    "3,2        1    20",
    "3,1^2     -1    20",
    "2^2,1      1    15",
    "2,1^3      1    10",
    "1^5        5     1",
  ])

  expect_output("row 0", ["class  value  size", "0          1     1"])
}

test "a column is printed with each row's dimension" with scenarios {
  expect_output("column 2,1,1,1", [
    "row    value  dimension",
    "5          1          1",
    "4,1        2          4",
    "3,2        1          5",
    "3,1^2      0          6",
    "2^2,1     -1          5",
    "2,1^3     -2          4",
    "1^5       -1          1",
  ])

  expect_output("column 0", ["row  value  dimension", "0        1          1"])
}

test "one multiplicity is printed alone, even if it's 0" with scenarios {
  (arguments, multiplicity) = each(
    ("0 in 0", "1"),
    ("3,1 in 3,1", "1"),
    ("2^2 in 3,1 2,2", "0"),
    ("3,2,1 in 3,2,1 3,2,1", "5"),
    ("2,1 in 2,1 2,1 1^3 2,1", "3"),
  )

  expect_output("multiplicity {arguments}", [multiplicity])
}

const too_few = "too few arguments for TARGET in ROW...: expected at least 3 (see --help)"
const no_word = "the second argument has to be the word in: TARGET in ROW... (see --help)"

test "a multiplicity's target is followed by in" with scenarios {
  expect_refusal("multiplicity 3 {each("3", "on", "IN", "help")} 3", 2, no_word)
  expect_refusal("multiplicity 2,1 2,1 2,1", 2, no_word)
}

test "a wrong in is reported before a malformed target" with scenarios {
  arguments = each("1,2 of 2,1", "-- 1,2 of 2,1", "1,2 -- of 2,1", "-- 1,2 -- in 2,1")
  expect_refusal("multiplicity {arguments}", 2, no_word)
}

test "an unknown option is reported before a multiplicity's form" with scenarios {
  expect_refusal("multiplicity 2,1 --in 2,1", 2, "unknown option --in (see --help)")
}

test "too few arguments for a multiplicity are answered with its form" with scenarios {
  expect_refusal("multiplicity {each("", "2,1", "2,1 in", "2,1 2,1")}", 2, too_few)
}

table Operand | typed: Str {
  word        | "in"
  capitals    | "IN"
  row         | "2,1"
  other_row   | "2"
  malformed   | "x"
}

test "multiplicity gives its form just when that's wrong, and never says IN" (
  operands: List<Operand>,
  has_dashes: Bool,
) {
  typed = operands.map(operand => operand.typed).join(" ")
  answer = run_directly("multiplicity {if has_dashes { "--" } else { "" }} {typed}".words().list())
  has_form = operands.size >= 3 and operands[1] == :word
  expect answer.stderr.contains("TARGET in ROW...") == not has_form
  expect not answer.stderr.contains("IN")
  if answer.stderr != "" { expect answer.exit_code == 2 and answer.stdout == "" }
}

test "a lookup's partitions are of the same number" with scenarios {
  expect_refusal(
    each("value 3,1 2,2,1", "multiplicity 3 in 3,1 3,1", "multiplicity 3 in 3 2,1 4"),
    2,
    "needs partitions of the same number (see --help)",
  )
}

test "a lookup with a malformed, missing or extra argument is refused" with scenarios {
  arguments = each(
    "value",
    "value 3,1",
    "value 3,1 4 4",
    "value 1,3 4",
    "value 4 x",
    "row",
    "row 4 4",
    "row 3,0",
    "column",
    "column 4 4",
    "column 1,3",
    "multiplicity 3",
    "multiplicity 3 3",
    "multiplicity 3 in",
    "multiplicity in 3 3",
    "multiplicity 3 in 3 in 3",
    "multiplicity 3 in 1,2",
  )
  with_tool(() => {
    refusal = run_command(arguments)
    expect refusal.exit_code == 2 and refusal.stdout == "" and refusal.stderr != ""
  })
}

test "the help gives each lookup as it's typed" with scenarios {
  usage = each("value ROW CLASS", "row ROW", "column CLASS", "multiplicity TARGET in ROW...")
  with_tool(() => {
    help = run_command("--help")
    expect help.exit_code == 0 and help.stdout.contains("\n  {usage}  ")
  })
}
