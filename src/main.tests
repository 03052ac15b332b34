// These tests run the real main, and the real C code, on a simulated machine.
import system { FakeEnv, FakeLog, FakeStdout }
import server/scenarios { CommandResult, run_command, start_command }
import ./legacy { Legacy }

fn with_tool(scene: fn()) { scenarios.run(main, autostart: false, scene) }

fn expect_output(arguments: Str, lines: [Str]) {
  with_tool(() => {
    expect run_command(arguments) == CommandResult { stdout: lines.join("\n") + "\n" }
  })
}

fn expect_refusal(arguments: Str, exit_code: u8, message: Str) {
  with_tool(() => {
    expect run_command(arguments) == CommandResult { exit_code, stderr: "chartab: {message}\n" }
  })
}

test "partitions are listed" with scenarios {
  expect_output("partitions 4", ["4", "3,1", "2^2", "2,1^2", "1^4"])
}

test "0 has the empty partition" with scenarios { expect_output("partitions 0", ["0"]) }

test "a table is printed below its classes and their sizes" with scenarios {
  expect_output("table 4", [
    "class   4  3,1  2^2  2,1^2  1^4",
    "size    6    8    3      6    1",
    "4       1    1    1      1    1",
    "3,1    -1    0   -1      1    3",
    "2^2     0   -1    2      0    2",
    "2,1^2   1    0   -1     -1    3",
    "1^4    -1    1    1     -1    1",
  ])
}

test "the smallest table has one entry" with scenarios {
  expect_output("table 0", ["class  0", "size   1", "0      1"])
}

test "both versions pass their checks while the values fit in shorts" with scenarios {
  expect_output("check 6", [
    "old dimensions: 0 of 11 wrong",
    "old inner products: 0 of 66 wrong",
    "exact dimensions: 0 of 11 wrong",
    "exact inner products: 0 of 66 wrong",
  ])
}

test "at 14, the old version fails both checks" with scenarios {
  expect_output("check 14", [
    "old dimensions: 26 of 135 wrong, first in row 7,4,2,1",
    "old inner products: 3185 of 9180 wrong, first between rows 14 and 7,4,2,1",
    "exact dimensions: 0 of 135 wrong",
    "exact inner products: 0 of 9180 wrong",
  ])
}

test "at 15, the old version's faults are all counted" with scenarios {
  expect_output("check 15", [
    "old dimensions: 92 of 176 wrong, first in row 9,3,2,1",
    "old inner products: 12006 of 15576 wrong, first between rows 15 and 9,3,2,1",
    "exact dimensions: 0 of 176 wrong",
    "exact inner products: 0 of 15576 wrong",
  ])
}

// The exact table has no faults, so these are made up.
test "one fault of either kind in the exact table fails the check, after it's reported" {
  clean = identities.audit(murnaghan_nakayama.calculate(3))
  (faulty, line) = each(
    (Audit { ..clean, wrong_dimensions: [1] }, "exact dimensions: 1 of 3 wrong, first in row 2,1"),
    (
      Audit { ..clean, wrong_inner_products: [(0, 2)] },
      "exact inner products: 1 of 6 wrong, first between rows 3 and 1^3",
    ),
  )

  var printed = List<u8>()
  expect report_audits(clean, faulty, text => printed.extend(text)) fails error.Error { .. }
  expect printed.contains("\n{line}\n")
  expect report_audits(faulty, clean, _ => {}) succeeds
}

test "a small table has no overflows" with scenarios {
  expect_output("overflows 6", ["old entries: 0 of 121 wrong"])
}

test "the first overflows are dimensions of 14" with scenarios {
  with_tool(() => {
    lines = run_command("overflows 14").stdout.lines().map(line => copy line)
    expect lines.size == 28
    expect lines[..4].join("\n") == """
      old entries: 26 of 18225 wrong
      row          class  exact     old  wraps
      7,4,2,1       1^14  42042  -23494      1
      7,3,2,1^2     1^14  47775  -17761      1
      """
  })
}

test "a product is written as a sum of rows" with scenarios {
  expect_output(each("product 3,1 2^2", "product 2,2 3,1", "product 3,1 2,2 4"), [
    "row    multiplicity  dimension",
    "3,1               1          3",
    "2,1^2             1          3",
  ])
}

test "rows of different tables can't be multiplied" with scenarios {
  expect_refusal("product 3,1 2,1", 2, "ROW: needs partitions of the same number (see --help)")
}

test "a row has to be a partition" with scenarios {
  with_tool(() => {
    refusal = run_command("product 3,1 1,3")
    expect refusal.exit_code == 2 and refusal.stdout == ""
    expect refusal.stderr.contains("with its largest part first")
  })
}

test "values alone are decomposed by naming the row N" with scenarios {
  expect_output("product 4 --values 0,0,2,2,6", [
    "row  multiplicity  dimension",
    "4               1          1",
    "3,1             1          3",
    "2^2             1          2",
  ])

  expect_output("product 0 --values 5", [
    "row  multiplicity  dimension",
    "0               5          1",
  ])
}

test "a row is multiplied by the values" with scenarios {
  expect_output("product 5,1 --values 1,0,1,1,3,0,0,7,3,3,15", [
    "row      multiplicity  dimension",
    "5,1                 2          5",
    "4,2                 1          9",
    "4,1^2               1         10",
    "3^2                 1          5",
    "3,2,1               2         16",
    "2^2,1^2             1          9",
  ])
}

test "the values may come before, between or after the rows, and start with a minus"
    with scenarios {
  arguments = each(
    "--values -1,0,-1,1,3 2,2",
    "4 --values -1,0,-1,1,3 2,2",
    "2,2 --values -1,0,-1,1,3",
    "2,2 --values=-1,0,-1,1,3",
  )

  expect_output("product {arguments}", [
    "row    multiplicity  dimension",
    "3,1               1          3",
    "2,1^2             1          3",
  ])
}

test "large values are used exactly" with scenarios {
  zeros = "0".repeat(15)
  expect_output("product 3 --values 1{zeros},1{zeros.repeat(2)},1{zeros.repeat(3)}", [
    "row                                   multiplicity  dimension",
    "3    166666666666667166666666666667000000000000000          1",
    "2,1  333333333333333333333333333333000000000000000          2",
    "1^3  166666666666666166666666666667000000000000000          1",
  ])
}

test "each list of values is one more factor" with scenarios {
  expect_output("product 3,1 --values 0,1,0,2,4 1^4 --values 0,0,2,2,6", [
    "row    multiplicity  dimension",
    "4                 2          1",
    "3,1               8          3",
    "2^2               6          2",
    "2,1^2            10          3",
    "1^4               4          1",
  ])
}

test "a product that's 0 on every class has only the heading" with scenarios {
  expect_output("product 2,1 --values {each("0,0,0", "0,7,0")}", ["row  multiplicity  dimension"])
}

fn not_a_character(row: Str, fault: Str) -> Text {
  "the product with these --values isn't a character, because the multiplicity of row {row} is {fault}"
}

test "a product that isn't a character is withheld, and its first bad row is named" with scenarios {
  (arguments, row, fault) = each(
    ("4 --values 0,0,2,1,6", "4", "fractional"),
    ("3 --values 0,2,0", "1^3", "negative"),
    ("3 --values 0,0,1", "3", "fractional"),
    ("3 --values 0,0,-1", "3", "fractional"),
    ("3 --values 0,-1,-3", "3", "negative"),
    ("3 --values 1,1,-2", "3", "fractional"),
    ("2,1 --values -1,5,-1", "2,1", "negative"),
    ("0 --values -1", "0", "negative"),
  )

  expect_refusal("product {arguments}", 1, not_a_character(row, fault))
}

test "a list that's too short or too long is refused before its table is" with scenarios {
  arguments = each(
    "3,1 --values 0,2,2,6",
    "3,1 --values 0,0,0,2,2,6",
    "3 --values 1,1,1 --values 1,1",
    "3 --values 1,1 --values 1,1,1",
    "0 --values 1,1",
    "32767 --values 1,1,1",
  )

  expect_refusal("product {arguments}", 2, "--values needs one value for each class (see --help)")
}

test "a list that's missing or malformed is refused by name" with scenarios {
  list = each("", "--values 1,1,1", "0,1.5,3", "1,1,1,", "+1,1,1", "-x,1,1", "1, 1, 1")
  with_tool(() => {
    refusal = run_command("product 2,1 --values {list}")
    expect refusal.exit_code == 2 and refusal.stdout == ""
    expect refusal.stderr.starts_with("chartab: --values ")
  })
}

const values_rule = "--values takes commas and no spaces, and the other arguments are rows."
const different_numbers = "ROW: needs partitions of the same number (see --help)"
const malformed_row = "ROW {Partition.misfit} (see --help)"

test "a list typed with spaces isn't blamed on the rows alone" with scenarios {
  (list, fault) = each(("0 0 2 2 6", different_numbers), ("0,0,2 2,6", malformed_row))
  expect_refusal("product 4 --values {list}", 2, "{values_rule} {fault}")
}

test "values still need a row" with scenarios {
  message = "too few arguments for ROW...: expected at least 1 (see --help)"
  expect_refusal("product --values 1,1,1", 2, message)
}

test "only product takes values" with scenarios {
  command = each(
    "partitions 3",
    "table 3",
    "check 3",
    "overflows 3",
    "value 3 3",
    "row 3",
    "column 3",
    "multiplicity 3 in 3",
  )

  expect_refusal("{command} --values 1,1,1", 2, "unknown option --values (see --help)")
}

test "the help gives the option" with scenarios {
  arguments = each("--help", "product --help")
  with_tool(() => {
    help = run_command(arguments)
    expect help.exit_code == 0 and help.stdout.contains(" --values V1,V2,... ")
  })
}

test "one value is printed alone" with scenarios {
  (arguments, value) = each(
    ("0 0", "1"),
    ("3,1 2,2", "-1"),
    ("2^2 4", "0"),
    ("7,4,2,1 1^14", "42042"),
    ("998,2 2^100,1^800", "318900"),
    ("13,10,8,7,6,5,4,3,2,1^2 5,3^2,2^3,1^43", "-76697871792074411837098140"),
  )

  expect_output("value {arguments}", [value])
}

test "a row is printed with each class's size" with scenarios {
  expect_output("row 3,2", [
    "class  value  size",
    "5          0    24",
    "4,1       -1    30",
    "3,2        1    20",
    "3,1^2     -1    20",
    "2^2,1      1    15",
    "2,1^3      1    10",
    "1^5        5     1",
  ])

  expect_output("row 0", ["class  value  size", "0          1     1"])
}

test "a column is printed with each row's dimension" with scenarios {
  expect_output("column 2,1,1,1", [
    "row    value  dimension",
    "5          1          1",
    "4,1        2          4",
    "3,2        1          5",
    "3,1^2      0          6",
    "2^2,1     -1          5",
    "2,1^3     -2          4",
    "1^5       -1          1",
  ])

  expect_output("column 0", ["row  value  dimension", "0        1          1"])
}

test "one multiplicity is printed alone, even if it's 0" with scenarios {
  (arguments, multiplicity) = each(
    ("0 in 0", "1"),
    ("3,1 in 3,1", "1"),
    ("2^2 in 3,1 2,2", "0"),
    ("3,2,1 in 3,2,1 3,2,1", "5"),
    ("2,1 in 2,1 2,1 1^3 2,1", "3"),
  )

  expect_output("multiplicity {arguments}", [multiplicity])
}

test "a lookup's partitions are of the same number" with scenarios {
  expect_refusal(
    each("value 3,1 2,2,1", "multiplicity 3 in 3,1 3,1", "multiplicity 3 in 3 2,1 4"),
    2,
    "needs partitions of the same number (see --help)",
  )
}

const too_few = "too few arguments for TARGET in ROW...: expected at least 3 (see --help)"
const no_word = "the second argument has to be the word in: TARGET in ROW... (see --help)"

test "a multiplicity's target is followed by in" with scenarios {
  expect_refusal("multiplicity 3 {each("3", "on", "IN", "help")} 3", 2, no_word)
  expect_refusal("multiplicity 2,1 2,1 2,1", 2, no_word)
}

test "too few arguments for a multiplicity are answered with its form" with scenarios {
  expect_refusal("multiplicity {each("", "2,1", "2,1 in", "2,1 2,1")}", 2, too_few)
}

test "the help gives each lookup as it's typed" with scenarios {
  usage = each("value ROW CLASS", "row ROW", "column CLASS", "multiplicity TARGET in ROW...")
  with_tool(() => {
    help = run_command("--help")
    expect help.exit_code == 0 and help.stdout.contains("\n  {usage}  ")
  })
}

test "a lookup with a malformed, missing or extra argument is refused" with scenarios {
  arguments = each(
    "value",
    "value 3,1",
    "value 3,1 4 4",
    "value 1,3 4",
    "value 4 x",
    "row",
    "row 4 4",
    "row 3,0",
    "column",
    "column 4 4",
    "column 1,3",
    "multiplicity 3",
    "multiplicity 3 3",
    "multiplicity 3 in",
    "multiplicity in 3 3",
    "multiplicity 3 in 3 in 3",
    "multiplicity 3 in 1,2",
  )
  with_tool(() => {
    refusal = run_command(arguments)
    expect refusal.exit_code == 2 and refusal.stdout == "" and refusal.stderr != ""
  })
}

test "a number that the listing can't hold is refused" with scenarios {
  expect_refusal(
    each("partitions -1", "partitions 32768"),
    2,
    "N: has to be from 0 to 32767 (see --help)",
  )
}

test "a reader that goes away ends the tool with 141" with scenarios {
  with_tool(() => {
    process = start_command("partitions 4")
    process.close_output()
    expect process.wait_for_exit(1m) == 141
  })
}

// Calls main directly, where `answer_next` can make the C code give a wrong answer.
fn run_directly(arguments: [Str]) -> CommandResult {
  with Env = FakeEnv.new(), Log = FakeLog.new(), Stdout, Console = FakeStdout.new() {
    Env.arguments = arguments.map(argument => copy argument)
    exit_code = main()
    CommandResult { exit_code, stdout: Stdout.out.utf8_lossy(), stderr: Log.lines.join("\n") }
  }
}

test "no table is printed from a wrong listing" {
  Legacy.next_partition.answer_next(some([2]))
  expect run_directly(["table", "4"]) == CommandResult {
    exit_code: 1,
    stderr: "chartab: the old module's listing of the partitions of 0 is wrong",
  }
}

const wrong_listing_of_4 = "chartab: the old module's listing of the partitions of 4 is wrong"

// `answer_next` replaces the C code's first answer, which should be [3, 1].
test "a repeat, or something that isn't a partition of the number, is never listed" {
  Legacy.next_partition.answer_next(each([4], [1, 3], [3, 1, 0], [3, 2, -1], [3, 2], [3], []))
  expect run_directly(["partitions", "4"])
    == CommandResult { exit_code: 1, stdout: "4\n", stderr: wrong_listing_of_4 }
}

test "a listing that skips a partition fails at its end" {
  Legacy.next_partition.answer_next(some([2, 2]))
  expect run_directly(["partitions", "4"])
    == CommandResult { exit_code: 1, stdout: "4\n2^2\n2,1^2\n1^4\n", stderr: wrong_listing_of_4 }
}

test "a listing that ends early fails" {
  Legacy.next_partition.answer_next(none)
  expect run_directly(["partitions", "4"])
    == CommandResult { exit_code: 1, stdout: "4\n", stderr: wrong_listing_of_4 }
}

test "a listing stops where it goes out of order" {
  Legacy.next_partition.answer_next(some([2, 2]))
  Legacy.next_partition.answer_next(some([3, 1]))
  expect run_directly(["partitions", "4"])
    == CommandResult { exit_code: 1, stdout: "4\n2^2\n", stderr: wrong_listing_of_4 }
}

test "an old value that wrapping doesn't explain is marked" {
  Legacy.column.answer_next([1, 7])
  expect run_directly(["overflows", "2"]).stdout == """
    old entries: 1 of 4 wrong
    row  class  exact  old        wraps
    1^2      2     -1    7  unexplained

    """
}

table Argument | typed: Str {
  row_of_3     | "2,1"
  also_of_3    | "3"
  row_of_2     | "2"
  rising       | "2,6"
  negative     | "-1"
  stray_comma  | "1,"
}

table Spelling | typed: Str {
  separate     | "--values 1,1,1"
  joined       | "--values=1,1,1"
  cut_short    | "--values 1"
  malformed    | "--values 1,"
}

test "the rows' fault comes with the rule for --values, just when that's given" (
  before: List<Argument>,
  values: Spelling,
  after: List<Argument>,
) {
  first = before.map(argument => argument.typed).join(" ")
  last = after.map(argument => argument.typed).join(" ")
  without = run_directly("product {first} {last}".words().list())
  given = run_directly("product {first} {values.typed} {last}".words().list())
  expect not without.stderr.contains("--values")
  if without.stderr.starts_with("chartab: ROW") {
    message = "chartab: {values_rule} {without.stderr.trim_prefix("chartab: ")}"
    expect given == CommandResult { exit_code: 2, stderr: message }
  } else {
    expect not given.stderr.contains(values_rule)
  }
}

table Operand | typed: Str {
  word        | "in"
  capitals    | "IN"
  row         | "2,1"
  other_row   | "2"
  malformed   | "x"
}

test "multiplicity gives its form just when that's wrong, and never says IN" (
  operands: List<Operand>,
  has_dashes: Bool,
) {
  typed = operands.map(operand => operand.typed).join(" ")
  answer = run_directly("multiplicity {if has_dashes { "--" } else { "" }} {typed}".words().list())
  has_form = operands.size >= 3 and operands[1] == :word
  expect answer.stderr.contains("TARGET in ROW...") == not has_form
  expect not answer.stderr.contains("IN")
  if answer.stderr != "" { expect answer.exit_code == 2 and answer.stdout == "" }
}

// The table of 4 and its class sizes, written out.
const sizes_of_4 = [6, 8, 3, 6, 1]

const rows_of_4 = [
  ("4", [1, 1, 1, 1, 1]),
  ("3,1", [-1, 0, -1, 1, 3]),
  ("2^2", [0, -1, 2, 0, 2]),
  ("2,1^2", [1, 0, -1, -1, 3]),
  ("1^4", [-1, 1, 1, -1, 1]),
]

type RowOfFour = Int where 0 <= it < 5
type Weight = Int where -1 <= it <= 3

// Errors of these sizes leave the first row's multiplicity whole, so that later rows are reached.
const miscounts = [4, 3, 8, 4, 24]

test "a refused product names the first row whose multiplicity is fractional or negative" (
  factor: RowOfFour,
  weights: [Weight; 5],
  errors: [Weight; 5],
  slip: Weight,
) {
  values = List.filled_by(5, at => {
    List.filled_by(5, row => weights[row] * rows_of_4[row].1[at]).sum()
      + errors[at] * miscounts[at]
      + Int(at == slip)
  })

  (name, factor_row) = rows_of_4[factor]
  answer = run_directly(["product", name, "--values", values.map(value => "{value}").join(",")])
  for (row, row_values) in rows_of_4 {
    total =
      List.filled_by(5, at => sizes_of_4[at] * factor_row[at] * values[at] * row_values[at]).sum()
    if total % 24 != 0 or total < 0 {
      message = not_a_character(row, if total % 24 != 0 { "fractional" } else { "negative" })
      expect answer == CommandResult { exit_code: 1, stderr: "chartab: {message}" }
      return
    }
  }

  expect answer.exit_code == 0 and answer.stderr == ""
}
