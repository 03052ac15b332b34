// The command `product`: its answers, then the products that it refuses, then wrong command lines.
import server/scenarios { CommandResult, run_command }
import ../main { expect_output, expect_refusal, run_directly, with_tool }
import ../partition { Partition }

test "a product is written as a sum of rows" with scenarios {
  expect_output(each("product 3,1 2^2", "product 2,2 3,1", "product 3,1 2,2 4"), [
    "row    multiplicity  dimension",
    "3,1               1          3",
    "2,1^2             1          3",
  ])
}

test "a row may occur in a product many times" with scenarios {
  expect_output("product 3,2 3,1,1 2^2,1", [
    "row    multiplicity  dimension",
    "5                 1          1",
    "4,1               5          4",
    "3,2               6          5",
    "3,1^2             8          6",
    "2^2,1             6          5",
    "2,1^3             5          4",
    "1^5               1          1",
  ])
}

test "values alone are decomposed by naming the row N" with scenarios {
  expect_output("product 4 --values 0,0,2,2,6", [
    "row  multiplicity  dimension",
    "4               1          1",
    "3,1             1          3",
    "2^2             1          2",
  ])

  expect_output("product 0 --values 5", [
    "row  multiplicity  dimension",
    "0               5          1",
  ])
}

test "a row is multiplied by the values" with scenarios {
  expect_output("product 5,1 --values 1,0,1,1,3,0,0,7,3,3,15", [
    "row      multiplicity  dimension",
    "5,1                 2          5",
    "4,2                 1          9",
    "4,1^2               1         10",
    "3^2                 1          5",
    "3,2,1               2         16",
    "2^2,1^2             1          9",
  ])
}

test "the values may come before, between or after the rows, and start with a minus"
    with scenarios {
  arguments = each(
    "--values -1,0,-1,1,3 2,2",
    "4 --values -1,0,-1,1,3 2,2",
    "2,2 --values -1,0,-1,1,3",
    "2,2 --values=-1,0,-1,1,3",
  )

  expect_output("product {arguments}", [
    "row    multiplicity  dimension",
    "3,1               1          3",
    "2,1^2             1          3",
  ])
}

test "large values are used exactly" with scenarios {
  zeros = "0".repeat(15)
  expect_output("product 3 --values 1{zeros},1{zeros.repeat(2)},1{zeros.repeat(3)}", [
    "row                                   multiplicity  dimension",
    "3    166666666666667166666666666667000000000000000          1",
    "2,1  333333333333333333333333333333000000000000000          2",
    "1^3  166666666666666166666666666667000000000000000          1",
  ])
}

test "each list of values is one more factor" with scenarios {
  expect_output("product 3,1 --values 0,1,0,2,4 1^4 --values 0,0,2,2,6", [
    "row    multiplicity  dimension",
    "4                 2          1",
    "3,1               8          3",
    "2^2               6          2",
    "2,1^2            10          3",
    "1^4               4          1",
  ])
}

test "values may have leading zeros, and a list needn't be a character by itself" with scenarios {
  expect_output("product 3 --values 01,-0,-002 --values -1,5,-1", [
    "row  multiplicity  dimension",
    "2,1             1          2",
  ])
}

test "a product that's 0 on every class has only the heading" with scenarios {
  expect_output("product 2,1 --values {each("0,0,0", "0,7,0")}", ["row  multiplicity  dimension"])
}

fn not_a_character(row: Str, fault: Str) -> Text {
  "the product with these --values isn't a character, because the multiplicity of row {row} is {fault}"
}

test "a product that isn't a character is withheld, and its first bad row is named" with scenarios {
  (arguments, row, fault) = each(
    ("4 --values 0,0,2,1,6", "4", "fractional"),
    ("3 --values 0,2,0", "1^3", "negative"),
    ("3 --values 0,0,1", "3", "fractional"),
    ("3 --values 0,0,-1", "3", "fractional"),
    ("3 --values 0,-1,-3", "3", "negative"),
    ("3 --values 1,1,-2", "3", "fractional"),
    ("2,1 --values -1,5,-1", "2,1", "negative"),
    ("0 --values -1", "0", "negative"),
  )

  expect_refusal("product {arguments}", 1, not_a_character(row, fault))
}

// The table of 4 and its class sizes, written out.
const sizes_of_4 = [6, 8, 3, 6, 1]

const rows_of_4 = [
  ("4", [1, 1, 1, 1, 1]),
  ("3,1", [-1, 0, -1, 1, 3]),
  ("2^2", [0, -1, 2, 0, 2]),
  ("2,1^2", [1, 0, -1, -1, 3]),
  ("1^4", [-1, 1, 1, -1, 1]),
]

type RowOfFour = Int where 0 <= it < 5
type Weight = Int where -1 <= it <= 3

// Errors of these sizes leave the first row's multiplicity whole, so that later rows are reached.
const miscounts = [4, 3, 8, 4, 24]

test "a refused product names the first row whose multiplicity is fractional or negative" (
  factor: RowOfFour,
  weights: [Weight; 5],
  errors: [Weight; 5],
  slip: Weight,
) {
  values = List.filled_by(5, at => {
    List.filled_by(5, row => weights[row] * rows_of_4[row].1[at]).sum()
      + errors[at] * miscounts[at]
      + Int(at == slip)
  })

  (name, factor_row) = rows_of_4[factor]
  answer = run_directly(["product", name, "--values", values.map(value => "{value}").join(",")])
  for (row, row_values) in rows_of_4 {
    total =
      List.filled_by(5, at => sizes_of_4[at] * factor_row[at] * values[at] * row_values[at]).sum()
    if total % 24 != 0 or total < 0 {
      message = not_a_character(row, if total % 24 != 0 { "fractional" } else { "negative" })
      expect answer == CommandResult { exit_code: 1, stderr: "chartab: {message}" }
      return
    }
  }

  expect answer.exit_code == 0 and answer.stderr == ""
}

test "rows of different tables can't be multiplied" with scenarios {
  expect_refusal("product 3,1 2,1", 2, "ROW: needs partitions of the same number (see --help)")
}

test "a row has to be a partition" with scenarios {
  with_tool(() => {
    refusal = run_command("product 3,1 1,3")
    expect refusal.exit_code == 2 and refusal.stdout == ""
    expect refusal.stderr.contains("with its largest part first")
  })
}

test "a list that's too short or too long is refused before its table is" with scenarios {
  arguments = each(
    "3,1 --values 0,2,2,6",
    "3,1 --values 0,0,0,2,2,6",
    "3 --values 1,1,1 --values 1,1",
    "3 --values 1,1 --values 1,1,1",
    "0 --values 1,1",
    "32767 --values 1,1,1",
  )

  expect_refusal("product {arguments}", 2, "--values needs one value for each class (see --help)")
}

test "a list that's missing or malformed is refused by name" with scenarios {
  list = each("", "--values 1,1,1", "0,1.5,3", "1,1,1,", "+1,1,1", "-x,1,1", "1, 1, 1")
  with_tool(() => {
    refusal = run_command("product 2,1 --values {list}")
    expect refusal.exit_code == 2 and refusal.stdout == ""
    expect refusal.stderr.starts_with("chartab: --values ")
  })
}

const values_rule = "--values takes commas and no spaces, and the other arguments are rows."
const different_numbers = "ROW: needs partitions of the same number (see --help)"
const malformed_row = "ROW {Partition.misfit} (see --help)"

test "a list typed with spaces isn't blamed on the rows alone" with scenarios {
  (list, fault) = each(("0 0 2 2 6", different_numbers), ("0,0,2 2,6", malformed_row))
  expect_refusal("product 4 --values {list}", 2, "{values_rule} {fault}")
}

test "after two dashes, --values is only a malformed row" with scenarios {
  expect_refusal("product 3 -- {each("--values 1,1,1", "--values=1,1,1")}", 2, malformed_row)
}

table Argument | typed: Str {
  row_of_3     | "2,1"
  also_of_3    | "3"
  row_of_2     | "2"
  rising       | "2,6"
  negative     | "-1"
  stray_comma  | "1,"
}

table Spelling | typed: Str {
  separate     | "--values 1,1,1"
  joined       | "--values=1,1,1"
  cut_short    | "--values 1"
  malformed    | "--values 1,"
}

test "the rows' fault comes with the rule for --values, just when that's given" (
  before: List<Argument>,
  values: Spelling,
  after: List<Argument>,
) {
  first = before.map(argument => argument.typed).join(" ")
  last = after.map(argument => argument.typed).join(" ")
  without = run_directly("product {first} {last}".words().list())
  given = run_directly("product {first} {values.typed} {last}".words().list())
  expect not without.stderr.contains("--values")
  if without.stderr.starts_with("chartab: ROW") {
    message = "chartab: {values_rule} {without.stderr.trim_prefix("chartab: ")}"
    expect given == CommandResult { exit_code: 2, stderr: message }
  } else {
    expect not given.stderr.contains(values_rule)
  }
}

test "values still need a row" with scenarios {
  message = "too few arguments for ROW...: expected at least 1 (see --help)"
  expect_refusal("product --values 1,1,1", 2, message)
}

test "only product takes values" with scenarios {
  command = each(
    "partitions 3",
    "table 3",
    "check 3",
    "overflows 3",
    "value 3 3",
    "row 3",
    "column 3",
    "multiplicity 3 in 3",
  )

  expect_refusal("{command} --values 1,1,1", 2, "unknown option --values (see --help)")
}

test "the help gives the option" with scenarios {
  arguments = each("--help", "product --help")
  with_tool(() => {
    help = run_command(arguments)
    expect help.exit_code == 0 and help.stdout.contains(" --values V1,V2,... ")
  })
}
