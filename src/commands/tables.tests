// The commands that report on a whole table: `table`, `check` and `overflows`.
import server/scenarios { CommandResult }
import ../legacy { Legacy }
import ../main { expect_output, run_directly }

test "a table is printed below its classes and their sizes" with scenarios {
  expect_output("table 4", [
    "class   4  3,1  2^2  2,1^2  1^4",
    "size    6    8    3      6    1",
    "4       1    1    1      1    1",
    "3,1    -1    0   -1      1    3",
    "2^2     0   -1    2      0    2",
    "2,1^2   1    0   -1     -1    3",
    "1^4    -1    1    1     -1    1",
  ])

  expect_output("table 5", [
    "class   5  4,1  3,2  3,1^2  2^2,1  2,1^3  1^5",
    "size   24   30   20     20     15     10    1",
    "5       1    1    1      1      1      1    1",
    "4,1    -1    0   -1      1      0      2    4",
    "3,2     0   -1    1     -1      1      1    5",
    "3,1^2   1    0    0      0     -2      0    6",
    "2^2,1   0    1   -1     -1      1     -1    5",
    "2,1^3  -1    0    1      1      0     -2    4",
    "1^5     1   -1   -1      1      1     -1    1",
  ])
}

test "the smallest table has one entry" with scenarios {
  expect_output("table 0", ["class  0", "size   1", "0      1"])
}

test "no table is printed from a wrong listing" {
  Legacy.next_partition.answer_next(some([2]))
  expect run_directly(["table", "4"]) == CommandResult {
    exit_code: 1,
    stderr: "chartab: the old module's listing of the partitions of 0 is wrong",
  }
}

test "both versions pass their checks while the values fit in shorts" with scenarios {
  expect_output("check 6", [
    "old dimensions: 0 of 11 wrong",
    "old inner products: 0 of 66 wrong",
    "exact dimensions: 0 of 11 wrong",
    "exact inner products: 0 of 66 wrong",
  ])
}

test "at 14, the old version fails both checks" with scenarios {
  expect_output("check 14", [
    "old dimensions: 26 of 135 wrong, first in row 7,4,2,1",
    "old inner products: 3185 of 9180 wrong, first between rows 14 and 7,4,2,1",
    "exact dimensions: 0 of 135 wrong",
    "exact inner products: 0 of 9180 wrong",
  ])
}

test "at 15 and 16, the old version's faults are all counted" with scenarios {
  expect_output("check 15", [
    "old dimensions: 92 of 176 wrong, first in row 9,3,2,1",
    "old inner products: 12006 of 15576 wrong, first between rows 15 and 9,3,2,1",
    "exact dimensions: 0 of 176 wrong",
    "exact inner products: 0 of 15576 wrong",
  ])

  expect_output("check 16", [
    "old dimensions: 166 of 231 wrong, first in row 10,4,2",
    "old inner products: 24645 of 26796 wrong, first between rows 16 and 10,4,2",
    "exact dimensions: 0 of 231 wrong",
    "exact inner products: 0 of 26796 wrong",
  ])
}

test "a small table has no overflows" with scenarios {
  expect_output("overflows 6", ["old entries: 0 of 121 wrong"])
}

test "the first overflows are dimensions of 14" with scenarios {
  expect_output("overflows 14", [
    "old entries: 26 of 18225 wrong",
    "row          class  exact     old  wraps",
    "7,4,2,1       1^14  42042  -23494      1",
    "7,3,2,1^2     1^14  47775  -17761      1",
    "6,5,2,1       1^14  36608  -28928      1",
    "6,4,3,1       1^14  50050  -15486      1",
    "6,4,2^2       1^14  42042  -23494      1",
    "6,4,2,1^2     1^14  69498    3962      1",
    "6,3^2,2       1^14  35035  -30501      1",
    "6,3^2,1^2     1^14  48048  -17488      1",
    "6,3,2^2,1     1^14  63063   -2473      1",
    "6,3,2,1^3     1^14  59904   -5632      1",
    "5^2,2,1^2     1^14  35035  -30501      1",
    "5,4,3,2       1^14  48048  -17488      1",
    "5,4,3,1^2     1^14  64064   -1472      1",
    "5,4,2^2,1     1^14  68640    3104      1",
    "5,4,2,1^3     1^14  63063   -2473      1",
    "5,3^2,2,1     1^14  64064   -1472      1",
    "5,3^2,1^3     1^14  48048  -17488      1",
    "5,3,2^3       1^14  35035  -30501      1",
    "5,3,2^2,1^2   1^14  69498    3962      1",
    "5,3,2,1^4     1^14  47775  -17761      1",
    "4^2,3,2,1     1^14  48048  -17488      1",
    "4^2,3,1^3     1^14  35035  -30501      1",
    "4^2,2^2,1^2   1^14  42042  -23494      1",
    "4,3^2,2,1^2   1^14  50050  -15486      1",
    "4,3,2^3,1     1^14  36608  -28928      1",
    "4,3,2^2,1^3   1^14  42042  -23494      1",
  ])
}

test "an old value that wrapping doesn't explain is marked" {
  Legacy.column.answer_next([1, 7])
  expect run_directly(["overflows", "2"]).stdout == """
    old entries: 1 of 4 wrong
    row  class  exact  old        wraps
    1^2      2     -1    7  unexplained

    """
}
