// The command `partitions`.
import server/scenarios { CommandResult }
import ../legacy { Legacy }
import ../main { expect_output, expect_refusal, run_directly }

test "partitions are listed" with scenarios {
  expect_output("partitions 4", ["4", "3,1", "2^2", "2,1^2", "1^4"])
  expect_output("partitions 7", [
    "7",
    "6,1",
    "5,2",
    "5,1^2",
    "4,3",
    "4,2,1",
    "4,1^3",
    "3^2,1",
    "3,2^2",
    "3,2,1^2",
    "3,1^4",
    "2^3,1",
    "2^2,1^3",
    "2,1^5",
    "1^7",
  ])
}

test "0 has the empty partition" with scenarios { expect_output("partitions 0", ["0"]) }

test "a number that the listing can't hold is refused" with scenarios {
  expect_refusal(
    each("partitions -1", "partitions 32768"),
    2,
    "N: has to be from 0 to 32767 (see --help)",
  )
}

const wrong_listing_of_4 = "chartab: the old module's listing of the partitions of 4 is wrong"

// `answer_next` replaces the C code's first answer, which should be [3, 1].
test "a repeat, or something that isn't a partition of the number, is never listed" {
  Legacy.next_partition.answer_next(each([4], [1, 3], [3, 1, 0], [3, 2, -1], [3, 2], [3], []))
  expect run_directly(["partitions", "4"])
    == CommandResult { exit_code: 1, stdout: "4\n", stderr: wrong_listing_of_4 }
}

test "a listing that skips a partition fails at its end" {
  Legacy.next_partition.answer_next(some([2, 2]))
  expect run_directly(["partitions", "4"])
    == CommandResult { exit_code: 1, stdout: "4\n2^2\n2,1^2\n1^4\n", stderr: wrong_listing_of_4 }
}

test "a listing that ends early fails" {
  Legacy.next_partition.answer_next(none)
  expect run_directly(["partitions", "4"])
    == CommandResult { exit_code: 1, stdout: "4\n", stderr: wrong_listing_of_4 }
}

test "a listing stops where it goes out of order" {
  Legacy.next_partition.answer_next(some([2, 2]))
  Legacy.next_partition.answer_next(some([3, 1]))
  expect run_directly(["partitions", "4"])
    == CommandResult { exit_code: 1, stdout: "4\n2^2\n", stderr: wrong_listing_of_4 }
}
