import ./samples { given_values }

test "values are read in the order that they're written" {
  expect ClassValues.read("-1,0,-12,1,3") == given_values([-1, 0, -12, 1, 3])
  expect ClassValues.read("7") == given_values([7])
}

test "leading zeros and a minus sign on zero change nothing" {
  expect ClassValues.read("010,-007,00,-0") == given_values([10, -7, 0, 0])
}

test "a value may have any number of digits" {
  digits = each(19, 39, 5_000, 6_000)
  power = Integer.from_int(10).pow(digits)
  expect ClassValues.read("{"9".repeat(digits)},-1{"0".repeat(digits)}")
    == ClassValues { values: [power.sub_int(1), power.neg()] }
}

test "what isn't an integer is refused, wherever it stands" {
  piece =
    each("", "-", "--1", "+1", "-+1", "1-", "1.5", "1e3", "1^2", "0x1", "1_0", " 1", "1 ", "−1")
  expect ClassValues.read(each(piece, "{piece},1", "1,{piece}", "1,{piece},1")) is none
}

test "values read back as they were written" (first: Int, rest: List<Int>) {
  given = given_values([first] + rest)
  expect ClassValues.read("{given}") == given
}

test "any text is read or refused without a panic" (text: Text) { _ = ClassValues.read(text) }
