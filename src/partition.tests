test "repeated parts are written with an exponent" {
  expect "{Partition { parts: [3, 2, 2, 1, 1, 1] }}" == "3,2^2,1^3"
  expect "{Partition { parts: [12] }}" == "12"
  expect "{Partition { parts: [] }}" == "0"
}

test "a partition is read with or without exponents" {
  text = each("3,2,2,1", "3,2^2,1", "3^1,2,2^1,1")
  expect Partition.read(text) == Partition { parts: [3, 2, 2, 1] }
}

test "what isn't a partition is refused" {
  text = each("", ",", "3,", "1,2", "3,0", "-1", "+1", "2^0", "2^", "^2", "2^2^2", "2, 1", "x")
  expect Partition.read(text) is none
}

test "a partition of more than a short holds is refused" {
  expect Partition.read(each("32767", "1^32767", "16384,16383"))?.degree() == 32_767
  expect Partition.read(each("32768", "1^32768", "16384^2", "1^99999999999999999999")) is none
}

type SmallPart = Int where 1 <= it <= 12

test "a partition reads back as it was written" (parts: List<SmallPart>) {
  partition = Partition { parts: parts.sorted().reversed().map(part => Part(part)) }
  expect Partition.read("{partition}") == partition
}

test "any text is read or refused without a panic" (text: Text) { _ = Partition.read(text) }
