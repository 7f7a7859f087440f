const extension = ".txt"

expect highest_number([], extension) == 0

test "a name that no copy would have is ignored" {
  other = each("9.txt", "0000009.txt", "+00009.txt", "-00009.txt", "000009", "000009.TXT", ".txt")
  expect highest_number(["000002.txt", other, "000009.txt.bak"], extension) == 2
}

test "numbers go on past six digits" {
  expect name_of(1_000_000, extension) == "1000000.txt"
  expect highest_number(["1000000.txt", "999999.txt"], extension) == 1_000_000
}

test "the highest number is found among any others, in any order" (numbers: List<u32>) {
  names = numbers.map(number => name_of(ReportNumber(number), extension))
  expect highest_number(names, extension) == ReportNumber(numbers.max() else 0)
}
