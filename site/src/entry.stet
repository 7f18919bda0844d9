// Reads the numbers that people type.

// A whole number. Prices in kwacha run to millions, so commas or spaces may set off the thousands.
pub fn read_whole(text: Str, low: Int, high: Int) -> Int? {
  claim if result is some(number) { low <= number <= high }

  groups = text.trim().replace(" ", ",").split(',').list()

  // In much of the world "12,50" is twelve and a half, so it mustn't be read as 1,250.
  if groups[1..].any(group => group.size != 3) { return none }
  number = try groups.join("").to_int()
  if low <= number <= high { number } else { none }
}

// A number with a point or a comma, in tenths. Solar atlases give more decimals than that. They're
// dropped and not rounded, so as never to count on more sun than there is.
pub fn read_tenths(text: Str) -> Int? {
  spelled = text.trim().replace(",", ".")
  (whole, fraction) = spelled.cut('.')
  decimals = "{fraction else ""}0"
  if not "{whole}{decimals}".bytes.all(byte => byte.is_digit()) { return none }
  "{whole}{decimals.first_bytes(1)}".to_int()
}

test "a whole number can have its thousands set off" {
  text = each("1250000", "1,250,000", " 1 250 000 ")
  expect read_whole(text, 0, 1_250_000) == 1_250_000
}

test "anything else isn't a whole number in range" {
  text = each("", "six", "12,50", "1.250", "2.5", "-3", "0", "5001", "99999999999999999999")
  expect read_whole(text, 1, 5000) is none
}

expect ["5", "5.5", "5,5", "5.", ".5", "5.79"].map(read_tenths) == [50, 55, 55, 50, 5, 57]
expect ["five", "-5", "5.5.5", "5.5h"].all(text => read_tenths(text) is none)
