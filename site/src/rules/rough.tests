import ./helpers { fraction, number }

expect ["0", "1", "9.99", "10", "0.1", "-0.099"].map(text => magnitude(number(text)))
  == [0, 0, 0, 1, -1, -2]

expect three_digits(number("-0.000000044408")) == "−4.44 × 10⁻⁸"
expect three_digits(number("9996e20")) == "1.00 × 10²⁴"
expect three_digits(fraction(-1, 29)) == "−0.0345"
expect three_digits(fraction(5, 3)) == "1.67"
expect three_digits(number("0")) == "0"
expect brief(number("255.5")) == "255.5" and brief(fraction(1, 16384)) == "about 6.10 × 10⁻⁵"
expect power(2, -1074) == "2⁻¹⁰⁷⁴" and power(2, 0) == "2⁰"
expect power(10, 1234567890) == "10¹²³⁴⁵⁶⁷⁸⁹⁰"

test "a rough size is within half of its third digit" (top: i32, bottom: u8, tens: i8) {
  exact = fraction(top, Int(bottom) + 1).scaled(10, tens / 4)
  var plain = three_digits(exact).replace(" × 10", "e").replace("⁻", "-")
  for digit, raised in raised_digits { plain = plain.replace(raised, "{digit}") }

  miss = number(plain).minus(exact).abs()
  expect not exact.abs().times(fraction(1, 200)).is_below(miss)
  expect not Ratio.whole(5).scaled(10, magnitude(exact) - 3).is_below(miss)
}
