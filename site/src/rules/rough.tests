import ./helpers { fraction, number, read_rough }

expect three_digits(number("-0.000000044408")) == "−4.44 × 10⁻⁸"
expect three_digits(number("9996e20")) == "1.00 × 10²⁴"
expect three_digits(fraction(-1, 29)) == "−0.0345"
expect three_digits(fraction(5, 3)) == "1.67"
expect three_digits(number("0")) == "0"

test "a rough size is within half of its third digit" (top: i32, bottom: u8, tens: i8) {
  exact = fraction(top, Int(bottom) + 1).scaled(10, tens / 4)
  miss = read_rough(three_digits(exact)).minus(exact).abs()
  expect not exact.abs().times(fraction(1, 200)).is_below(miss)
  expect not Ratio.whole(5).scaled(10, magnitude.of(exact) - 3).is_below(miss)
}
