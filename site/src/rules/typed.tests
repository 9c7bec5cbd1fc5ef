import ./helpers { fraction, number }

expect number("0.1").equals(fraction(1, 10))
expect number(" -12.50 ").equals(fraction(-25, 2))
expect number("−3").equals(fraction(-3, 1))
expect number("+.5").equals(fraction(1, 2))
expect number("7.").equals(fraction(7, 1))
expect number("1.5e3").equals(fraction(1500, 1))
expect number("25E-3").equals(fraction(1, 40))
expect parse("-0").has_minus and number("-0").is_zero()
expect not parse("1e-3").has_minus

expect parse("  ") fails Mistake.blank
expect parse("0,1") fails Mistake.comma

expect parse(
  each("-", ".", "1e", "1.2.3", "1/3", "ten", "inf", "1 2", "٣")
) fails Mistake.not_decimal

test "the limits are the ones that the advice gives" {
  expect number("1e999").times(number("1e-999")).equals(fraction(1, 1))
  expect parse(each("1e1000", "1e-1000", "1e99999999999999999999999")) fails Mistake.huge_exponent
  expect number("9".repeat(1100)).numerator.decimal() == "9".repeat(1100)
  expect parse("9".repeat(1101)) fails Mistake.too_long
}

test "any text is read or refused, without a panic" (text: Text) {
  _ = parse(text) catch mistake { expect (mistake == :blank) == unicode.trim(text).is_empty() }
}
