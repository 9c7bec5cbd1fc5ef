import ./helpers { bits, byte, double, fraction, number }

expect byte.total_bits() == 8 and double.total_bits() == 64
expect (double.min_exponent(), double.max_exponent()) == (-1022, 1023)
expect byte.largest().value().equals(number("240"))
expect byte.smallest().value().equals(fraction(1, 512))
expect bits(byte.largest().next()) == "0 1111 000" and byte.largest().next().is_infinite()
expect bits(byte.nan()) == "0 1111 100" and byte.nan().is_nan()

test "the three fields give the value" {
  float = Float { format: byte, is_negative: true, scale: 3, fraction: 5 }
  expect bits(float) == "1 0011 101"
  expect float.exponent() == -4
  expect float.value().equals(number("-0.1015625"))
}

test "counting up from zero visits every number once, in order" {
  var float = byte.zero(), count = 0
  while float.is_finite() {
    expect float.value().is_below(float.next().value())
    float = float.next()
    count += 1
  }

  expect count == 15 * 8
}

test "each field is written in binary, with all of its bits" (
  format: Format,
  scale: u16,
  fraction_bits: Size,
) {
  float = Float {
    ..format.zero(),
    scale: Int(scale) % (1 << format.scale_bits),
    fraction: fraction_bits % (1 << format.precision_bits),
  }

  expect float.scale_bits().size == format.scale_bits
  expect float.scale_bits().bytes.parse_digits(2) == float.scale
  expect float.precision_bits().size == format.precision_bits
  expect float.precision_bits().bytes.parse_digits(2) == float.fraction
}
