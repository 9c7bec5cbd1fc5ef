import ./helpers { bits, byte, double, fraction, number, stored }
import ./notation

fn stored_value(text: Str, format: Format = byte) -> Text {
  notation.text(stored(text, format: format).value())
}

expect stored_value("0.1") == "0.1015625"
expect stored_value("-0.33") == "−0.34375"

expect stored_value("0.1", format: double)
  == "0.1000000000000000055511151231257827021181583404541015625"

expect stored_value("1e23", format: double) == "99999999999999991611392"

test "a tie goes to the even neighbor, whichever side that's on" {
  expect stored_value("17") == "16" and stored_value("19") == "20" and stored_value("-19") == "−20"
  expect stored_value("31") == "32"
  expect stored_value("17.000000000000000000000000001") == "18"
  expect stored_value("9007199254740993", format: double) == "9007199254740992"
}

test "the place says why" {
  places = ["16", "16.5", "17", "17.5"].map(text => round(number(text), byte).place)
  expect places == [:on_inner, :before_halfway, :halfway, :past_halfway]
}

test "overflow starts half a gap past the largest number" {
  expect stored_value("247.999") == "240"
  expect round(number("248"), byte).overflowed()
  expect bits(stored("-1e999")) == "1 1111 000"
}

test "underflow starts at half of the smallest number" {
  expect stored_value("0.00097656251") == "0.001953125"
  expect round(number("0.0009765625"), byte).underflowed()
  expect bits(stored("-1e-999")) == "1 0000 000"
  expect not round(number("0"), byte).underflowed()
}

test "a six-bit format agrees with a search of all its numbers" {
  // These are in sixteenths, in the order of their bits. The last stands for infinity.
  sizes = [
    0, 1, 2, 3, 4, 5, 6, 7, 8, 10, 12, 14, 16, 20, 24, 28, 32, 40, 48, 56, 64, 80, 96, 112, 128,
    160, 192, 224, 256,
  ]
  for sixths in 0..1700 {
    best = List.filled_by(sizes.size, i => i).min_by(i => ((sizes[i] * 6 - sixths).abs(), i % 2))
    found = round(fraction(sixths, 96), Format { scale_bits: 3, precision_bits: 2 }).stored
    expect some(found.scale * 4 + found.fraction) == best
  }
}

type DoubleExponent = Int where -345 <= it <= 310

test "a double has the bits that this machine reads from the same text" (
  digits: Int,
  tens: DoubleExponent,
) {
  text = "{digits}e{tens}"
  found = stored(text, format: double)
  machine = text.to_float() else F64.infinity()
  expect u64((found.scale << 52) + found.fraction) == machine.abs().bits()
}
