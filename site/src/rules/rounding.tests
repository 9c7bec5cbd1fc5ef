import ./helpers { bits, double, fraction, number, tiny }
import ./notation

fn stored(text: Str, format: Format = tiny) -> Text {
  notation.text(round(number(text), format).stored.value())
}

expect stored("0.1") == "0.1015625"
expect stored("-0.33") == "−0.34375"
expect stored("0.1", format: double) == "0.1000000000000000055511151231257827021181583404541015625"
expect stored("1e23", format: double) == "99999999999999991611392"

test "a tie goes to the even neighbor, whichever side that's on" {
  expect stored("17") == "16" and stored("19") == "20" and stored("-19") == "−20"
  expect stored("31") == "32"
  expect stored("17.000000000000000000000000001") == "18"
  expect stored("9007199254740993", format: double) == "9007199254740992"
}

test "the place says why" {
  places = ["16", "16.5", "17", "17.5"].map(text => round(number(text), tiny).place)
  expect places == [:on_inner, :before_halfway, :halfway, :past_halfway]
}

test "overflow starts half a gap past the largest number" {
  expect stored("247.999") == "240"
  expect round(number("248"), tiny).overflowed()
  expect bits(round(number("-1e999"), tiny).stored) == "1 1111 000"
}

test "underflow starts at half of the smallest number" {
  expect stored("0.00097656251") == "0.001953125"
  expect round(number("0.0009765625"), tiny).underflowed()
  expect bits(round(number("-1e-999"), tiny).stored) == "1 0000 000"
  expect not round(number("0"), tiny).underflowed()
}

test "a six-bit format agrees with a search of all its numbers" {
  // These are in sixteenths, in the order of their bits. The last stands for infinity.
  sizes = [
    0, 1, 2, 3, 4, 5, 6, 7, 8, 10, 12, 14, 16, 20, 24, 28, 32, 40, 48, 56, 64, 80, 96, 112, 128,
    160, 192, 224, 256,
  ]
  for sixths in 0..1700 {
    best = List.filled_by(sizes.size, i => i).min_by(i => ((sizes[i] * 6 - sixths).abs(), i % 2))
    found = round(fraction(sixths, 96), Format { scale_bits: 3, precision_bits: 2 }).stored
    expect some(found.scale * 4 + found.fraction) == best
  }
}

type Tens = Int where -345 <= it <= 310

test "a double has the bits that this machine reads from the same text" (digits: Int, tens: Tens) {
  text = "{digits}e{tens}"
  found = round(number(text), double).stored
  machine = text.to_float() else F64.infinity()
  expect u64((found.scale << 52) + found.fraction) == machine.abs().bits()
}
