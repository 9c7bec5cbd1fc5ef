import ./helpers { fraction, number, read_shown }

expect text(fraction(0, 7)) == "0"
expect text(fraction(1200, 4)) == "300"
expect text(fraction(-13, 128)) == "−0.1015625"
expect text(fraction(1, 1000)) == "0.001"
expect text(fraction(1, 3)) == "0.(3)"
expect text(fraction(-7, 6)) == "−1.1(6)"
expect text(fraction(1, 1300)) == "0.00(076923)"
expect text(fraction(1, 23)) == "0.(0434782608695652173913)"

// The digits of 1/29 take 28 places to repeat.
expect text(fraction(-2, 58)) == "−1/29"

// These take 24 and 25 places.
expect text(fraction(1, 99990001)) == "0.(000000010000999999989999)"
expect text(fraction(1, 21401)) == "1/21401"

expect power(2, -1074) == "2⁻¹⁰⁷⁴" and power(2, 0) == "2⁰"
expect power(10, 1234567890) == "10¹²³⁴⁵⁶⁷⁸⁹⁰"

test "the smallest double is written with all of its 1,074 places" {
  smallest = Ratio.whole(1).scaled(2, -1074)
  written = text(smallest)
  expect written.size == 1076
  expect written.starts_with("0.{"0".repeat(323)}49406564584124654")
    and written.ends_with("7265625")
  expect number(written).equals(smallest)
}

test "what's written reads back as the same number" (digits: Int, twos: i8, tens: i8) {
  value = Ratio.whole(digits).scaled(2, twos).scaled(10, tens)
  written = text(value)
  expect number(written).equals(value)
  expect not (written.has('.') and written.ends_with("0"))
}

test "digits that repeat, and fractions, read back too" (top: i32, bottom: u8, tens: i8) {
  value = fraction(top, Int(bottom) + 1).scaled(10, tens / 16)
  expect read_shown(text(value)).equals(value)
}
