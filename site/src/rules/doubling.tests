import ./float { Format }
import ./helpers { byte, double, fraction, number }
import ./notation
import ./rounding { round }

fn worked(text: Str, format: Format = byte) -> Working {
  work(round(number(text), format)) else panic("that number has no working")
}

fn chain(working: Working) -> Text {
  working.chain
    .map(link => match link {
      :number(value) => notation.text(value)
      :skipped(count) => "({count})"
    })
    .join(" ")
}

test "a tenth is 1.6 times 2 to the -4, and its digits come from doubling 0.6" {
  working = worked("-0.1")
  expect working.exponent == -4 and chain(working) == "0.1 0.2 0.4 0.8 1.6"
  expect working.doublings.map(it => notation.text(it.before)) == ["0.6", "0.2", "0.4"]
  expect working.doublings.map(it => notation.text(it.doubled)) == ["1.2", "0.4", "0.8"]
  expect working.doublings.map(it => it.digit) == [1, 0, 0]
  expect notation.text(working.leftover) == "0.8"
}

expect chain(worked("1000", format: double)) == "1000 500 250 (4) 7.8125 3.90625 1.953125"
expect chain(worked("1.5")) == "1.5" and worked("1.5").doublings.size == 1
expect notation.text(worked("0.01").scaled) == "0.64"
expect work(round(number(each("0", "256")), byte)) is none

expect worked("0.1", format: double).cycle() == Cycle { first: 1, again: 5 }
expect worked("1.05", format: double).cycle() == Cycle { first: 3, again: 7 }
expect worked("0.375", format: double).cycle() is none

// The page explains the rounding by this working, but `round` gets there in another way.
test "the working reaches the digits and the decision that rounding does" (
  format: Format,
  top: i16,
  bottom: u8,
  twos: i8,
) {
  exact = fraction(top, Int(bottom) + 1).scaled(2, twos / 4)
  rounding = round(exact, format)
  working = work(rounding) else {
    expect exact.is_zero() or rounding.overflowed()
    return
  }

  digits = working.doublings.map(it => "{it.digit}").join("")
  expect digits.pad_end(format.precision_bits, fill: '0') == rounding.inner.precision_bits()
  expect split_digit(working.scaled).0 == rounding.inner.leading_digit()
  expect (rounding.place == :on_inner) == working.leftover.is_zero()
  expect (rounding.place == :halfway) == working.leftover.equals(fraction(1, 2))
  expect (rounding.place == :past_halfway) == fraction(1, 2).is_below(working.leftover)
}
