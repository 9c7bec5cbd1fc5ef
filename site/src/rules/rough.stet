// Rounds a number to a few decimal digits. The page says "about" before any of these.
import big { Integer, Nat }
import ./magnitude
import ./notation
import ./ratio { Ratio }

pub fn about(number: Ratio) -> Text { "about {three_digits(number)}" }

// Rounds to three digits, as in 0.898 or 4.44 × 10⁻¹⁷.
fn three_digits(number: Ratio) -> Text {
  tens = magnitude.of(number)
  rounded = rounded_at(number, tens - 2)
  sign = notation.sign(number.is_negative())
  if tens.abs() <= 2 {
    return "{sign}{notation.text(Ratio(rounded, Nat.from_u64(1)).scaled(10, tens - 2))}"
  }

  // Rounding 999.5 up gives a fourth digit.
  digits = rounded.decimal()
  exponent = tens + digits.size - 3
  "{sign}{digits[..1]}.{digits[1..3]} × {notation.power(10, exponent)}"
}

// Rounds to twenty digits and keeps them all, with a power of ten where that's shorter.
pub fn twenty_digits(number: Ratio) -> Text {
  count = 20
  tens = magnitude.of(number)
  rounded = rounded_at(number, tens + 1 - count).decimal()

  // Rounding a run of nines up gives one more digit, which is a zero.
  (digits, first_place) = (rounded[..count], tens + rounded.size - count)
  plain = notation.with_point(digits, first_place)
  with_power = "{notation.with_point(digits, 0)} × {notation.power(10, first_place)}"
  sign = notation.sign(number.is_negative())
  "{sign}{if with_power.char_count() < plain.char_count() { with_power } else { plain }}"
}

// The number's size as a whole count of this power of ten.
fn rounded_at(number: Ratio, tens: Int) -> Integer {
  size = number.abs().scaled(10, -tens)
  size.numerator.div_rounded(size.denominator.to_integer(), :half_even) else never
}
