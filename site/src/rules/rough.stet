// Short, approximate forms of a number. They go beside an exact value that's hard to take in.
import big { Integer, Nat }
import ./magnitude
import ./notation
import ./ratio { Ratio }

const longest_brief_number = 11
const longest_listed_number = 30
const listed_digits = 20

// Writes a short number exactly, and says that a long one is approximate.
pub fn brief(number: Ratio) -> Text {
  exact = notation.text(number)
  if exact.char_count() <= longest_brief_number { exact } else { "about {three_digits(number)}" }
}

// What the list of steps has in place of a long true answer. Returns none if it's short enough.
pub fn for_list(number: Ratio) -> Text? {
  if notation.write(number).visible_size() <= longest_listed_number { return none }

  tens = magnitude.of(number)
  rounded = rounded_at(number, tens + 1 - listed_digits).decimal()

  // Rounding a run of nines up gives one more digit, which is a zero.
  (digits, first_place) = (rounded[..listed_digits], tens + rounded.size - listed_digits)
  plain = notation.with_point(digits, first_place)
  with_power = "{notation.with_point(digits, 0)} × {notation.power(10, first_place)}"
  sign = notation.sign(number.is_negative())
  "{sign}{if with_power.char_count() < plain.char_count() { with_power } else { plain }}"
}

// The number's size as a whole count of this power of ten.
fn rounded_at(number: Ratio, tens: Int) -> Integer {
  size = number.abs().scaled(10, -tens)
  size.numerator.div_rounded(size.denominator.to_integer(), :half_even) else never
}

// Rounds to three digits, as in 0.898 or 4.44 × 10⁻¹⁷.
pub fn three_digits(number: Ratio) -> Text {
  tens = magnitude.of(number)
  rounded = rounded_at(number, tens - 2)
  sign = notation.sign(number.is_negative())
  if tens.abs() <= 2 {
    return "{sign}{notation.text(Ratio(rounded, Nat.from_u64(1)).scaled(10, tens - 2))}"
  }

  // Rounding 999.5 up gives a fourth digit.
  digits = rounded.decimal()
  exponent = tens + digits.size - 3
  "{sign}{digits[..1]}.{digits[1..3]} × {notation.power(10, exponent)}"
}
