// Short, approximate forms of a number. They go beside an exact value that's hard to take in.
import ./notation
import ./ratio { Ratio }

const longest_brief_number = 11

// Writes a short number exactly, and says that a long one is approximate.
pub fn brief(number: Ratio) -> Text {
  exact = notation.text(number)
  if exact.char_count() <= longest_brief_number { exact } else { "about {scientific(number)}" }
}

// Returns the power of ten of the number's first digit.
pub fn magnitude(number: Ratio) -> Int {
  if number.is_zero() { return 0 }

  guess = number.numerator.magnitude.decimal().size - number.denominator.decimal().size
  if number.abs().is_below(Ratio.whole(1).scaled(10, guess)) { guess - 1 } else { guess }
}

// Writes three digits in scientific notation, as in 4.44 × 10⁻¹⁷.
pub fn scientific(number: Ratio) -> Text {
  tens = magnitude(number)
  hundreds = number.abs().scaled(10, 2 - tens)
  rounded = hundreds.numerator.div_rounded(hundreds.denominator.to_integer(), :half_even) else never
  digits = rounded.decimal().pad_end(3, fill: '0')

  // Rounding 999.5 up gives a fourth digit.
  exponent = tens + digits.size - 3
  front = "{if number.is_negative() { "−" } else { "" }}{digits[..1]}.{digits[1..3]}"
  if exponent == 0 { front } else { "{front} × {power(10, exponent)}" }
}

const raised_digits: List<Text> = ["⁰", "¹", "²", "³", "⁴", "⁵", "⁶", "⁷", "⁸", "⁹"]

pub fn power(base: Int, exponent: Int) -> Text {
  digits = "{exponent.abs()}".bytes.map(digit => raised_digits[digit - '0']).join("")
  "{base}{if exponent < 0 { "⁻" } else { "" }}{digits}"
}
