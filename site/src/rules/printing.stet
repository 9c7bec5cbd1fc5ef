// Writes an answer as a program prints it.
import ./calculation { Calculation }
import ./float { Float }
import ./notation
import ./shortest { Figures }

// A number has no exponent if its first digit is in one of these places, as powers of ten.
const lowest_plain_place = -4
const highest_plain_place = 15

pub fn text(answer: Float) -> Text {
  require answer.is_finite()

  sign = if answer.is_negative { "−" } else { "" }
  size = if answer.is_zero() { "0" } else { unsigned(shortest.for_answer(answer)) }
  sign + size
}

fn unsigned(figures: Figures) -> Text {
  digits = "{figures.digits}"
  first_place = figures.tens + digits.size - 1
  if lowest_plain_place <= first_place <= highest_plain_place {
    return notation.with_point(digits, first_place)
  }

  "{notation.with_point(digits, 0)}e{first_place}"
}

// Whether what's printed is the true answer, although the computer's answer isn't.
pub fn hides_error(done: Calculation) -> Bool {
  wanted = done.true_answer else return false
  answer = done.answer()

  // A zero is printed as just what it is.
  if not answer.is_finite() or answer.is_zero() { return false }
  not answer.value().equals(wanted) and shortest.for_answer(answer).value().equals(wanted)
}
