// Writes an answer as a program prints it.
import big
import ./calculation { Calculation }
import ./float { Float }
import ./mark
import ./notation
import ./rounding { Rounding, round }
import ./shortest { Figures }
import ./typed
import ./verdict

part proofs/printing

// A number has no exponent if its first digit is in one of these places, as powers of ten.
const lowest_plain_place = -4
const highest_plain_place = 15

pub fn text(answer: Float) -> Text {
  require answer.is_finite()
  claim result
    == if answer.is_zero() {
      typed.spelling(answer.is_negative, "0", [], 0)
    } else {
      spelling(shortest.for_answer(answer))
    }

  // It can be typed back, and with the same bits it's then stored as exactly the answer.
  claim typed.parse(result).has_minus == answer.is_negative
  claim if typed.parse(result) returns entry {
    if round(entry.value, answer.format, is_zero_negative: entry.has_minus) returns rounding {
      rounding.stored == answer
    }
  }

  sign = notation.sign(answer.is_negative)
  if answer.is_zero() {
    zero = sign + "0"
    proof typed.spelling_is_read(zero, answer.is_negative, "0", [], 0)
    return zero
  }

  figures = shortest.for_answer(answer)
  printed = sign + unsigned(figures)
  proof shortest.tens_are_few(figures, answer)
  proof spelling_is_worth(printed, figures)
  proof shortest.rounding_gives(figures, answer)
  printed
}

spec fn first_place_of(figures: Figures) -> Int { figures.tens + figures.length() - 1 }

// A size from 0.0001 up to 10¹⁶ has no exponent, and any other has one digit before its point.
spec fn exponent_of(figures: Figures) -> Int {
  if -4 <= first_place_of(figures) < 16 { 0 } else { first_place_of(figures) }
}

spec fn whole_of(figures: Figures) -> [u8] {
  notation.before_point(decimal(figures.digits), first_place_of(figures) - exponent_of(figures))
}

spec fn places_of(figures: Figures) -> [u8] {
  notation.after_point(decimal(figures.digits), first_place_of(figures) - exponent_of(figures))
}

spec fn spelling(figures: Figures) -> [u8] {
  typed.spelling(figures.is_negative, whole_of(figures), places_of(figures), exponent_of(figures))
}

fn unsigned(figures: Figures) -> Text {
  claim result == typed.spelling(false, whole_of(figures), places_of(figures), exponent_of(figures))

  digits = "{figures.digits}"
  first_place = figures.tens + digits.size - 1
  if lowest_plain_place <= first_place <= highest_plain_place {
    return notation.with_point(digits, first_place)
  }

  "{notation.with_point(digits, 0)}e{first_place}"
}

// Whether what's printed is the true answer, although the computer's answer isn't.
pub fn hides_error(done: Calculation) -> Bool {
  claim result
    == (done.true_answer is some(wanted)
      and done.answer().is_finite()
      and not done.answer().is_zero()
      and not done.answer().value().is_worth(wanted.top(), wanted.bottom())
      and shortest.for_answer(done.answer()).value().is_worth(wanted.top(), wanted.bottom()))

  // The page never says this beside the verdict that a program would find the two unequal.
  claim every rounding: Rounding {
    if result and done.true_answer == rounding.exact and rounding.is_correct(done.answer().format) {
      rounding.stored == done.answer()
    }
  }

  wanted = done.true_answer else return false
  answer = done.answer()

  // A zero is printed as just what it is.
  if not answer.is_finite() or answer.is_zero() { return false }
  figures = shortest.for_answer(answer)
  proof shortest.rounding_gives(figures, answer)
  not answer.value().equals(wanted) and figures.value().equals(wanted)
}

// Whether the computer's answer is the true one, although what's printed isn't.
pub fn alone_differs(done: Calculation) -> Bool {
  claim result
    == (done.true_answer is some(wanted)
      and done.answer().is_finite()
      and not done.answer().is_zero()
      and done.answer().value().is_worth(wanted.top(), wanted.bottom())
      and not shortest.for_answer(done.answer()).value().is_worth(wanted.top(), wanted.bottom()))

  // The page never blames the printing beside a verdict that finds fault with the answer, or beside
  // the sentence that printing hides an error.
  claim if result {
    verdict.judge(done) is some(:right | :lucky) and not hides_error(done)
  }

  wanted = done.true_answer else return false
  answer = done.answer()
  if not answer.is_finite() or answer.is_zero() { return false }
  answer.value().equals(wanted) and not shortest.for_answer(answer).value().equals(wanted)
}
