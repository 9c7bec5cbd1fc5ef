// Finds the shortest decimal that's stored as a given number, which is what a program prints for
// it.
import ./float { Float }
import ./ratio { Ratio }
import ./rough
import ./rounding

// This many digits tell any two doubles apart, and no format here has more bits.
const most_digits = 17

// The number `digits` × 10 to the power `tens`, with a sign.
pub data Figures { is_negative: Bool, digits: Int, tens: Int } where digits > 0

pub fn Figures.value(self) -> Ratio {
  Ratio.whole(if @is_negative { -@digits } else { @digits }).scaled(10, @tens)
}

pub fn for_answer(answer: Float) -> Figures {
  require answer.is_finite() and not answer.is_zero()

  first_place = rough.magnitude(answer.value())
  for count in 1..=most_digits {
    found = nearest_ending_at(first_place + 1 - count, answer) else continue

    // Rounding 9.7 up to one digit gives 10, which still has only one that's significant.
    return if found.digits == 10 {
      Figures { ..found, digits: 1, tens: found.tens + 1 }
    } else {
      found
    }
  }

  panic("17 digits are always enough")
}

// Of the decimals that end at this place, only the two around the answer have to be tried. The
// farther one may be all that's stored as it, since the gap below a power of 2 is half the one
// above.
fn nearest_ending_at(tens: Int, answer: Float) -> Figures? {
  size = answer.value().scaled(10, -tens)
  division = size.numerator.magnitude.div_rem(size.denominator) else never
  digits = Int(division.quotient.to_u64() else panic("it has 17 digits at most"))
  inner = Figures { is_negative: answer.is_negative, digits, tens }
  outer = Figures { ..inner, digits: digits + 1 }

  versus_half = division.remainder.add(division.remainder).compare(size.denominator)
  goes_out = versus_half > 0 or versus_half == 0 and digits % 2 == 1
  (nearer, farther) = if goes_out { (outer, inner) } else { (inner, outer) }
  if reads_back(nearer, answer) { return nearer }
  if reads_back(farther, answer) { farther } else { none }
}

fn reads_back(figures: Figures, answer: Float) -> Bool {
  rounding.round(figures.value(), answer.format).stored == answer
}
