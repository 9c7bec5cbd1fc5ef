// Compares the computer's answer with the true one.
import big { Nat }
import ./calculation { Calculation }
import ./float { Float }
import ./notation
import ./ratio { Ratio }
import ./rounding

// An answer is lucky if it's right although an input wasn't. One that's missed comes with what the
// true answer would have been stored as.
pub type Verdict = right | lucky | nearest | missed(Float)

// Returns none unless both answers are ordinary numbers.
pub fn judge(done: Calculation) -> Verdict? {
  claim (result is none) == (done.true_answer is none or not done.answer().is_finite())

  // An answer is called exactly right just when it is.
  claim if done.true_answer is some(wanted) and result is some(found) {
    (found is :right | :lucky) == done.answer().value().is_worth(wanted.top(), wanted.bottom())
  }

  claim if result is some(:right | :lucky) {
    (result is some(:right)) == (done.first.place == :on_inner and done.second.place == :on_inner)
  }

  claim if done.true_answer is some(wanted) and rounding.round(wanted, done.format()) returns best {
    answer = done.answer().value()
    is_best = best.stored.value().is_worth(answer.top(), answer.bottom())
    match result {
      some(:nearest) => is_best
      some(:missed(other)) => other == best.stored and not is_best
      else => true
    }
  }

  wanted = try done.true_answer
  if not done.answer().is_finite() { return none }

  answer = done.answer().value()
  if answer.equals(wanted) {
    return if done.first.place == :on_inner and done.second.place == :on_inner {
      :right
    } else {
      :lucky
    }
  }

  best = rounding.round(wanted, done.format()).stored
  if best.value().equals(answer) { :nearest } else { :missed(best) }
}

// Writes out a stored value, and cuts it at the first digit that the true answer doesn't have.
pub fn cut_at_first_wrong_digit(stored: Ratio, wanted: Ratio) -> (Text, Text) {
  // The headline answer is drawn from these two parts, so no digit may be lost between them.
  claim if notation.text(stored) returns whole { result.0 + result.1 == whole }

  written = notation.text(stored)

  // A zero is written here without a sign, so only its digit can be wrong.
  comparable = if stored.is_zero() { wanted.abs() } else { wanted }
  truth = to_places(comparable, written.cut('.').1?.size else 0)
  if truth.size != written.size { return ("", written) }

  var agreed = 0
  while agreed < written.size and written[agreed] == truth[agreed] { agreed += 1 }
  (written[..agreed], written[agreed..])
}

// Writes exactly this many decimal places, and drops any more.
fn to_places(number: Ratio, places: Size) -> Text {
  shifted = number.numerator.magnitude.mul(Nat.from_u64(10).pow(places))
  division = shifted.div_rem(number.denominator) else never
  digits = division.quotient.decimal().pad_start(places + 1, fill: '0')
  point = digits.size - places
  sign = if number.is_negative() { "−" } else { "" }
  if places == 0 { "{sign}{digits}" } else { "{sign}{digits[..point]}.{digits[point..]}" }
}
