// Splits the error of a calculation into what the inputs brought and what the operation added.
import ./calculation { Calculation }
import ./float { Float }
import ./ratio { Ratio }
import ./rounding { Rounding }

// Each error is what the computer has, minus what it should have. So a positive one is too high.
pub type Error = exact(Ratio) | infinite | unmeasurable

pub data Errors { input: Error, operation: Error, total: Error }

pub fn of_rounding(rounding: Rounding) -> Error {
  claim if rounding.overflowed() {
    result is :infinite
  } else {
    result is :exact(error) and is_difference(error, rounding.stored.value(), rounding.exact)
  }

  if rounding.overflowed() {
    :infinite
  } else {
    :exact(rounding.stored.value().minus(rounding.exact))
  }
}

spec fn is_difference(error: Ratio, has: Ratio, wanted: Ratio) -> Bool {
  error.top() == has.top() * wanted.bottom() - wanted.top() * has.bottom()
    and error.bottom() == has.bottom() * wanted.bottom()
}

spec fn add_up(a: Ratio, b: Ratio, total: Ratio) -> Bool {
  total.is_worth(a.top() * b.bottom() + b.top() * a.bottom(), a.bottom() * b.bottom())
}

proof fn differences_add_up(
  start: Ratio,
  middle: Ratio,
  end: Ratio,
  a: Ratio,
  b: Ratio,
  total: Ratio,
) {
  require is_difference(a, middle, start), is_difference(b, end, middle)
  require is_difference(total, end, start)
  claim add_up(a, b, total)
}

pub fn split(done: Calculation) -> Errors {
  claim if done.true_answer is some(wanted)
      and done.outcome is :rounded(rounding)
      and not rounding.overflowed() {
    result.input is :exact(input)
      and result.operation is :exact(added)
      and result.total is :exact(total)
      and is_difference(input, rounding.exact, wanted)
      and is_difference(added, done.answer().value(), rounding.exact)
      and is_difference(total, done.answer().value(), wanted)
      and add_up(input, added, total)
  }

  // The input error can still be measured if it's only the result that overflows.
  claim if done.true_answer is some(wanted)
      and done.outcome is :rounded(rounding)
      and rounding.overflowed() {
    result.input is :exact(input)
      and is_difference(input, rounding.exact, wanted)
      and result.operation is :infinite
  }

  // No figure is made up for the total when either answer isn't a number.
  claim if done.true_answer is none or done.answer().is_nan() {
    result.total is :unmeasurable
  } else if done.answer().is_infinite() {
    result.total is :infinite
  }

  // Nor for either of its parts, when there's no exact result to measure them from.
  claim if done.true_answer is none or done.outcome is :by_rule(_) {
    result.input is not :exact(_) and result.operation is :unmeasurable
  }

  wanted = done.true_answer else return without_rounding(:unmeasurable)
  :rounded(rounding) = done.outcome
    else return without_rounding(if done.answer().is_nan() { :unmeasurable } else { :infinite })

  input = rounding.exact.minus(wanted)
  if rounding.overflowed() {
    return Errors { input: :exact(input), operation: :infinite, total: :infinite }
  }

  stored = rounding.stored.value()
  (added, total) = (stored.minus(rounding.exact), stored.minus(wanted))
  proof differences_add_up(wanted, rounding.exact, stored, input, added, total)
  Errors { input: :exact(input), operation: :exact(added), total: :exact(total) }
}

// The figure that `split` has for the total, if any, without the work of finding its two parts.
pub fn total_figure(answer: Float, true_answer: Ratio?) -> Ratio? {
  claim (result is none) == (true_answer is none or not answer.is_finite())
  claim if result is some(error) and true_answer is some(wanted) {
    is_difference(error, answer.value(), wanted)
  }

  if not answer.is_finite() { return none }
  answer.value().minus(try true_answer)
}

// The operation had no exact result to round, so there's nothing to measure its own error from.
fn without_rounding(error: Error) -> Errors {
  Errors { input: error, operation: :unmeasurable, total: error }
}
