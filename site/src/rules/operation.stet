// One operation on two stored numbers. It's worked out exactly, and then rounded once.
import big
import ./float { Float }
import ./ratio { Ratio }
import ./rounding { Rounding, round }

part proofs/operation

pub table Operation | symbol: Str | label: Str | result_name: Str {
  add               | "+"         | "Add"      | "sum"
  subtract          | "−"         | "Subtract" | "difference"
  multiply          | "×"         | "Multiply" | "product"
  divide            | "÷"         | "Divide"   | "quotient"
}

// Returns none for a division by zero.
pub fn Operation.exactly(self, left: Ratio, right: Ratio) -> Ratio? {
  claim (result is none) == (self == :divide and right.top() == 0)
  claim if result is some(answer) {
    (a, b, c, d) = (left.top(), left.bottom(), right.top(), right.bottom())
    match self {
      :add => answer.is_worth(a * d + c * b, b * d)
      :subtract => answer.is_worth(a * d - c * b, b * d)
      :multiply => answer.is_worth(a * c, b * d)
      :divide => answer.is_worth(a * d, b * c)
    }
  }

  match self {
    :add => left.plus(right)
    :subtract => left.minus(right)
    :multiply => left.times(right)
    :divide => left.divided_by(right)
  }
}

// The numerator and denominator after this many exact steps, taken one at a time.
spec fn after_steps(operation: Operation, left: Ratio, right: Ratio, times: Int) -> (Int, Int) {
  if times <= 0 { return (left.top(), left.bottom()) }
  (a, b) = after_steps(operation, left, right, times - 1)
  (c, d) = (right.top(), right.bottom())
  match operation {
    :add => (a * d + c * b, b * d)
    :subtract => (a * d - c * b, b * d)
    :multiply => (a * c, b * d)
    :divide => (a * d, b * c)
  }
}

// Takes this many exact steps at once, since adding one at a time would lengthen the denominator at
// each. Zeros at the end of a typed number would do the same to its powers, if they were kept.
pub fn Operation.repeated(self, left: Ratio, right: Ratio, times: Size) -> Ratio? {
  require times >= 1
  spec slowly = after_steps(self, left, right, times)
  claim (result is none) == (self == :divide and right.top() == 0)
  claim if result is some(answer) { answer.is_worth(slowly.0, slowly.1) }

  if self is :add | :subtract {
    proof terms_add_up(self, left, right, times)
    return @exactly(left, right.times(Ratio.whole(times)))
  }

  lowest = right.in_lowest_terms()
  proof factors_make_a_power(self, left, right, lowest, times)
  @exactly(left, lowest.power(times))
}

// When there's no exact number to round, IEEE 754's rules give an infinity or NaN.
pub type Outcome = rounded(Rounding) | by_rule(Float)

pub fn Outcome.stored(self) -> Float {
  match self {
    :rounded(rounding) => rounding.stored
    :by_rule(float) => float
  }
}

// An operation rounds by the rules, unless it's given an infinity or a NaN, or divides by zero.
pub spec fn Operation.may_give(self, outcome: Outcome, left: Float, right: Float) -> Bool {
  match outcome {
    :rounded(rounding) => left.is_finite() and rounding.is_correct(right.format)
    :by_rule(float) => float.format == right.format
      and not float.is_finite()
      and (not left.is_finite() or not right.is_finite() or @divides_by_zero(right))
  }
}

pub fn Operation.perform(self, left: Float, right: Float) -> Outcome {
  claim if left.format == right.format { @may_give(result, left, right) }
  claim if left.is_finite() and right.is_finite() and not @divides_by_zero(right) {
    result is :rounded(rounding)
      and some(rounding.exact) == @exactly(left.value(), right.value())
      and rounding.is_correct(left.format)
  }

  // A division by zero never passes for an ordinary number.
  claim if @divides_by_zero(right) { not result.stored().is_finite() }
  claim if @divides_by_zero(right) {
    result.stored().is_nan() == (left.is_zero() or left.is_nan())
  }

  // Nor does an input that overflowed, except that dividing by one gives zero.
  claim if left.is_infinite() or right.is_infinite() {
    if self == :divide and left.is_finite() {
      result is :rounded(rounding) and rounding.exact.top() == 0 and rounding.stored.is_zero()
    } else {
      result is :by_rule(float) and not float.is_finite()
    }
  }

  // A product or a quotient has the usual sign, even if it's a zero or an infinity.
  claim if self is :multiply | :divide and not result.stored().is_nan() {
    result.stored().is_negative == (left.is_negative != right.is_negative)
  }

  // An infinity in a sum or a difference keeps its direction, unless another one cancels it.
  claim if self is :add | :subtract and not result.stored().is_nan() {
    adds_negative = if self == :add { right.is_negative } else { not right.is_negative }
    (not left.is_infinite() or result.stored() == left)
      and (not right.is_infinite() or result.stored() == left.format.infinity(adds_negative))
  }

  format = left.format
  is_negative = @special_sign(left, right)
  if @has_no_answer(left, right) { return :by_rule(format.nan()) }
  if self == :divide and right.is_infinite() {
    return :rounded(round(Ratio.whole(0), format, is_zero_negative: is_negative))
  }

  if left.is_infinite() or right.is_infinite() or @divides_by_zero(right) {
    return :by_rule(format.infinity(is_negative))
  }

  exact = @exactly(left.value(), right.value()) else panic("the divisor isn't zero")
  proof signs_multiply(self, left.value(), right.value(), exact)
  :rounded(round(exact, format, is_zero_negative: is_negative))
}

proof fn signs_multiply(operation: Operation, left: Ratio, right: Ratio, exact: Ratio) {
  require operation.exactly(left, right) == some(exact)
  claim if operation is :multiply | :divide and exact.top() != 0 {
    left.top() != 0
      and right.top() != 0
      and (exact.top() < 0) == ((left.top() < 0) != (right.top() < 0))
  }
}

pub fn Operation.divides_by_zero(self, right: Float) -> Bool { self == :divide and right.is_zero() }

fn Operation.has_no_answer(self, left: Float, right: Float) -> Bool {
  if left.is_nan() or right.is_nan() { return true }

  both_infinite = left.is_infinite() and right.is_infinite()
  match self {
    :add => both_infinite and left.is_negative != right.is_negative
    :subtract => both_infinite and left.is_negative == right.is_negative
    :multiply => left.is_infinite() and right.is_zero() or left.is_zero() and right.is_infinite()
    :divide => both_infinite or left.is_zero() and right.is_zero()
  }
}

// Whether the result is negative, supposing that it's infinite or exactly zero.
fn Operation.special_sign(self, left: Float, right: Float) -> Bool {
  if self is :multiply | :divide { return left.is_negative != right.is_negative }

  adds_negative = right.is_negative != (self == :subtract)
  if left.is_infinite() { return left.is_negative }
  if right.is_infinite() { return adds_negative }
  left.is_negative and adds_negative
}
