// A whole calculation, from the typed numbers to the stored result, with its errors told apart.
import ./float { Float, Format }
import ./operation { Operation, Outcome }
import ./ratio { Ratio }
import ./rounding { Rounding }
import ./typed { Typed }

// The three numbers that the computer has to store.
pub type Stage = first | second | result

pub type Event = overflow(Stage) | underflow(Stage) | division_by_zero | not_a_number

// There's no true answer if the divisor was typed as zero.
pub type Calculation {
  pub readonly first: Rounding,
  pub readonly operation: Operation,
  pub readonly second: Rounding,
  pub readonly true_answer: Ratio?,
  pub readonly outcome: Outcome,
}
  // Both inputs are rounded by the rules, into the same bits.
  claim @first.is_correct(@first.stored.format) and @second.is_correct(@first.stored.format)
  // An infinity or a NaN always has one of the causes that `events` names.
  claim @outcome.stored().is_finite()
    or @first.overflowed()
    or @second.overflowed()
    or @operation.divides_by_zero(@second.stored)
    or @outcome is :rounded(step) and step.overflowed()

pub fn calculate(first: Typed, operation: Operation, second: Typed, format: Format) -> Calculation {
  claim result.first.exact == first.value and result.first.is_correct(format)
  claim result.second.exact == second.value and result.second.is_correct(format)
  claim result.operation == operation
  claim result.true_answer == operation.exactly(first.value, second.value)
  claim result.outcome == operation.perform(result.first.stored, result.second.stored)

  // A zero is stored with the sign that it was typed with.
  claim if first.value.top() == 0 { result.first.stored == format.zero(first.has_minus) }
  claim if second.value.top() == 0 { result.second.stored == format.zero(second.has_minus) }

  left = rounding.round(first.value, format, is_zero_negative: first.has_minus)
  right = rounding.round(second.value, format, is_zero_negative: second.has_minus)
  Calculation {
    first: left,
    operation,
    second: right,
    true_answer: operation.exactly(first.value, second.value),
    outcome: operation.perform(left.stored, right.stored),
  }
}

pub fn Calculation.redone_in(self, format: Format) -> Calculation {
  claim is_redone(result.first, @first, format) and is_redone(result.second, @second, format)
  claim result.operation == @operation
  claim result.true_answer == @operation.exactly(@first.exact, @second.exact)
  claim result.outcome == @operation.perform(result.first.stored, result.second.stored)

  calculate(as_typed(@first), @operation, as_typed(@second), format)
}

// The number that was typed is rounded afresh, and keeps its sign even if it's zero.
spec fn is_redone(again: Rounding, before: Rounding, format: Format) -> Bool {
  again.exact == before.exact
    and again.is_correct(format)
    and again.stored.is_negative == before.stored.is_negative
}

fn as_typed(step: Rounding) -> Typed {
  Typed { value: step.exact, has_minus: step.stored.is_negative }
}

pub fn Calculation.answer(self) -> Float { @outcome.stored() }
pub fn Calculation.format(self) -> Format { @first.stored.format }

pub fn Calculation.rounding_at(self, stage: Stage) -> Rounding? {
  match stage {
    :first => @first
    :second => @second
    :result => if @outcome is :rounded(step) { step } else { none }
  }
}

pub fn Calculation.events(self) -> List<Event> {
  // These name each number themselves, so a slip in `rounding_at` can't blame the wrong one.
  claim result.has(:overflow(:first)) == @first.overflowed()
  claim result.has(:overflow(:second)) == @second.overflowed()
  claim result.has(:overflow(:result)) == (@outcome is :rounded(step) and step.overflowed())
  claim result.has(:underflow(:first)) == @first.underflowed()
  claim result.has(:underflow(:second)) == @second.underflowed()
  claim result.has(:underflow(:result)) == (@outcome is :rounded(step) and step.underflowed())

  claim result.has(:division_by_zero) == (@operation == :divide and @second.stored.is_zero())
  claim result.has(:not_a_number) == @answer().is_nan()

  in_order: List<Event> = [
    :overflow(:first), :underflow(:first), :overflow(:second), :underflow(:second),
    :division_by_zero, :not_a_number, :overflow(:result), :underflow(:result),
  ]
  in_order.filter(event => @has_event(event))
}

fn Calculation.has_event(self, event: Event) -> Bool {
  match event {
    :overflow(stage) => @rounding_at(stage) is some(step) and step.overflowed()
    :underflow(stage) => @rounding_at(stage) is some(step) and step.underflowed()
    :division_by_zero => @operation.divides_by_zero(@second.stored)
    :not_a_number => @answer().is_nan()
  }
}
