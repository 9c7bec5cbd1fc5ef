// One step of a run, from the typed numbers to the stored result.
import ./float { Float, Format }
import ./operation { Operation, Outcome }
import ./ratio { Ratio }
import ./rounding { Rounding }
import ./run { Run }

// The three numbers that the computer has to store.
pub type Stage = first | second | result

pub type Event = overflow(Stage) | underflow(Stage) | division_by_zero | not_a_number

// There's no true answer if the divisor was typed as zero.
pub type Calculation {
  pub readonly first: Rounding,
  pub readonly operation: Operation,
  pub readonly second: Rounding,
  pub readonly step_number: Int,
  pub readonly start: Float,
  pub readonly true_answer: Ratio?,
  pub readonly outcome: Outcome,
}
  // Both inputs are rounded by the rules, into the same bits.
  claim @first.is_correct(@first.stored.format) and @second.is_correct(@first.stored.format)

pub fn at_step(run: Run, step: Int) -> Calculation {
  require run.has_step(step)
  claim result.first == run.first and result.second == run.second
  claim result.operation == run.operation and result.step_number == step
  claim result.start == if step == 1 { run.first.stored } else { run.answer(step - 1) }
  claim result.true_answer == run.operation.repeated(run.first.exact, run.second.exact, step)
  claim result.outcome == run.operation.perform(result.start, run.second.stored)
  claim result.answer() == run.answer(step)

  Calculation {
    first: run.first,
    operation: run.operation,
    second: run.second,
    step_number: step,
    start: run.start(step),
    true_answer: run.true_answer(step),
    outcome: run.outcome(step),
  }
}

pub fn Calculation.answer(self) -> Float { @outcome.stored() }
pub fn Calculation.format(self) -> Format { @first.stored.format }

pub fn Calculation.rounding_at(self, stage: Stage) -> Rounding? {
  match stage {
    :first => @first
    :second => @second
    :result => if @outcome is :rounded(step) { step } else { none }
  }
}

pub fn Calculation.events(self) -> List<Event> {
  // These name each number themselves, so a slip in `rounding_at` can't blame the wrong one.
  claim result.has(:overflow(:first)) == @first.overflowed()
  claim result.has(:overflow(:second)) == @second.overflowed()
  claim result.has(:overflow(:result)) == (@outcome is :rounded(step) and step.overflowed())
  claim result.has(:underflow(:first)) == @first.underflowed()
  claim result.has(:underflow(:second)) == @second.underflowed()
  claim result.has(:underflow(:result)) == (@outcome is :rounded(step) and step.underflowed())

  claim result.has(:division_by_zero) == (@operation == :divide and @second.stored.is_zero())
  claim result.has(:not_a_number) == @answer().is_nan()

  in_order: List<Event> = [
    :overflow(:first), :underflow(:first), :overflow(:second), :underflow(:second),
    :division_by_zero, :not_a_number, :overflow(:result), :underflow(:result),
  ]
  in_order.filter(event => @has_event(event))
}

fn Calculation.has_event(self, event: Event) -> Bool {
  match event {
    :overflow(stage) => @rounding_at(stage) is some(step) and step.overflowed()
    :underflow(stage) => @rounding_at(stage) is some(step) and step.underflowed()
    :division_by_zero => @operation.divides_by_zero(@second.stored)
    :not_a_number => @answer().is_nan()
  }
}
