// One step of a run, from the typed numbers to the stored result.
import ./float { Float, Format }
import ./operation { Operation, Outcome }
import ./ratio { Ratio }
import ./rounding { Rounding }
import ./run { Run }

// The three numbers that the computer has to store.
pub type Stage = first | second | result

// There's no true answer if the divisor was typed as zero.
pub type Calculation {
  pub readonly first: Rounding,
  pub readonly operation: Operation,
  pub readonly second: Rounding,
  pub readonly step: Int,
  pub readonly start: Float,
  pub readonly true_answer: Ratio?,
  pub readonly outcome: Outcome,
  pub readonly all_fit: Bool,
}
  // Both inputs are rounded by the rules, into the same bits.
  claim @first.is_correct(@first.stored.format) and @second.is_correct(@first.stored.format)

pub fn at_step(run: Run, step: Int) -> Calculation {
  require run.has_step(step)
  claim result.first == run.first and result.second == run.second
  claim result.operation == run.operation and result.step == step
  claim result.start == if step == 1 { run.first.stored } else { run.answer(step - 1) }
  claim result.true_answer == run.operation.repeated(run.first.exact, run.second.exact, step)
  claim result.outcome == run.operation.perform(result.start, run.second.stored)
  claim result.answer() == run.answer(step) and result.all_fit == run.all_fit(step)

  Calculation {
    first: run.first,
    operation: run.operation,
    second: run.second,
    step,
    start: run.start(step),
    true_answer: run.true_answer(step),
    outcome: run.outcome(step),
    all_fit: run.all_fit(step),
  }
}

pub fn Calculation.answer(self) -> Float { @outcome.stored() }
pub fn Calculation.format(self) -> Format { @first.stored.format }

pub fn Calculation.rounding_at(self, stage: Stage) -> Rounding? {
  match stage {
    :first => @first
    :second => @second
    :result => if @outcome is :rounded(rounding) { rounding } else { none }
  }
}
