// An operation that's done again and again, with the computer's outcome at every step.
import ./float { Float, Format }
import ./operation { Operation, Outcome }
import ./ratio { Ratio }
import ./rounding { Rounding, round }
import ./typed { Typed }

part proofs/run

pub const max_times = 1000
const most_listed = 10

pub type Times = Int where 1 <= it <= max_times

// Steps are numbered from 1, as they are on the page.
pub type Run {
  pub readonly first: Rounding,
  pub readonly operation: Operation,
  pub readonly second: Rounding,
  outcomes: List<Outcome>,
}
  claim 1 <= @outcomes.size <= max_times
  // Both inputs are rounded by the rules, into the same bits.
  claim @first.is_correct(@first.stored.format) and @second.is_correct(@first.stored.format)
  claim are_steps(@outcomes, @first.stored, @operation, @second.stored)

// Each step starts from exactly what the step before stored.
spec fn are_steps(outcomes: [Outcome], first: Float, operation: Operation, second: Float) -> Bool {
  every i, outcome in outcomes {
    start = if i == 0 { first } else { outcomes[i - 1].stored() }
    outcome == operation.perform(start, second) and operation.may_give(outcome, start, second)
  }
}

pub fn Run.new(
  first: Typed,
  operation: Operation,
  second: Typed,
  format: Format,
  times: Times,
) -> Run {
  claim result.first.exact == first.value and result.first.is_correct(format)
  claim result.second.exact == second.value and result.second.is_correct(format)
  claim result.operation == operation and result.times() == times

  // A zero is stored with the sign that it was typed with.
  claim if first.value.top() == 0 { result.first.stored == format.zero(first.has_minus) }
  claim if second.value.top() == 0 { result.second.stored == format.zero(second.has_minus) }

  left = round(first.value, format, is_zero_negative: first.has_minus)
  right = round(second.value, format, is_zero_negative: second.has_minus)
  var outcomes = List<Outcome>()
  for taken in 0..times {
    invariant outcomes.size == taken and are_steps(outcomes, left.stored, operation, right.stored)

    outcomes.push(operation.perform(outcomes.last()?.stored() else left.stored, right.stored))
  }

  Run { first: left, operation, second: right, outcomes }
}

pub fn Run.redone_in(self, format: Format) -> Run {
  claim is_redone(result.first, @first, format) and is_redone(result.second, @second, format)
  claim result.operation == @operation and result.times() == @times()

  Run(as_typed(@first), @operation, as_typed(@second), format, @times())
}

// The number that was typed is rounded afresh, and keeps its sign even if it's zero.
spec fn is_redone(again: Rounding, before: Rounding, format: Format) -> Bool {
  again.exact == before.exact
    and again.is_correct(format)
    and again.stored.is_negative == before.stored.is_negative
}

fn as_typed(rounding: Rounding) -> Typed {
  Typed { value: rounding.exact, has_minus: rounding.stored.is_negative }
}

pub fn Run.times(self) -> Times { @outcomes.size }
pub fn Run.has_step(self, step: Int) -> Bool { 1 <= step <= @times() }

pub fn Run.step_or_last(self, asked: Int?) -> Int {
  claim @has_step(result)
  claim result == if asked is some(step) and 1 <= step <= @times() { step } else { @times() }

  if asked is some(step) and @has_step(step) { step } else { @times() }
}

// The steps to list, with the chosen one as near their middle as it can be.
pub fn Run.steps_around(self, chosen: Int) -> List<Int> {
  require @has_step(chosen)
  claim result.has(chosen) and result.size == min(@times(), 10)
  claim every i, step in result { @has_step(step) and step == result[0] + i }

  count = min(@times(), most_listed)
  first = (chosen - count / 2).clamp(1, @times() - count + 1)
  List.filled_by(count, i => first + i)
}

pub fn Run.outcome(self, step: Int) -> read Outcome {
  require @has_step(step)

  @outcomes[step - 1]
}

pub fn Run.answer(self, step: Int) -> Float {
  require @has_step(step)

  @outcome(step).stored()
}

// The number that a step starts from.
pub fn Run.start(self, step: Int) -> Float {
  require @has_step(step)
  claim @outcome(step) == @operation.perform(result, @second.stored)

  if step == 1 { @first.stored } else { @answer(step - 1) }
}

// There's none if the divisor was typed as zero.
pub fn Run.true_answer(self, step: Int) -> Ratio? {
  require @has_step(step)

  @operation.repeated(@first.exact, @second.exact, step)
}

// Whether a step's exact result differs from what it started from, but rounds back to that.
pub fn Run.is_stuck(self, step: Int) -> Bool {
  require @has_step(step)
  spec start = @start(step).value()
  claim result
    == (@outcome(step) is :rounded(rounding)
      and not rounding.exact.is_worth(start.top(), start.bottom())
      and rounding.stored == @start(step))

  proof step_is_placed(self, step)
  @outcome(step) is :rounded(rounding)
    and rounding.place != :on_inner
    and rounding.stored == @start(step)
}

// Whether both inputs, and every result as far as this step, were stored without rounding.
pub fn Run.all_fit(self, last: Int) -> Bool {
  require @has_step(last)
  claim result
    == (is_unrounded(@first) and is_unrounded(@second) and every step in 1..=last {
      @outcome(step) is :rounded(rounding) and is_unrounded(rounding)
    })

  proof place_tells_if_rounded(@first)
  proof place_tells_if_rounded(@second)
  prove every step in 1..=last {
    if @outcome(step) is :rounded(rounding) {
      (rounding.place == :on_inner) == is_unrounded(rounding)
    }
  } by {
    step_is_placed(self, step)
  }

  @first.place == :on_inner
    and @second.place == :on_inner
    and @outcomes[..last].all(
      outcome => outcome is :rounded(rounding) and rounding.place == :on_inner
    )
}

spec fn is_unrounded(rounding: Rounding) -> Bool {
  stored = rounding.stored.value()
  rounding.stored.is_finite() and rounding.exact.is_worth(stored.top(), stored.bottom())
}

// A step's outcome never depends on how many steps follow it.
pub proof fn later_steps_change_nothing(one: Run, other: Run, step: Int) {
  require one.first == other.first, one.operation == other.operation, one.second == other.second
  require one.has_step(step), other.has_step(step)
  claim one.outcome(step) == other.outcome(step)

  if step > 1 { later_steps_change_nothing(one, other, step - 1) }
}

// The page says this of a step that's stuck.
pub proof fn stuck_answer_never_changes(run: Run, step: Int, later: Int) {
  require run.has_step(step), run.is_stuck(step), step <= later <= run.times()
  claim run.answer(later) == run.start(step)

  if later > step { stuck_answer_never_changes(run, step, later - 1) }
}

// The chart's caption counts on this.
pub proof fn answer_never_becomes_finite(run: Run, step: Int, later: Int) {
  require run.has_step(step), not run.answer(step).is_finite(), step <= later <= run.times()
  claim not run.answer(later).is_finite()

  if later > step { answer_never_becomes_finite(run, step, later - 1) }
}
