// Names each overflow, underflow, division by zero and stuck step, and says what came of it.
import ../rules/calculation { Calculation, Stage }
import ../rules/naming { Event, Named }
import ../rules/run { Run }
import ../rules/shorten
import ./numbers

pub view Events(run: Run, step: Int) {
  <div id="events" role="status">
    for i, named in naming.up_to(run, step) key i {
      <p class="alert warning">
        <span>
          <strong>{title(named, run)}</strong>
          ". {explain(named.event, calculation.at_step(run, named.step))}"
        </span>
      </p>
    }
  </div>
}

table name(happening: Event) -> Str {
  :overflow(_)      => "Overflow"
  :underflow(_)     => "Underflow to zero"
  :division_by_zero => "Division by zero"
  :not_a_number     => "Not a number"
  :stuck            => "Stuck"
}

pub fn title(named: Named, run: Run) -> Text {
  is_of_input = named.event is :overflow(:first | :second) | :underflow(:first | :second)
  if run.times() == 1 or is_of_input { return name(named.event) }
  "{name(named.event)} {if named.event == :stuck { "from" } else { "at" }} step {named.step.with_commas()}"
}

pub fn stage_name(stage: Stage, done: Calculation) -> Text {
  match stage {
    :first => "first number"
    :second => "second number"
    :result => done.operation.result_name
  }
}

// `done` is the step at which it first happened.
fn explain(happening: Event, done: Calculation) -> Text {
  match happening {
    :overflow(stage) => {
      largest = shorten.for_sentence(done.format().largest().value())
      "The {stage_name(stage, done)} is too far from zero for these bits, which stop at "
        + "{largest}. It's stored as infinity."
    }
    :underflow(stage) => {
      smallest = shorten.for_sentence(done.format().smallest().value())
      "The {stage_name(stage, done)} is too near zero for these bits, whose smallest step is "
        + "{smallest}. It's stored as zero."
    }
    :division_by_zero => {
      verb = if done.second.underflowed() { "was stored as" } else { "is" }
      "The second number {verb} zero, so the computer answers {numbers.stored_text(done.answer())}."
    }
    :not_a_number => {
      left = numbers.stored_text(done.start)
      right = numbers.stored_text(done.second.stored)
      "{left} {done.operation.symbol} {right} could be anything, so the computer stores a marker, NaN."
    }
    :stuck => {
      "That step's exact {done.operation.result_name} differs from the number that it started from, "
        + "but rounds back to that number. So the answer will never change again."
    }
  }
}
