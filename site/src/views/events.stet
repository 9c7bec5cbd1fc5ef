// Names each overflow, underflow and division by zero, and says what came of it.
import ../rules/calculation { Calculation, Event, Stage }
import ../rules/rough
import ./numbers

pub view Events(done: Calculation) {
  <div id="events" role="status">
    for i, happening in done.events() key i {
      <p class="alert warning">
        <span><strong>{name(happening)}</strong> ". {explain(happening, done)}"</span>
      </p>
    }
  </div>
}

pub table name(happening: Event) -> Str {
  :overflow(_)      => "Overflow"
  :underflow(_)     => "Underflow to zero"
  :division_by_zero => "Division by zero"
  :not_a_number     => "Not a number"
}

pub fn stage_name(stage: Stage, done: Calculation) -> Text {
  match stage {
    :first => "first number"
    :second => "second number"
    :result => done.operation.result_name
  }
}

fn explain(happening: Event, done: Calculation) -> Text {
  match happening {
    :overflow(stage) => {
      largest = rough.brief(done.format().largest().value())
      "The {stage_name(stage, done)} is too far from zero for these bits, which stop at "
        + "{largest}. It's stored as infinity."
    }
    :underflow(stage) => {
      smallest = rough.brief(done.format().smallest().value())
      "The {stage_name(stage, done)} is too near zero for these bits, whose smallest step is "
        + "{smallest}. It's stored as zero."
    }
    :division_by_zero => {
      verb = if done.second.underflowed() { "was stored as" } else { "is" }
      "The second number {verb} zero, so the computer answers {numbers.stored_text(done.answer())}."
    }
    :not_a_number => {
      left = numbers.stored_text(done.first.stored)
      right = numbers.stored_text(done.second.stored)
      "{left} {done.operation.symbol} {right} could be anything, so the computer stores a marker, NaN."
    }
  }
}
