// Finds what has gone wrong in a run so far, and the first step at which it did.
import ./calculation { Stage }
import ./run { Run }

pub type Event = overflow(Stage) | underflow(Stage) | division_by_zero | not_a_number | stuck

// What happens to an input counts as happening at step 1.
pub data Named { event: Event, step: Int }

const in_order: List<Event> = [
  :overflow(:first), :underflow(:first), :overflow(:second), :underflow(:second),
  :division_by_zero, :not_a_number, :overflow(:result), :underflow(:result), :stuck,
]

pub fn up_to(run: Run, last: Int) -> List<Named> {
  require run.has_step(last)

  var found = List<Named>()
  for event in in_order {
    if first_step_with(event, run, last) is some(step) { found.push(Named { event, step }) }
  }

  found
}

fn first_step_with(event: Event, run: Run, last: Int) -> Int? {
  require run.has_step(last)

  for step in 1..=last {
    if happens(event, run, step) { return step }
  }

  none
}

fn happens(event: Event, run: Run, step: Int) -> Bool {
  require run.has_step(step)

  match event {
    :overflow(:first) => run.first.overflowed()
    :overflow(:second) => run.second.overflowed()
    :overflow(:result) => run.outcome(step) is :rounded(made) and made.overflowed()
    :underflow(:first) => run.first.underflowed()
    :underflow(:second) => run.second.underflowed()
    :underflow(:result) => run.outcome(step) is :rounded(made) and made.underflowed()
    :division_by_zero => run.operation.divides_by_zero(run.second.stored)
    :not_a_number => run.answer(step).is_nan()
    :stuck => run.times() > 1 and run.is_stuck(step)
  }
}
