// Finds what has gone wrong in a run so far, and the first step at which it did.
import ./calculation { Stage }
import ./run { Run }

pub type Event = overflow(Stage) | underflow(Stage) | division_by_zero | not_a_number | stuck

// What happens to an input counts as happening at step 1.
pub data Named { event: Event, step: Int }

const in_order: List<Event> = [
  :overflow(:first), :underflow(:first), :overflow(:second), :underflow(:second),
  :division_by_zero, :not_a_number, :overflow(:result), :underflow(:result), :stuck,
]

pub fn up_to(run: Run, last: Int) -> List<Named> {
  require run.has_step(last)

  // Whatever has happened so far is named once, with its first step, and nothing else is.
  claim every named: Named { result.has(named) == is_first(named, run, last) }
  claim every i in 0..result.size {
    every j in 0..i { result[i].event != result[j].event }
  }

  // An infinity or a NaN never appears without its cause.
  claim run.answer(last).is_finite()
    or any named in result { named.event is :overflow(_) | :division_by_zero }
  claim if run.answer(last).is_nan() {
    any named in result { named.event == :not_a_number }
  }

  var found = List<Named>()
  for at, event in in_order {
    invariant every named: Named {
      found.has(named) == (in_order[..at].has(named.event) and is_first(named, run, last))
    }

    // Nothing that has happened is passed over.
    invariant every done in in_order[..at] {
      every step in 1..=last {
        if happens(done, run, step) {
          any named in found { named.event == done }
        }
      }
    }

    if first_step_with(event, run, last) is some(step) { found.push(Named { event, step }) }
  }

  // One of these causes has happened, and so it has a first step.
  proof something_caused_it(run, last)
  prove every event: Event { in_order.has(event) }
  prove every event: Event {
    every step in 1..=last {
      if happens(event, run, step) {
        any named in found { named.event == event }
      }
    }
  }

  found
}

proof fn something_caused_it(run: Run, step: Int) {
  require run.has_step(step)
  claim run.answer(step).is_finite()
    or happens(:overflow(:first), run, 1)
    or happens(:overflow(:second), run, 1)
    or happens(:division_by_zero, run, 1)
    or any earlier in 1..=step { happens(:overflow(:result), run, earlier) }

  if step > 1 { something_caused_it(run, step - 1) }
}

spec fn is_first(named: Named, run: Run, last: Int) -> Bool {
  1 <= named.step <= last
    and happens(named.event, run, named.step)
    and every earlier in 1..named.step { not happens(named.event, run, earlier) }
}

fn first_step_with(event: Event, run: Run, last: Int) -> Int? {
  require run.has_step(last)
  claim match result {
    some(step) => is_first(Named { event, step }, run, last)
    none => every step in 1..=last { not happens(event, run, step) }
  }

  for step in 1..=last {
    if happens(event, run, step) { return step }
  }

  none
}

fn happens(event: Event, run: Run, step: Int) -> Bool {
  require run.has_step(step)
  spec outcome = run.outcome(step)

  // The claims above are in terms of this function, so these hold it to each event's meaning.
  claim if event == :overflow(:first) { result == run.first.overflowed() }
  claim if event == :overflow(:second) { result == run.second.overflowed() }
  claim if event == :overflow(:result) {
    result == (outcome is :rounded(rounding) and rounding.overflowed())
  }

  claim if event == :underflow(:first) { result == run.first.underflowed() }
  claim if event == :underflow(:second) { result == run.second.underflowed() }
  claim if event == :underflow(:result) {
    result == (outcome is :rounded(rounding) and rounding.underflowed())
  }

  claim if event == :division_by_zero {
    result == (run.operation == :divide and run.second.stored.is_zero())
  }

  claim if event == :not_a_number { result == outcome.stored().is_nan() }
  claim if event == :stuck { result == (run.times() != 1 and run.is_stuck(step)) }

  match event {
    :overflow(:first) => run.first.overflowed()
    :overflow(:second) => run.second.overflowed()
    :overflow(:result) => run.outcome(step) is :rounded(rounding) and rounding.overflowed()
    :underflow(:first) => run.first.underflowed()
    :underflow(:second) => run.second.underflowed()
    :underflow(:result) => run.outcome(step) is :rounded(rounding) and rounding.underflowed()
    :division_by_zero => run.operation.divides_by_zero(run.second.stored)
    :not_a_number => run.answer(step).is_nan()
    :stuck => run.times() > 1 and run.is_stuck(step)
  }
}
