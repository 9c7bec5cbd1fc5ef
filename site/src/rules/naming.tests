import ./helpers { lesson, run_of }

fn events_in(sum: Str) -> List<Event> { up_to(run_of(sum, 1), 1).map(named => named.event) }

expect events_in("0.1 + 0.2") == []
expect events_in("1 − 1") == []
expect events_in("0 ÷ 5") == []
expect events_in("200 + 100") == [:overflow(:result)]
expect events_in("300 − 100") == [:overflow(:first)]
expect events_in("1 ÷ 300") == [:overflow(:second)]
expect events_in("0.01 × 0.01") == [:underflow(:result)]
expect events_in("1e-9 + 1") == [:underflow(:first)]
expect events_in("1 ÷ 0") == [:division_by_zero]
expect events_in("0 ÷ 0") == [:division_by_zero, :not_a_number]
expect events_in("1 ÷ 1e-9") == [:underflow(:second), :division_by_zero]
expect events_in("300 − 300") == [:overflow(:first), :overflow(:second), :not_a_number]

test "an event is named at its first step and every later one, and at no earlier one" {
  (sum, times, event, first) = each(
    ("1 × 2", 10, Event.overflow(:result), 8),
    ("1 ÷ 2", 20, Event.underflow(:result), 15),
    ("1 ÷ 0", 3, Event.division_by_zero, 1),
    ("0 + 0.1", 1000, Event.stuck, 553),
  )
  run = run_of(sum, times, format: lesson)
  for step in 1..=times {
    expected: List<Named> = if step < first { [] } else { [Named { event, step: first }] }
    expect up_to(run, step) == expected
  }
}

fn named_by(sum: Str, last: Int) -> List<(Event, Int)> {
  up_to(run_of(sum, 50), last).map(named => (named.event, named.step))
}

expect named_by("0 ÷ 0", 3) == [(:division_by_zero, 1), (:not_a_number, 1)]
expect named_by("300 + 1", 3) == [(:overflow(:first), 1)]

// A run of one step is never stuck, but the first step of a longer one may be.
expect events_in("16 + 1") == []
expect named_by("16 + 1", 1) == [(:stuck, 1)]

// A product can stick at the smallest numbers, and never underflow.
expect named_by("0.004 × 0.75", 50) == [(:stuck, 1)]

// These steps change nothing, but neither would their exact results.
expect named_by(each("5 + 0", "-0 + 0", "5 × 1.001", "0 × 3", "5 × -1"), 50) == []
expect named_by("5 + 1e-9", 50) == [(:underflow(:second), 1)]
