import ./helpers { byte, double, lesson, run_of }
import ./notation

fn answers(run: Run) -> List<Text> {
  List.filled_by(run.times(), i => notation.text(run.answer(i + 1).value()))
}

expect answers(run_of("10 + 7", 2)) == ["16", "24"]
expect answers(run_of("10 − 7", 3)) == ["3", "−4", "−11"]
expect answers(run_of("1 ÷ 3", 2, format: lesson)) == ["0.3330078125", "0.111083984375"]

expect answers(run_of("0 + 0.1", 10, format: lesson)) == [
  "0.10009765625", "0.2001953125", "0.30078125", "0.400390625", "0.5", "0.599609375", "0.69921875",
  "0.798828125", "0.8984375", "0.998046875",
]

test "redoing a run is the same as typing it in the other size" {
  sum = each("1 ÷ -0", "-0 − 0", "0.1 + 0.2", "-1e-9 × 300")
  times = each(1, 7)
  expect run_of(sum, times).redone_in(double) == run_of(sum, times, format: double)
  expect run_of(sum, times, format: double).redone_in(byte) == run_of(sum, times)
}

test "a run of doubles agrees with a loop on this machine" (
  operation: Operation,
  a: i16,
  b: i16,
  times: Times,
) {
  run = run_of("{a}e-2 {operation.symbol} {b}e-3", times, format: double)
  var answer = F64(a) / 100.0
  right = F64(b) / 1000.0
  for step in 1..=times {
    answer = match operation {
      :add => answer + right
      :subtract => answer - right
      :multiply => answer * right
      :divide => answer / right
    }

    ours = run.answer(step)
    bits = (u64(ours.scale) << 52) | u64(ours.fraction) | if ours.is_negative { 1 << 63 } else { 0 }
    expect if answer.is_nan() { ours.is_nan() } else { bits == answer.bits() }
  }
}

expect run_of("1 + 1", 3).steps_around(each(1, 2, 3)) == [1, 2, 3]
expect run_of("1 + 1", 30).steps_around(each(1, 6)) == [1, 2, 3, 4, 5, 6, 7, 8, 9, 10]
expect run_of("1 + 1", 30).steps_around(7) == [2, 3, 4, 5, 6, 7, 8, 9, 10, 11]
expect run_of("1 + 1", 30).steps_around(30) == [21, 22, 23, 24, 25, 26, 27, 28, 29, 30]
