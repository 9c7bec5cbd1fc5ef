// Lays out the total error of every step. Each position is a percentage, from the left or the top.
import ./errors
import ./quick_compare
import ./ratio { Ratio }
import ./run { Run }

part proofs/chart

// The step axis is labeled at the first of these intervals that needs no more labels than this.
const intervals = [1, 2, 5, 10, 20, 50, 100, 200]
const most_intervals = 5

// The two sides of the line at zero, with the sign of the errors on each.
table Side | sign: Int {
  above    | 1
  below    | -1
}

// The claim on the chart's ends goes by these signs too, so it wouldn't notice if they were
// swapped.
claim Side.above.sign == 1 and Side.below.sign == -1

pub data Total { step: Int, error: Ratio }
pub data Point { key step: Int, left: F64, top: F64 }

// The chart reaches from zero to the highest error above it, and to the lowest below it. Those two
// are exact, since the axis gives them as figures.
pub data Chart { points: List<Point>, zero_top: F64, highest: Ratio?, lowest: Ratio? }

// A total error has a figure if there's a true answer, and the computer's is finite.
spec fn has_figure(step: Int, run: Run) -> Bool {
  run.has_step(step)
    and not (run.operation == :divide and run.second.exact.top() == 0)
    and run.answer(step).is_finite()
}

fn totals(run: Run) -> List<Total> {
  claim every total in result {
    has_figure(total.step, run)
      and some(total.error)
        == errors.total_figure(run.answer(total.step), run.true_answer(total.step))
  }

  claim every step in 1..=run.times() {
    if has_figure(step, run) {
      any total in result { total.step == step }
    }
  }

  var found = List<Total>()
  for step in 1..=run.times() {
    if errors.total_figure(run.answer(step), run.true_answer(step)) is some(error) {
      found.push(Total { step, error })
    }
  }

  found
}

// Whether `end` is the total error that's farthest to this side of zero. It has to be none just if
// no error is on that side.
spec fn is_end(end: Ratio?, side: Side, run: Run) -> Bool {
  match end {
    some(far) => side.sign * far.top() > 0
      and (any step in 1..=run.times() { figure(step, run) == end })
      and every step in 1..=run.times() {
        if figure(step, run) is some(error) {
          side.sign * error.top() * far.bottom() <= side.sign * far.top() * error.bottom()
        }
      }
    none => every step in 1..=run.times() {
      if figure(step, run) is some(error) { side.sign * error.top() <= 0 }
    }
  }
}

spec fn figure(step: Int, run: Run) -> Ratio? {
  errors.total_figure(run.answer(step), run.true_answer(step))
}

pub fn of_run(run: Run) -> Chart {
  claim is_end(result.highest, :above, run) and is_end(result.lowest, :below, run)
  claim every point in result.points { has_figure(point.step, run) }
  claim every step in 1..=run.times() {
    if has_figure(step, run) {
      any point in result.points { point.step == step }
    }
  }

  found = totals(run)
  rough_errors = in_proportion(found)
  rough_high = max(rough_errors.max() else 0.0, 0.0)
  rough_low = min(rough_errors.min() else 0.0, 0.0)
  points = List.filled_by(found.size, i => Point {
    step: found[i].step,
    left: left_of(found[i].step, run),
    top: top_of(rough_errors[i], rough_high, rough_low),
  })

  Chart {
    points,
    zero_top: top_of(0.0, rough_high, rough_low),
    highest: farthest(found, :above),
    lowest: farthest(found, :below),
  }
}

// The errors are compared exactly, since their rough sizes can't tell near ones apart.
fn farthest(found: [Total], side: Side) -> Ratio? {
  claim is_farthest(result, side, found)

  var far: Ratio? = none
  for at, total in found {
    invariant is_farthest(far, side, found[..at])

    if total.error.numerator.sign() != side.sign { continue }
    if far is some(best) and not quick_compare.is_smaller(best, total.error) { continue }
    proof farther_is_farthest(total.error, far, side, found[..at])
    far = total.error
  }

  far
}

// An error can be far too large or too small for a double, so all of them are first doubled or
// halved together, until the largest is near 1.
fn in_proportion(found: [Total]) -> List<F64> {
  twos = found.filter_map(total => total.error.rough_twos()).max() else 0
  found.map(total => {
    Ratio(total.error.numerator.shl(max(-twos, 0)), total.error.denominator.shl(max(twos, 0)))
      .to_float()
  })
}

fn top_of(rough_error: F64, rough_high: F64, rough_low: F64) -> F64 {
  if rough_high == rough_low { return 50.0 }
  100.0 * (rough_high - rough_error) / (rough_high - rough_low)
}

pub fn left_of(step: Int, run: Run) -> F64 { 100.0 * F64(step - 1) / F64(max(run.times() - 1, 1)) }

pub fn step_nearest(left: F64, run: Run) -> Int {
  (1.0 + left / 100.0 * F64(run.times() - 1)).round().to_int_clamped(1, run.times())
}

pub fn labeled_steps(run: Run) -> List<Int> {
  interval = intervals.first_where(it => run.times() <= it * most_intervals)
    else panic("the last interval suits the longest run")
  List.filled_by(run.times(), i => i + 1).filter(step => step == 1 or step % interval == 0)
}
