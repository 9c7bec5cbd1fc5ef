import ./helpers { double, lesson, number, run_of }
import ./notation

fn tops(chart: Chart) -> List<Int> { chart.points.map(point => percent(point.top)) }
fn percent(position: F64) -> Int { position.round().to_int() else panic("it's off the chart") }

// In 10240ths, the errors are 1, 2, 8, 4, 0, −4, −8, −12, −16 and −20.
test "ten tenths go above zero, through it at step 5, and below it" {
  chart = of_run(run_of("0 + 0.1", 10, format: lesson))
  expect tops(chart) == [25, 21, 0, 14, 29, 43, 57, 71, 86, 100]
  expect chart.points[4].top == chart.zero_top
  expect chart.points.map(point => percent(point.left)) == [0, 11, 22, 33, 44, 56, 67, 78, 89, 100]
  expect chart.highest.map(notation.text) == "0.00078125"
  expect chart.lowest.map(notation.text) == "−0.001953125"
}

test "a step has no point if its total error has no figure" {
  chart = of_run(run_of("1 × 2", 10, format: lesson))
  expect chart.points.map(point => point.step) == [1, 2, 3, 4, 5, 6, 7]
  expect chart.points.all(point => point.top == chart.zero_top) and chart.zero_top == 50.0
  expect chart.highest is none and chart.lowest is none
  expect of_run(run_of(each("1 ÷ 0", "1 ÷ 1e-9", "300 − 300", "300 + 1"), 3)).points == []
}

test "errors that a double can't hold are still drawn to scale" {
  tiny_errors = of_run(run_of("0 + 1e-999", 4, format: double))
  expect tops(tiny_errors) == [25, 50, 75, 100] and tiny_errors.zero_top == 0.0

  // The computer's answer is 0 at every step, and the true one ends at −1e2001.
  huge_errors = of_run(run_of("-1e-999 × 1e300", 10, format: double))
  expect tops(huge_errors) == [100, 100, 100, 100, 100, 100, 100, 100, 100, 0]
  expect huge_errors.highest is some(error) and error.equals(number("1e999").scaled(10, 1002))
}

expect labeled_steps(run_of("1 + 1", 3)) == [1, 2, 3]
expect labeled_steps(run_of("1 + 1", 12)) == [1, 5, 10]
expect labeled_steps(run_of("1 + 1", 1000)) == [1, 200, 400, 600, 800, 1000]
