import ./helpers { double, lesson, work_out }
import ./notation

// Lists the input's error, the operation's and the total.
fn errors_in(done: Calculation) -> List<Text> {
  found = split(done)
  [found.input, found.operation, found.total].map(error => match error {
    :exact(size) => notation.text(size)
    :infinite => "infinite"
    :unmeasurable => "?"
  })
}

expect errors_in(work_out("0.1 + 0.2")) == ["0.0046875", "0.0078125", "0.0125"]
expect errors_in(work_out("0.5 + 0.25")) == ["0", "0", "0"]
expect errors_in(work_out("0.1 × 2")) == ["0.003125", "0", "0.003125"]
expect errors_in(work_out("16 + 1")) == ["0", "−1", "−1"]
expect errors_in(work_out("1 ÷ 3")) == ["0", "0.01041(6)", "0.01041(6)"]
expect errors_in(work_out("200 + 100")) == ["−12", "infinite", "infinite"]
expect errors_in(work_out("300 − 100")) == ["infinite", "?", "infinite"]
expect errors_in(work_out("1 ÷ 400")) == ["−0.0025", "0", "−0.0025"]
expect errors_in(work_out("1 ÷ 0")) == ["?", "?", "?"]
expect errors_in(work_out("300 − 300")) == ["?", "?", "?"]

expect errors_in(work_out("0.1 + 0.2", format: double)) == [
  "0.0000000000000000166533453693773481063544750213623046875",
  "0.0000000000000000277555756156289135105907917022705078125",
  "0.0000000000000000444089209850062616169452667236328125",
]

// From step 2 on, the input error includes what earlier steps left.
expect errors_in(work_out("0 + 0.1", times: 10, format: lesson))
  == ["−0.00146484375", "−0.00048828125", "−0.001953125"]

expect errors_in(work_out("0 + 0.1", times: 1000, format: lesson))
  == ["−35.89990234375", "−0.10009765625", "−36"]

expect errors_in(work_out("100 × 1.05", times: 3, format: lesson))
  == ["0.0861328125", "−0.0986328125", "−0.0125"]

expect errors_in(work_out("1 × 2", times: 8)) == ["0", "infinite", "infinite"]
expect errors_in(work_out("1 × 2", times: 9)) == ["infinite", "?", "infinite"]
