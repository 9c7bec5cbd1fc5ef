import ./helpers { double, fraction, number, work_out }

expect judge(work_out("0.5 + 0.25")) == Verdict.right
expect judge(work_out("0.1 × 10", format: double)) == Verdict.lucky
expect judge(work_out("10 × 0.1", format: double)) == Verdict.lucky
expect judge(work_out("1 ÷ 3")) == Verdict.nearest
expect judge(work_out(each("1 ÷ 0", "200 + 200", "300 − 300"))) is none

test "a tenth plus two tenths isn't what three tenths is stored as" {
  done = work_out("0.1 + 0.2", format: double)
  expect judge(done) is some(:missed(best)) and best.next() == done.answer()
}

fn cut(stored: Str, wanted: Ratio) -> Text {
  (right, wrong) = cut_at_first_wrong_digit(number(stored), wanted)
  "{right}|{wrong}"
}

expect cut("0.30078125", number("0.3")) == "0.300|78125"
expect cut("-0.33349609375", fraction(-1, 3)) == "−0.333|49609375"
expect cut("0.75", number("0.75")) == "0.75|"
expect cut("16", number("17")) == "1|6"
expect cut("10", number("100")) == "|10"
expect cut("-1", number("1000")) == "|−1"
expect cut("0", number(each("0", "0.9", "-0.9"))) == "0|"
expect cut("0", number(each("1", "-1", "20"))) == "|0"
