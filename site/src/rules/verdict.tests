import ./helpers { double, work_out }

expect judge(work_out("0.5 + 0.25")) == Verdict.right
expect judge(work_out("0.1 × 10", format: double)) == Verdict.lucky
expect judge(work_out("10 × 0.1", format: double)) == Verdict.lucky
expect judge(work_out("1 ÷ 3")) == Verdict.nearest
expect judge(work_out(each("1 ÷ 0", "200 + 200", "300 − 300"))) is none

// In a byte 17 is stored as 16, and 23 as 24.
expect judge(work_out("10 + 7", times: 2)) == Verdict.lucky

expect judge(work_out("0 + 0.25", times: 4)) == Verdict.right

test "a tenth plus two tenths isn't what three tenths is stored as" {
  done = work_out("0.1 + 0.2", format: double)
  expect judge(done) is some(:missed(best)) and best.next() == done.answer()
}
