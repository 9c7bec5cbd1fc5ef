part of chart

spec fn is_within(error: Ratio, far: Ratio, side: Int) -> Bool {
  side * error.top() * far.bottom() <= side * far.top() * error.bottom()
}

// This says of a list what `is_end` says of a run.
spec fn is_farthest(end: Ratio?, side: Int, found: [Total]) -> Bool {
  match end {
    some(far) => side * far.top() > 0
      and (any total in found { total.error == far })
      and every total in found { is_within(total.error, far, side) }
    none => every total in found { side * total.error.top() <= 0 }
  }
}

proof fn farther_is_farthest(error: Ratio, far: Ratio?, side: Int, found: [Total]) {
  require side == 1 or side == -1
  require is_farthest(far, side, found), side * error.top() > 0
  require if far is some(best) { is_within(best, error, side) }
  claim every total in found { is_within(total.error, error, side) }

  if far is some(best) {
    prove every total in found { is_within(total.error, error, side) } by {
      order_carries_over(total.error, best, error, side)
    }
  }
}

proof fn order_carries_over(a: Ratio, b: Ratio, c: Ratio, side: Int) {
  require side == 1 or side == -1
  require is_within(a, b, side), is_within(b, c, side)
  claim is_within(a, c, side)

  // Over all three denominators, b is the same in both comparisons.
  prove side * b.top() * c.bottom() * a.bottom() <= side * c.top() * b.bottom() * a.bottom()
}
