part of chart

spec fn is_within(error: Ratio, far: Ratio, side: Side) -> Bool {
  side.sign * error.top() * far.bottom() <= side.sign * far.top() * error.bottom()
}

// This says of a list what `is_end` says of a run.
spec fn is_farthest(end: Ratio?, side: Side, found: [Total]) -> Bool {
  match end {
    some(far) => side.sign * far.top() > 0
      and (any total in found { total.error == far })
      and every total in found { is_within(total.error, far, side) }
    none => every total in found { side.sign * total.error.top() <= 0 }
  }
}

proof fn farther_is_farthest(error: Ratio, far: Ratio?, side: Side, found: [Total]) {
  require is_farthest(far, side, found), side.sign * error.top() > 0
  require if far is some(best) { is_within(best, error, side) }
  claim every total in found { is_within(total.error, error, side) }

  if far is some(best) {
    prove every total in found { is_within(total.error, error, side) } by {
      order_carries_over(total.error, best, error, side)
    }
  }
}

proof fn order_carries_over(a: Ratio, b: Ratio, c: Ratio, side: Side) {
  require is_within(a, b, side), is_within(b, c, side)
  claim is_within(a, c, side)

  // Over all three denominators, b is the same in both comparisons.
  prove side.sign * b.top() * c.bottom() * a.bottom()
    <= side.sign * c.top() * b.bottom() * a.bottom()
}
