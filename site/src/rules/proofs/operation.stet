part of operation

proof fn terms_add_up(operation: Operation, left: Ratio, right: Ratio, times: Int) {
  require operation is :add | :subtract, times >= 0

  spec slowly = after_steps(operation, left, right, times)
  spec terms = (if operation == :add { times } else { -times }) * right.top()
  claim slowly.1 > 0
  claim (left.top() * right.bottom() + terms * left.bottom()) * slowly.1
    == slowly.0 * (left.bottom() * right.bottom())

  if times > 0 { terms_add_up(operation, left, right, times - 1) }
}

proof fn factors_make_a_power(
  operation: Operation,
  left: Ratio,
  right: Ratio,
  lowest: Ratio,
  times: Int,
) {
  require operation is :multiply | :divide, times >= 0, lowest.is_worth(right.top(), right.bottom())

  spec slowly = after_steps(operation, left, right, times)
  spec top = big.power(lowest.top(), times)
  spec bottom = big.power(lowest.bottom(), times)
  claim (top == 0) == (right.top() == 0 and times > 0)
  claim slowly.1 != 0 or operation == :divide and right.top() == 0
  claim if operation == :multiply {
    left.top() * top * slowly.1 == slowly.0 * (left.bottom() * bottom)
  } else {
    left.top() * bottom * slowly.1 == slowly.0 * (left.bottom() * top)
  }

  if times > 0 {
    factors_make_a_power(operation, left, right, lowest, times - 1)
    prove top == big.power(lowest.top(), times - 1) * lowest.top()
    prove bottom == big.power(lowest.bottom(), times - 1) * lowest.bottom()
  }
}
