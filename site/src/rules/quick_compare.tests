import ./helpers { fraction, number }

// These two differ after about 130 bits and after about 1,300, and have different denominators.
test "fractions are told apart, however many leading bits they share" {
  (third, just_under) = (fraction(-1, 3), number("0.{"3".repeat(each(40, 400))}"))
  expect is_smaller(just_under, third) and not is_smaller(third, just_under)
  expect not is_smaller(third, fraction(2, 6))
}
