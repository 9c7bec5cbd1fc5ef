import ./helpers { number }

test "a product or a quotient is limited by the second number's digits, as the page writes them" {
  operation = each(Operation.multiply, Operation.divide)
  for (second, most) in [
    ("1.0001", 1000), ("-1.0001", 1000), ("001.000100", 1000), ("0e-999", 1000), ("1.00001", 833),
    (".00001", 833), ("1e5", 833), ("1e-999", 5), ("1e999", 5), ("1.5e-999", 4),
    (".{"7".repeat(1100)}e-999", 2),
  ] {
    expect most_allowed(operation, number(second)) == most
  }
}

expect most_allowed(each(Operation.add, Operation.subtract), number("1e-999")) == 1000

expect parse(each("0", "-0", "-3", "1001", "2.5", "", " ", "ten", "1,5", "1e999"), 1000) is none
expect parse(each("1000", "1,000", " 1000 ", "+1000", "1e3", "1000.0", "01000"), 1000) == 1000
expect parse(each("834", "1,000"), 833) is none

test "a whole number is read just when it's from 1 to the most allowed" (n: i16, most: Times) {
  expect parse("{n}", most) == if 1 <= n <= most { some(Int(n)) } else { none }
  expect parse("{most}", most) == most and parse("{most + 1}", most) is none
}
