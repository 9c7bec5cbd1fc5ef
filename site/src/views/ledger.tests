import test_tabs { css, open_tab }

with test_tabs

test "the ledger goes from the true answer to the computer's" {
  tab = open_tab("/")
  expect tab.texts(css("#ledger dd")) == [
    "0.3",
    "+0.00029296875",
    "0.10009765625 + 0.2001953125 = 0.30029296875",
    "+0.00048828125",
    "0.30078125",
    "+0.00078125",
  ]
}

// 0.1 is stored as 13/128 and 0.9 as 7/8. Their quotient is 13/112, which is stored as 15/128.
test "a quotient's errors are exact although their digits never end" {
  tab = open_tab("/?a=-0.1&op=divide&b=0.9&precision=3")
  expect tab.texts(css("#ledger dd > .exact")) == [
    "−0.(1)", "−0.0049(603174)", "−0.1160(714285)", "−0.0011160(714285)", "−0.1171875",
    "−0.0060763(8)",
  ]
}

// 1/29 is stored as 282/8192.
test "an error whose digits take too long to repeat is a fraction" {
  tab = open_tab("/?a=1&op=divide&b=29")
  expect tab.texts(css("#ledger .error dd")) == ["0", "−7/118784 (about −5.89 × 10⁻⁵)"]
}

test "a true answer or an exact result that's a fraction has its size too" {
  tab = open_tab("/?a=0.1&op=divide&b=0.7")
  expect tab.texts(css("#ledger dd"))[2] == "0.10009765625 ÷ 0.69921875 = 205/1432 (about 0.143)"
  tab.visit("/?a=-1&op=divide&b=29")
  expect tab.texts(css("#ledger dd"))[0] == "−1/29 (about −0.0345)"
  expect tab.texts(css("#ledger dd"))[2] == "−1 ÷ 29 = −1/29 (about −0.0345)"
}

test "a true answer or an exact result that's written in digits has nothing after it" {
  tab = open_tab("/")
  for (query, wanted, exact) in [
    ("a=1&op=divide&b=3", "0.(3)", "1 ÷ 3 = 0.(3)"),
    ("a=1e8&b=1&scale=8&precision=23", "100000001", "100000000 + 1 = 100000001"),
  ] {
    tab.visit("/?{query}")
    expect tab.texts(css("#ledger dd"))[0] == wanted and tab.texts(css("#ledger dd"))[2] == exact
  }
}

test "an error that isn't a number says so" {
  tab = open_tab("/?a=1000&b=1")
  expect tab.texts(css("#ledger dd"))
    == ["1001", "Infinite", "∞ + 1 There is none", "Can't be measured", "∞", "Infinite"]
}

// 17 is stored as 16 and 0.3 as 5/16. Their difference is nearer to 16 than to 15.
test "each figure is beside its own name" {
  tab = open_tab("/?a=17&op=subtract&b=0.3&precision=3")
  expect tab.texts(css("#ledger > div")) == [
    "True answer of the numbers as you typed them 16.7",
    "Input error from rounding those two numbers −1.0125",
    "Exact difference of the numbers as they're stored 16 − 0.3125 = 15.6875",
    "Operation's error from rounding that difference +0.3125",
    "Computer's answer as it's stored 16",
    "Total error the two errors together −0.7",
  ]
}

test "a later step starts from the answer before, and its input error includes what that left" {
  tab = open_tab("/?a=0&b=0.1&times=10")
  expect tab.texts(css("#ledger > div")) == [
    "True answer of the numbers as you typed them 1",
    "Input error from rounding those two numbers, and includes what earlier steps left "
      + "−0.00146484375",
    "Exact sum of the answer before and the stored second number "
      + "0.8984375 + 0.10009765625 = 0.99853515625",
    "Operation's error from rounding that sum −0.00048828125",
    "Computer's answer as it's stored 0.998046875",
    "Total error the two errors together −0.001953125",
  ]

  for step in [1, 2] {
    tab.visit("/?a=0&b=0.1&times=10&step={step}")
    expect tab.has_text(css("#ledger .input-error"), "earlier steps") == (step == 2)
  }
}

test "the operation's error is the chosen step's rounding alone" {
  (query, expected) = each(
    ("a=0&b=0.1&times=1000", ["−35.89990234375", "−0.10009765625", "−36"]),
    ("a=16777216&b=1&times=5&scale=8&precision=23", ["−4", "−1", "−5"]),
    ("a=100&op=multiply&b=1.05&times=3", ["+0.0861328125", "−0.0986328125", "−0.0125"]),
    ("a=1&op=divide&b=2&times=20", ["−0.00000095367431640625", "0", "−0.00000095367431640625"]),
  )
  expect open_tab("/?{query}").texts(css("#ledger :is(.error, .total) .exact")).join(" ")
    == expected.join(" ")
}
