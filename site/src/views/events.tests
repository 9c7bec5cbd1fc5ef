import test_tabs { css, open_tab }
import ./page_helpers { headline }

with test_tabs

test "an overflow is named, and goes when the scale has more bits" {
  tab = open_tab("/?a=-20&op=multiply&b=20")
  expect tab.texts(css("#answer dd")) == ["−400", "−∞", "−∞"]
  expect tab.texts(css("#events p")) == [
    "Overflow. The product is too far from zero for these bits, which stop at 255.5. "
      + "It's stored as infinity.",
  ]

  tab.type("Scale", "5")
  expect tab.texts(css("#answer dd")) == ["−400", "−400", "−400"]
    and tab.count(css("#events p")) == 0
}

test "a divisor that underflows is a division by zero, and both are named" {
  tab = open_tab("/?a=1&op=divide&b=0.0001&precision=3")
  expect tab.texts(css("#answer dd")) == ["10000", "∞", "∞"]
  expect tab.texts(css("#events p")) == [
    "Underflow to zero. The second number is too near zero for these bits, whose smallest step is "
      + "0.001953125. It's stored as zero.",
    "Division by zero. The second number was stored as zero, so the computer answers ∞.",
  ]
}

test "zero divided by zero has no answer at all" {
  tab = open_tab("/?a=0&op=divide&b=0")
  expect tab.texts(css("#answer dd")) == ["There is none", "NaN", "NaN"]
  expect tab.texts(css("#events strong")) == ["Division by zero", "Not a number"]
}

test "each event says which number it happened to" {
  tab = open_tab("/")
  for (query, start) in [
    ("a=300&b=1", "Overflow. The first number is too far"),
    ("a=1&b=-300", "Overflow. The second number is too far"),
    ("a=200&op=subtract&b=-200", "Overflow. The difference is too far"),
    ("a=1e-9&b=1", "Underflow to zero. The first number is too near"),
    ("a=1&b=-1e-9", "Underflow to zero. The second number is too near"),
    ("a=0.001&op=divide&b=200", "Underflow to zero. The quotient is too near"),
    (
      "a=-1&op=divide&b=0",
      "Division by zero. The second number is zero, so the computer answers −∞.",
    ),
  ] {
    tab.visit("/?{query}")
    named = tab.texts(css("#events p"))
    expect named.size == 1 and named[0].starts_with(start)
  }
}

test "a NaN is explained by the stored numbers that gave it" {
  tab = open_tab("/?a=-300&op=multiply&b=0")
  expect tab.texts(css("#events p"))[1]
    == "Not a number. −∞ × 0 could be anything, so the computer stores a marker, NaN."
}

test "an event is explained by the step at which it first happened" {
  tab = open_tab("/?a=1&op=divide&b=-0&times=2")
  expect headline(tab) == "∞"
  expect tab.texts(css("#events p"))
    == ["Division by zero at step 1. The second number is zero, so the computer answers −∞."]

  tab.visit("/?a=0&op=divide&b=0&times=2")
  expect tab.texts(css("#events p"))[1].starts_with("Not a number at step 1. 0 ÷ 0 could be")

  tab.visit("/?a=16&b=1&precision=3&times=2")
  expect tab.texts(css("#events p")) == [
    "Stuck from step 1. That step's exact sum differs from the number that it started from, "
      + "but rounds back to that number. So the answer will never change again.",
  ]
}
