import test_tabs { css, open_tab }

with test_tabs

test "the wrong digits are marked, and the verdict follows the numbers" {
  tab = open_tab("/")
  expect tab.texts(css("#answer mark")) == ["78125"]
  expect tab.texts(css("#verdict .exact")) == ["0.2998046875"]

  tab.type("First number", "0.5")
  expect tab.has_text(css("#verdict"), "can't get any nearer")
  tab.type("Second number", "0.25")
  expect tab.has_text(css("#verdict"), "Both numbers and the answer fit")
}

test "an overflow is named, and goes when the scale has more bits" {
  tab = open_tab("/?a=-20&op=multiply&b=20")
  expect tab.texts(css("#answer dd")) == ["−400", "−∞"]
  expect tab.texts(css("#events p")) == [
    "Overflow. The product is too far from zero for these bits, which stop at 255.5. "
      + "It's stored as infinity.",
  ]

  tab.type("Scale", "5")
  expect tab.texts(css("#answer dd")) == ["−400", "−400"] and tab.count(css("#events p")) == 0
}

test "a divisor that underflows is a division by zero, and both are named" {
  tab = open_tab("/?a=1&op=divide&b=0.0001&precision=3")
  expect tab.texts(css("#answer dd")) == ["10000", "∞"]
  expect tab.texts(css("#events p")) == [
    "Underflow to zero. The second number is too near zero for these bits, whose smallest step is "
      + "0.001953125. It's stored as zero.",
    "Division by zero. The second number was stored as zero, so the computer answers ∞.",
  ]
}

test "zero divided by zero has no answer at all" {
  tab = open_tab("/?a=0&op=divide&b=0")
  expect tab.texts(css("#answer dd")) == ["There is none", "NaN"]
  expect tab.texts(css("#events strong")) == ["Division by zero", "Not a number"]
}
