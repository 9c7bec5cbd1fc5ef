import test_tabs { css, open_tab }

with test_tabs

// The line is all that makes the repeating digits stand taller than the number that they're in.
test "a line is drawn over repeating digits, wherever they're shown" {
  tab = open_tab("/?a=1&op=divide&b=3")
  tab.click("quotient")
  for part in ["#answer", "#ledger", "#chain", "#doublings", "#decision", "#worth", "#sizes"] {
    cycles = tab.bounding_boxes(css("{part} .cycle"))
    wholes = tab.bounding_boxes(css("{part} .exact:has(.cycle)"))
    unwrapped = wholes.map(whole => whole.height).min() else panic("nothing repeats in this part")
    expect cycles.size > 0 and cycles.all(cycle => cycle.height >= unwrapped + 1.0)
  }
}

test "the line is over just the digits that repeat" {
  tab = open_tab("/?a=-1&op=divide&b=44")
  expect tab.texts(css("#true-answer .exact")) == ["−0.02(27)"]
  expect tab.texts(css("#answer .cycle")) == ["27"]
}

test "every digit of a long number is on a phone's screen" {
  set_time_limit(120s)
  tab = open_tab("/?a=1e-300&op=divide&b=0.7&scale=11&precision=52")
  tab.resize(360, 740)
  for part in ["#stored-answer", "#ledger .operation-error", "#worth dd:first-of-type"] {
    number = tab.bounding_box(css("{part} .exact"))
    expect 0.0 <= number.x and number.x + number.width <= 360.0

    // Each has about a thousand digits, or hundreds as a fraction, so it needs many lines.
    expect number.height > 100.0
  }
}
