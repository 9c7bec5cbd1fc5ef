import test_tabs { BrowserTab, css, open_tab }

with test_tabs

// The line is all that makes the repeating digits stand taller than the number that they're in.
test "a line is drawn over repeating digits, wherever they're shown" {
  tab = open_tab("/?a=1&op=divide&b=3")
  tab.click("quotient")
  for part in ["#answer", "#ledger", "#chain", "#doublings", "#decision", "#worth", "#sizes"] {
    cycles = tab.bounding_boxes(css("{part} .cycle"))
    wholes = tab.bounding_boxes(css("{part} .exact:has(.cycle)"))
    unwrapped = wholes.map(whole => whole.height).min() else panic("nothing repeats in this part")
    expect cycles.size > 0 and cycles.all(cycle => cycle.height >= unwrapped + 1.0)
  }
}

test "the line is over just the digits that repeat" {
  tab = open_tab("/?a=-1&op=divide&b=44")
  expect tab.texts(css("#true-answer .exact")) == ["−0.02(27)"]
  expect tab.texts(css("#answer .cycle")) == ["27"]
}

test "every digit of a long number is on a phone's screen" {
  set_time_limit(120s)
  tab = open_tab("/?a=1e-300&op=divide&b=0.7&scale=11&precision=52")
  tab.resize(360, 740)
  for part in ["#stored-answer", "#ledger .operation-error", "#worth dd:first-of-type"] {
    number = tab.bounding_box(css("{part} .exact"))
    expect 0.0 <= number.x and number.x + number.width <= 360.0

    // Each has about a thousand digits, or hundreds as a fraction, so it needs many lines.
    expect number.height > 100.0
  }
}

// A line of a table's digits is about 16 pixels high.
const two_lines = 28.0

fn is_on_one_line(tab: BrowserTab, table: Str, number: Str) -> Bool {
  tab.bounding_box(css("{table} td :is(.exact, .printed)", text: number)).height < two_lines
}

test "the opening page's short numbers are each on one line in the two tables" {
  set_time_limit(120s)
  tab = open_tab("/")
  tab.resize(each(320, 375, 768, 1024, 1280), 640)
  expect is_on_one_line(tab, "#sizes", "0.30000000000000004")
  expect is_on_one_line(tab, "#sizes", "−0.0001953125")
  expect is_on_one_line(tab, "#close-up", "0.298828125")
  expect is_on_one_line(tab, "#close-up", "0.2998046875")
}

test "the longest number that's printed is on one line on a small phone" {
  tab = open_tab("/?a=-2.2250738585072014e-308&op=multiply&b=1")
  tab.resize(320, 640)
  expect is_on_one_line(tab, "#sizes", "−2.2250738585072014e-308")
}
