// What the top of the page says of the computer's answer.
import test_tabs { css, open_tab }
import ../rules/helpers { read_shown }
import ../rules/operation { Operation }
import ./page_helpers { FewPrecisionBits, TwoDigits, headline }

with test_tabs

test "the opening page's verdict says what a program would compare" {
  expect open_tab("/").texts(css("#verdict")) == [
    "Stored directly, the true answer would become 0.2998046875. So a program that compares the "
      + "computer's answer with that number finds that they aren't equal.",
  ]
}

test "an answer that's right by luck says so" {
  tab = open_tab("/?a=0.1&op=subtract&b=0.1")
  expect tab.has_text(
    css("#verdict"),
    "The computer's answer is exactly right, although an input had to be rounded.",
  )
}

test "the verdict says that everything fits only if nothing so far was rounded" {
  fits = "The computer's answer is exactly right. "
    + "Everything fits in these bits: both numbers, and every step so far."
  rounded = "The computer's answer is exactly right, although there was rounding on the way."
  tab = open_tab("/")
  for (query, answer, expected) in [
    ("a=0&b=0.25&times=4", "1", fits),
    ("a=10&b=7&precision=3&times=2", "24", rounded),
    ("a=0&b=0.1&times=10&step=5", "0.5", rounded),
    ("a=0&op=multiply&b=0.1&times=2", "0", rounded),
    // Only the steps after this one are rounded.
    ("a=3&b=7&precision=3&times=3&step=1", "10", fits),
    // Only the steps before this one are, from −19 to −20 and from −17 to −16.
    ("a=-22&b=3&precision=3&times=3", "−13", rounded),
  ] {
    tab.visit("/?{query}")
    expect headline(tab) == answer and tab.texts(css("#verdict")) == [expected]
  }
}

type SmallWhole = Int where -3 <= it <= 3

// Eighths often fit in these bits, so many of these answers are right. Nothing here overflows.
test "every verdict names the computer's answer, and a sentence explains a misleading print" (
  a: TwoDigits,
  op: Operation,
  b: SmallWhole,
  precision: FewPrecisionBits,
  is_repeated: Bool,
) {
  set_time_limit(5m)
  if op == :divide and b == 0 { return }
  bits = "scale=6&precision={2 * precision}"
  tab = open_tab(
    "/?a={a * 125}e-3&op={op.name}&b={b}&times={if is_repeated { 2 } else { 1 }}&{bits}"
  )
  [wanted, answer, shown] = tab.texts(css("#answer dd :is(.exact, .printed)"))
      .map(figure => read_shown(figure))
    else panic("a figure is missing")

  verdict = tab.texts(css("#verdict"))[0]
  expect verdict.contains("he computer's answer")
  expect verdict.contains("exactly right") == answer.equals(wanted)

  // Wherever the printed number would get another verdict than the answer does, the page says why.
  is_misleading = shown.equals(wanted) != answer.equals(wanted)
  reason = if answer.equals(wanted) { "#only-printing" } else { "#hidden-error" }
  expect tab.count(css(reason)) == Int(is_misleading)
  expect tab.count(css("#answer > p")) == 1 + Int(is_misleading)
}
