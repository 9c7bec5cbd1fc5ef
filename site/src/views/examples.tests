import test_tabs { css, open_tab }

with test_tabs

table promised(example: Example) -> (Str, Str) {
  :tenths       => ("0.30078125", "")
  :real_size    => ("0.3000000000000000444089209850062616169452667236328125", "")
  :exact        => ("0.75", "")
  :third        => ("0.3330078125", "")
  :absorbed     => ("16777216", "")
  :cancellation => ("0.01171875", "")
  :overflow     => ("∞", "Overflow")
  :underflow    => ("0.00000", "Underflow to zero")
  :hidden_zero  => ("∞", "Underflow to zero, Division by zero")
  :ten_tenths   => ("0.99999999999999988897769753748434595763683319091796875", "")
  :stuck        => ("64", "Stuck from step 553")
}

test "each example shows what its title promises" {
  tab = open_tab("/?a=oops")
  for example in Example.all {
    (answer, named) = promised(example)
    tab.click(example.title)
    expect tab.texts(css("#stored-answer .exact")) == [answer]
    expect tab.texts(css("#events strong")).join(", ") == named
  }
}

test "Back returns from an example to what was typed" {
  tab = open_tab("/")
  tab.type("First number", "7.7")
  tab.click("A third")
  expect tab.value("First number") == "1"
  tab.back()
  expect tab.value("First number") == "7.7" and tab.texts(css("#true-answer")) == ["7.9"]
}

test "an example or an old link doesn't keep the Times and the step that were there before" {
  tab = open_tab("/?times=20&step=3")
  tab.click("Ten tenths")
  expect tab.texts(css("#which-step")) == ["Step 10 of 10"]
  tab.click("A third")
  expect tab.value("Times") == "1" and tab.count(css("#build-up")) == 0
  tab.back()
  expect tab.texts(css("#which-step")) == ["Step 10 of 10"]
  tab.visit("/?a=1&op=divide&b=3&scale=4&precision=8")
  expect tab.value("Times") == "1" and tab.texts(css("#stored-answer")) == ["0.3330078125"]
}
