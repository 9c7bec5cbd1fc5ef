// What the address holds. What the page says of a slip in it is in views/link_notice.tests.
import test_tabs { css, open_tab }

with test_tabs

test "the address holds the whole calculation" {
  tab = open_tab("/")
  tab.type("First number", "1e+0")
  tab.type("Second number", "3")
  tab.click("Divide")
  tab.click("Byte")
  tab.reload()
  expect tab.texts(css("#answer dd")) == ["0.(3) (repeating)", "0.34375", "0.34"]
}

test "the address holds Times and the step, and setting Times chooses the last" {
  tab = open_tab("/?a=0&b=0.1&times=10&step=3")
  expect tab.texts(css("#which-step")) == ["Step 3 of 10"]
  tab.click("Byte")
  expect tab.texts(css("#which-step")) == ["Step 3 of 10"]
  tab.type("Times", "12")
  expect tab.texts(css("#which-step")) == ["Step 12 of 12"]
  tab.reload()
  expect tab.texts(css("#which-step")) == ["Step 12 of 12"]
}

test "a step that isn't in the run means the last" {
  step = each("0", "-1", "11", "2.5", "x", "", "99999999999999999999")
  expect open_tab("/?times=10&step={step}").texts(css("#which-step")) == ["Step 10 of 10"]
}

test "an address with impossible settings falls back to the usual ones" {
  tab = open_tab("/?scale=99&precision=0&op=power")
  expect tab.texts(css("#stored-answer")) == ["0.30078125"]
}

test "an unknown address leads back to the calculator" {
  tab = open_tab("/nowhere")
  tab.click("Open the calculator")
  expect tab.texts(css("#stored-answer")) == ["0.30078125"]
}
