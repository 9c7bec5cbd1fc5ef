import test_tabs { css, open_tab }

with test_tabs

test "each operation uses the numbers in the order that they were typed" {
  tab = open_tab("/")
  tab.type("First number", "3")
  tab.type("Second number", "-4")
  for (label, answer) in [
    ("Subtract", "7"), ("Multiply", "−12"), ("Divide", "−0.75"), ("Add", "−1"),
  ] {
    tab.click(label)
    expect tab.texts(css("#answer dd")) == [answer, answer, answer]
    expect tab.name_of(css(".segmented [aria-pressed=true]")) == label
  }
}

test "a mistyped number gets advice, and no answer is left showing" {
  tab = open_tab("/")
  tab.type("Second number", "0,2")
  expect tab.texts(css("#second-advice")) == ["Use a point and no commas, as in 1234.5."]
  expect tab.count(css("#answer")) == 0

  tab.type("Second number", "0.25")
  expect tab.attribute("Second number", "aria-invalid") == "false"
  expect tab.texts(css("#true-answer")) == ["0.35"]
}

test "the two numbers' boxes are level on a small phone" {
  tab = open_tab("/")
  tab.resize(320, 640)
  (first, second) = (tab.bounding_box("First number"), tab.bounding_box("Second number"))
  expect first.x + first.width < second.x
  expect first.y == second.y and first.height == second.height
}

test "a bad Times is refused with the most allowed, and no answer is left showing" {
  tab = open_tab("/")
  expect tab.value("Times") == "1" and tab.attribute("Times", "aria-invalid") == "false"
  tab.type("Times", each("0", "1001", "2.5", ""))
  for _ in 0..2 {
    expect tab.texts(css("#times-advice")) == ["Type a whole number from 1 to 1,000."]
    expect tab.attribute("Times", "aria-invalid") == "true" and tab.count(css("#answer")) == 0
    tab.reload()
  }

  tab.type("Times", "2")
  expect tab.attribute("Times", "aria-invalid") == "false"
  expect tab.texts(css("#true-answer")) == ["0.5"]
}

test "a long second number allows fewer products and quotients" {
  set_time_limit(120s)
  (query, most) = each(
    ("op=multiply&b=1.0001", 1000),
    ("op=multiply&b=1.00001", 833),
    ("op=divide&b=1e-999", 5),
    ("op=add&b=1e-999", 1000),
  )
  tab = open_tab("/?a=1&{query}&times={most + 1}")
  written = most.with_commas()
  expect tab.has_text(css("#times-advice"), "Type a whole number from 1 to {written}.")
  expect tab.count(css("#answer")) == 0
  tab.type("Times", "{most}")
  expect tab.texts(css("#which-step")) == ["Step {written} of {written}"]
}

test "the limit on Times follows the operation and the second number" {
  tab = open_tab("/?a=1&b=1e-999&times=6")
  tab.click("Divide")
  expect tab.texts(css("#times-advice")) == [
    "Type a whole number from 1 to 5. For × and ÷, Times multiplied by the second number's digits "
      + "can be 5,000 at most.",
  ]
  tab.type("Second number", "oops")
  expect tab.attribute("Times", "aria-invalid") == "false"
}
