import test_tabs { css, open_tab }

with test_tabs

test "the page opens on a tenth plus two tenths" {
  tab = open_tab("/")
  expect tab.texts(css("#answer dd")) == ["0.3", "0.30078125"]
}

test "each operation uses the numbers in the order that they were typed" {
  tab = open_tab("/")
  tab.type("First number", "3")
  tab.type("Second number", "-4")
  for (label, answer) in [
    ("Subtract", "7"), ("Multiply", "−12"), ("Divide", "−0.75"), ("Add", "−1"),
  ] {
    tab.click(label)
    expect tab.texts(css("#answer dd")) == [answer, answer]
  }
}

test "a preset moves the sliders, and moving one leaves the preset" {
  tab = open_tab("/")
  tab.click("Double")
  expect tab.value("Scale") == "11" and tab.value("Precision") == "52"
  expect tab.texts(css("#stored-answer"))
    == ["0.3000000000000000444089209850062616169452667236328125"]
  expect tab.count(css(".presets [aria-pressed=true]")) == 1

  tab.type("Scale", "3")
  tab.type("Precision", "2")
  expect tab.texts(css("#stored-answer")) == ["0.3125"]
  expect tab.count(css(".presets [aria-pressed=true]")) == 0
  expect tab.is_visible("With 1 for the sign, that's 6 bits.")
  expect tab.is_visible("From 0.0625 to 14")
  expect tab.is_visible("Gets from 1 to 2 in 4 steps")
}

test "a mistyped number gets advice, and no answer is left showing" {
  tab = open_tab("/")
  tab.type("Second number", "0,2")
  expect tab.texts(css("#second-advice")) == ["Use a point and no commas, as in 1234.5."]
  expect tab.count(css("#answer")) == 0

  tab.type("Second number", "0.25")
  expect tab.attribute("Second number", "aria-invalid") == "false"
  expect tab.texts(css("#true-answer")) == ["0.35"]
}

test "the address holds the whole calculation" {
  tab = open_tab("/")
  tab.type("First number", "1e+0")
  tab.type("Second number", "3")
  tab.click("Divide")
  tab.click("Byte")
  tab.reload()
  expect tab.texts(css("#answer dd")) == ["0.(3) (repeating)", "0.34375"]
}

test "an address with impossible settings falls back to the usual ones" {
  tab = open_tab("/?scale=99&precision=0&op=power")
  expect tab.texts(css("#stored-answer")) == ["0.30078125"]
}
