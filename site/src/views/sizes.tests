import test_tabs { css, open_tab }

with test_tabs

test "each size has its own answer and error" {
  tab = open_tab("/")
  figures = tab.texts(css("#sizes .exact"))
  expect figures[..6]
    == ["0.3125", "+0.0125", "0.30078125", "+0.00078125", "0.2998046875", "−0.0001953125"]
  expect figures[6..] == [
    "0.300000011920928955078125",
    "+0.000000011920928955078125",
    "0.3000000000000000444089209850062616169452667236328125",
    "+0.0000000000000000444089209850062616169452667236328125",
  ]
}

test "a size that overflows says so" {
  tab = open_tab("/?a=300&op=multiply&b=-400&scale=8")
  expect tab.texts(css("#sizes .exact")) == ["−∞", "−∞", "−∞", "−120000", "0", "−120000", "0"]
  expect tab.texts(css("#sizes .badge")) == ["Overflow", "Overflow", "Overflow"]
}
