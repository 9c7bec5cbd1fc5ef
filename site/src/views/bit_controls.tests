import test_tabs { css, open_tab }

with test_tabs

test "a preset moves the sliders, and moving one leaves the preset" {
  tab = open_tab("/")
  tab.click("Double")
  expect tab.value("Scale") == "11" and tab.value("Precision") == "52"
  expect tab.texts(css("#stored-answer"))
    == ["0.3000000000000000444089209850062616169452667236328125"]
  expect tab.count(css(".presets [aria-pressed=true]")) == 1

  tab.type("Scale", "3")
  tab.type("Precision", "2")
  expect tab.texts(css("#stored-answer")) == ["0.3125"]
  expect tab.count(css(".presets [aria-pressed=true]")) == 0
  expect tab.is_visible("With 1 for the sign, that's 6 bits.")
  expect tab.is_visible("From 0.0625 to 14")
  expect tab.is_visible("Gets from 1 to 2 in 4 steps")
}

test "the smallest number is exact up to 11 characters, and then says about" {
  tab = open_tab("/")
  tab.click("Byte")
  expect tab.texts(css("label.scale small")) == ["From 0.001953125 to 240"]
  tab.type("Precision", "4")
  expect tab.texts(css("label.scale small")) == ["From about 9.77 × 10⁻⁴ to 248"]
}
