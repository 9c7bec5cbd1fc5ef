import test_tabs { css, open_tab }

with test_tabs

test "the two numbers' boxes are level on a small phone" {
  tab = open_tab("/")
  tab.resize(320, 640)
  (first, second) = (tab.bounding_box("First number"), tab.bounding_box("Second number"))
  expect first.x + first.width < second.x
  expect first.y == second.y and first.height == second.height
}
