import test_tabs { css, open_tab }

with test_tabs

test "each size has its own answer and error" {
  tab = open_tab("/")
  figures = tab.texts(css("#sizes .exact"))
  expect figures[..6]
    == ["0.3125", "+0.0125", "0.30078125", "+0.00078125", "0.2998046875", "−0.0001953125"]
  expect figures[6..] == [
    "0.300000011920928955078125",
    "+0.000000011920928955078125",
    "0.3000000000000000444089209850062616169452667236328125",
    "+0.0000000000000000444089209850062616169452667236328125",
  ]
}

test "a size that overflows says so" {
  tab = open_tab("/?a=300&op=multiply&b=-400&scale=8")
  expect tab.texts(css("#sizes .exact")) == ["−∞", "−∞", "−∞", "−120000", "0", "−120000", "0"]
  expect tab.texts(css("#sizes .badge")) == ["Overflow", "Overflow", "Overflow"]
}

test "every size keeps the sign of a zero" {
  tab = open_tab("/?a=1&op=divide&b=-0")
  expect tab.texts(css("#stored-answer")) == ["−∞"]
  expect tab.texts(css("#sizes .exact")) == ["−∞", "−∞", "−∞", "−∞", "−∞"]
  expect tab.count(css("#sizes .badge", text: "Division by zero")) == 5

  tab.visit("/?a=-0&op=multiply&b=1")
  expect tab.count(css("#sizes .exact", text: "−0")) == 5
}

// 0.00001 is stored as zero in the page's own 13 bits, and as 168 of a half's smallest gaps.
test "each size starts from what was typed, and names its own events" {
  tab = open_tab("/?a=0.00001&op=multiply&b=1")
  expect tab.texts(css("#sizes tbody tr"))[..3] == [
    "Byte 8 bits 0 Underflow to zero 0 −0.00001",
    "Lesson 13 bits 0 Underflow to zero 0 −0.00001",
    "Half 16 bits 0.000010013580322265625 1e-5 +0.000000013580322265625 (about 1.36 × 10⁻⁸)",
  ]
}

test "a size names every kind of event that it has" {
  tab = open_tab("/?a=1&op=divide&b=1e-50")
  expect tab.texts(css("#sizes tbody tr"))[3]
    == "Float 32 bits ∞ Underflow to zero Division by zero ∞ Infinite"
}

test "each size makes its own run, as far as the chosen step" {
  tab = open_tab("/?a=0&b=0.1&times=10")
  answers = css("#sizes tbody tr > :nth-child(2) .exact")
  expect tab.texts(answers) == [
    "1.125", "0.998046875", "1", "1.00000011920928955078125",
    "0.99999999999999988897769753748434595763683319091796875",
  ]
  expect tab.texts(css("#sizes tbody tr"))[0] == "Byte 8 bits 1.125 1.1 +0.125"
  tab.visit("/?a=0&b=0.1&times=10&step=3")
  expect tab.texts(answers)[..3] == ["0.3125", "0.30078125", "0.2998046875"]
}

test "each size names the events of its own run, from their first step on" {
  tab = open_tab("/?a=1&op=multiply&b=2&times=10")
  expect tab.texts(css("#sizes tbody tr")) == [
    "Byte 8 bits ∞ Overflow at step 8 ∞ Infinite",
    "Lesson 13 bits ∞ Overflow at step 8 ∞ Infinite",
    "Half 16 bits 1024 1024 0",
    "Float 32 bits 1024 1024 0",
    "Double 64 bits 1024 1024 0",
  ]
  tab.visit("/?a=1&op=multiply&b=2&times=10&step=7")
  expect tab.count(css("#sizes .badge")) == 0
  tab.visit("/?a=0&b=1&times=600")
  expect tab.texts(css("#sizes .badge")) == ["Stuck from step 17", "Overflow at step 256"]
}

test "each size prints by its own bits, at the chosen step" {
  tab = open_tab("/")
  expect tab.texts(css("#sizes thead th"))
    == ["Size", "Computer's answer", "A program prints", "Total error"]
  for query in ["a=0.1&b=0.2", "a=0&b=0.1&times=10&step=3&precision=1"] {
    tab.visit("/?{query}")
    expect tab.texts(css("#sizes .printed"))
      == ["0.3", "0.301", "0.2998", "0.3", "0.30000000000000004"]
  }

  tab.visit("/?a=-1e-9&op=multiply&b=1")
  expect tab.texts(css("#sizes .printed")) == ["−0", "−0", "−0", "−1e-9", "−1e-9"]
}

// The last of these has the widest names of events, and the widest hints.
test "what each size prints fits from 320 pixels up" {
  set_time_limit(120s)
  query = each("a=0.1&b=0.2", "a=-2.2250738585072014e-308&b=0", "a=1e-200&op=divide&b=7&times=150")
  tab = open_tab("/?{query}")
  for width in [320, 641, 961, 1280] {
    tab.resize(width, 640)
    expect not tab.overflows_horizontally(css("#sizes .figures"))
    boxes = tab.bounding_boxes(css("#sizes .printed"))
    expect boxes.size == 5 and boxes.all(box => 0.0 <= box.x and box.x + box.width <= F64(width))
  }
}
