import test_tabs { BrowserTab, css, open_tab }

with test_tabs

fn column(tab: BrowserTab, number: Int, part: Str = ".exact") -> List<Text> {
  tab.texts(css("#step-list tbody tr > :nth-child({number}) {part}"))
}

test "each step has its two answers, marked as at the top" {
  tab = open_tab("/?a=0&b=0.1&times=10&step=3")
  expect column(tab, 1, part: "b") == List.filled_by(10, i => "{i + 1}")
  expect tab.texts(css("#step-list [aria-current]")) == ["3"]
  expect column(tab, 2) == ["0.1", "0.2", "0.3", "0.4", "0.5", "0.6", "0.7", "0.8", "0.9", "1"]
  expect column(tab, 3) == [
    "0.10009765625", "0.2001953125", "0.30078125", "0.400390625", "0.5", "0.599609375",
    "0.69921875", "0.798828125", "0.8984375", "0.998046875",
  ]
  expect column(tab, 3, part: "mark")
    == ["9765625", "1953125", "78125", "390625", "609375", "21875", "8828125", "84375", "8046875"]
}

test "a listed answer is padded as at the top" {
  tab = open_tab("/?a=100&b=0.05&times=2")
  expect column(tab, 3) == ["100.00", "100.0"] and column(tab, 3, part: "mark") == ["0", "0"]
}

test "the list has the chosen step, however the run shrinks or grows" {
  tab = open_tab("/?a=0&b=1&times=1000&step=500")
  expect column(tab, 2) == List.filled_by(10, i => "{495 + i}")
  for (times, first) in [(12, 3), (3, 1), (40, 31)] {
    tab.type("Times", "{times}")
    expect column(tab, 2) == List.filled_by(times - first + 1, i => "{first + i}")
    expect tab.texts(css("#step-list [aria-current]")) == ["{times}"]
  }
}

test "a step may have no true answer" {
  expect open_tab("/?a=1&op=divide&b=0&times=2").texts(css("#step-list tbody tr"))
    == ["1 There is none ∞", "2 There is none ∞"]
}

test "the list fits from 320 pixels up, however long the numbers" {
  set_time_limit(120s)
  tab = open_tab("/?{each("a=0&b=0.1&times=1000", "a=1&op=divide&b=0.7&times=300&precision=52")}")
  for width in [320, 641, 961] {
    tab.resize(width, 640)
    for part in ["html", "#step-list .figures", "#sizes .figures"] {
      expect not tab.overflows_horizontally(css(part))
    }
  }
}

const thirty_years = "/?a=1000&op=multiply&b=1.005&times=360&scale=8&precision=23"

test "a long true answer is rounded in the list alone" {
  set_time_limit(120s)
  tab = open_tab(thirty_years)
  rows = tab.texts(css("#step-list tbody tr"))
  expect rows.size == 10 and rows[9] == "360 about 6022.5752122632161841 6022.564453125"
  for shown in [css("#true-answer .exact"), css("#ledger .exact")] {
    expect tab.texts(shown)[0].replace(".", "").size == 1081
  }

  // At step 9 the true answer has 29 characters, and at step 10 it has 32.
  tab.type("Step", "10")
  expect tab.texts(css("#step-list tbody tr > :nth-child(2)"))[4..6]
    == ["1045.910579145065316017578125", "about 1051.1401320407906426"]
  expect tab.texts(css("#true-answer")) == ["1051.140132040790642597666015625"]
}

test "a short true answer is listed whole" {
  tab = open_tab("/?a=100&op=multiply&b=1.05&times=3")
  expect tab.texts(css("#step-list tbody tr > :nth-child(2)")) == ["105", "110.25", "115.7625"]
}

test "a list of long true answers is about one screen tall on a phone" {
  set_time_limit(120s)
  tab = open_tab(thirty_years)
  tab.resize(320, 640)
  expect tab.bounding_box(css("#step-list")).height < 800.0
}
