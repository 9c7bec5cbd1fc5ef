import test_tabs { BrowserTab, css, open_tab }

with test_tabs

fn column(tab: BrowserTab, number: Int, part: Str = ".exact") -> List<Text> {
  tab.texts(css("#step-list tbody tr > :nth-child({number}) {part}"))
}

test "each step has its two answers, marked as at the top" {
  tab = open_tab("/?a=0&b=0.1&times=10&step=3")
  expect column(tab, 1, part: "b") == List.filled_by(10, i => "{i + 1}")
  expect tab.texts(css("#step-list [aria-current]")) == ["3"]
  expect column(tab, 2) == ["0.1", "0.2", "0.3", "0.4", "0.5", "0.6", "0.7", "0.8", "0.9", "1"]
  expect column(tab, 3) == [
    "0.10009765625", "0.2001953125", "0.30078125", "0.400390625", "0.5", "0.599609375",
    "0.69921875", "0.798828125", "0.8984375", "0.998046875",
  ]
  expect column(tab, 3, part: "mark")
    == ["9765625", "1953125", "78125", "390625", "609375", "21875", "8828125", "84375", "8046875"]
}

test "a listed answer is padded as at the top" {
  tab = open_tab("/?a=100&b=0.05&times=2")
  expect column(tab, 3) == ["100.00", "100.0"] and column(tab, 3, part: "mark") == ["0", "0"]
}

test "the list has the chosen step, however the run shrinks or grows" {
  tab = open_tab("/?a=0&b=1&times=1000&step=500")
  expect column(tab, 2) == List.filled_by(10, i => "{495 + i}")
  for (times, first) in [(12, 3), (3, 1), (40, 31)] {
    tab.type("Times", "{times}")
    expect column(tab, 2) == List.filled_by(times - first + 1, i => "{first + i}")
    expect tab.texts(css("#step-list [aria-current]")) == ["{times}"]
  }
}

test "a step may have no true answer" {
  expect open_tab("/?a=1&op=divide&b=0&times=2").texts(css("#step-list tbody tr"))
    == ["1 There is none ∞", "2 There is none ∞"]
}

test "the list fits from 320 pixels up, however long the numbers" {
  set_time_limit(120s)
  tab = open_tab("/?{each("a=0&b=0.1&times=1000", "a=1&op=divide&b=0.7&times=300&precision=52")}")
  for width in [320, 641, 961] {
    tab.resize(width, 640)
    for part in ["html", "#step-list .figures", "#sizes .figures"] {
      expect not tab.overflows_horizontally(css(part))
    }
  }
}
