// Which digits of the computer's answer are marked at the top of the page.
import test_tabs { css, open_tab }
import ../rules/helpers { number }
import ../rules/operation { Operation }
import ../rules/ratio { Ratio }
import ./page_helpers { FewPrecisionBits, TwoDigits, headline, ledger_answer }

with test_tabs

test "the mark starts at the place of the total error's first digit" {
  tab = open_tab("/")
  for (query, expected) in [
    ("a=0.1&b=0.2", "0.300[78125]"),
    ("a=0.1&b=0.2&scale=5&precision=10", "0.299[8046875]"),
    (
      "a=0.7&b=0.1&scale=11&precision=52",
      "0.7999999999999999[3338661852249060757458209991455078125]",
    ),
    ("a=0.1&op=divide&b=0.7", "0.143[06640625]"),
    ("a=16777216&b=1&scale=8&precision=23", "1677721[6]"),
    ("a=1000000001&op=subtract&b=999999980&scale=8&precision=23", "[0]"),
  ] {
    tab.visit("/?{query}")
    expect headline(tab) == expected
  }
}

// A float stores both of these as 16777216.
test "an answer of 0 is marked when that digit is wrong" {
  tab = open_tab("/?a=16777217&op=subtract&b=16777216&scale=8&precision=23")
  expect tab.texts(css("#answer dd")) == ["1", "0", "0"]
  expect tab.texts(css("#answer mark")) == ["0"]

  tab.visit("/?a=-10.1&op=subtract&b=-12&scale=5&precision=1")
  expect tab.texts(css("#answer dd")) == ["1.9", "0", "0"]
    and tab.texts(css("#answer mark")) == ["0"]
}

test "an answer that ends before its error starts gets zeros, but only at the top of the page" {
  tab = open_tab("/")
  for (query, padded, plain, named) in [
    ("a=100&b=0.1", "100.[0]", "100", ""),
    ("a=8.17&b=0&precision=3", "8.[0]", "8", ""),
    ("a=0.5&b=0.0001", "0.500[0]", "0.5", ""),
    ("a=0.005&op=multiply&b=0.005", "0.0000[0]", "0", "Underflow to zero"),
    ("a=-0.005&op=multiply&b=0.005", "−0.0000[0]", "−0", "Underflow to zero"),
  ] {
    tab.visit("/?{query}")
    expect headline(tab) == padded
    expect ledger_answer(tab) == plain and tab.texts(css("td .chosen"))[0] == plain
    expect tab.texts(css("#events strong")).join(", ") == named
  }
}

test "there's no mark on a right answer, or on one that can't be compared" {
  tab = open_tab("/")
  for (query, expected) in [
    ("a=0.5&b=0.25", "0.75"),
    ("a=0.1&op=subtract&b=0.1", "0"),
    ("a=-0&b=-0", "−0"),
    ("a=16&op=multiply&b=16", "∞"),
    ("a=300&op=subtract&b=300", "NaN"),
    ("a=-1&op=divide&b=0", "−∞"),
  ] {
    tab.visit("/?{query}")
    expect headline(tab) == expected
  }
}

test "thousands of added zeros are set small, and fit on a small phone" {
  set_time_limit(120s)
  tab = open_tab("/?a=1e-999&op=multiply&b=1e-999")
  tab.resize(320, 640)
  expect headline(tab) == "0.{"0".repeat(1997)}[0]"
  expect tab.count(css("#answer .long")) == 1 and not tab.overflows_horizontally(css("html"))
}

test "the mark's tooltip says where it starts" {
  expect open_tab("/").attribute(css("#answer mark"), "title")
    == "Highlighted from the decimal place of the total error's first nonzero digit"
}

type Gap = Int where -3 <= it <= 3

// The two numbers are near each other, so that a difference often loses all of its digits. With 6
// bits of scale nothing here overflows.
test "an answer is marked just when it's wrong, from its error's place, and keeps its value" (
  a: TwoDigits,
  gap: Gap,
  precision: FewPrecisionBits,
) {
  set_time_limit(5m)
  tab = open_tab("/?a={a}.1&b={a + gap}&scale=6&precision={precision}")
  for op in Operation.all {
    tab.click(op.label)
    wanted = op.exactly(number("{a}.1"), number("{a + gap}")) else continue
    stored = ledger_answer(tab)
    error = number(stored).minus(wanted).abs()
    (before, some(rest)) = headline(tab).cut('[') else {
      expect error.is_zero() and headline(tab) == stored
      continue
    }

    marked = rest.replace("]", "")
    shown = before + marked
    expect marked.size > 0 and marked[0].is_digit()
    expect shown.starts_with(stored) and number(shown).equals(number(stored))
    expect shown == stored or marked == "0"

    // This is what a 1 in the first marked place would be worth.
    places = shown.cut('.').1?.size else 0
    unit = Ratio.whole(1).scaled(10, marked.replace(".", "").size - 1 - places)
    expect not error.is_below(unit)
    expect error.is_below(unit.scaled(10, 1)) or before is "" | "−"
  }
}
