import test_tabs { BrowserTab, css, open_tab }
import ../rules/helpers { number, read_shown }
import ../rules/operation { Operation }
import ../rules/ratio { Ratio }
import ./page_helpers { FewPrecisionBits, TwoDigits, headline, in_double, in_float, ledger_answer }

with test_tabs

test "the wrong digits are marked, and the verdict follows the numbers" {
  tab = open_tab("/")
  expect tab.texts(css("#answer mark")) == ["78125"]
  expect tab.texts(css("#verdict .exact")) == ["0.2998046875"]

  tab.type("First number", "0.5")
  expect tab.has_text(css("#verdict"), "can't get any nearer")
  tab.type("Second number", "0.25")
  expect tab.has_text(css("#verdict"), "Both numbers and the answer fit")
}

test "an overflow is named, and goes when the scale has more bits" {
  tab = open_tab("/?a=-20&op=multiply&b=20")
  expect tab.texts(css("#answer dd")) == ["−400", "−∞", "−∞"]
  expect tab.texts(css("#events p")) == [
    "Overflow. The product is too far from zero for these bits, which stop at 255.5. "
      + "It's stored as infinity.",
  ]

  tab.type("Scale", "5")
  expect tab.texts(css("#answer dd")) == ["−400", "−400", "−400"]
    and tab.count(css("#events p")) == 0
}

test "a divisor that underflows is a division by zero, and both are named" {
  tab = open_tab("/?a=1&op=divide&b=0.0001&precision=3")
  expect tab.texts(css("#answer dd")) == ["10000", "∞", "∞"]
  expect tab.texts(css("#events p")) == [
    "Underflow to zero. The second number is too near zero for these bits, whose smallest step is "
      + "0.001953125. It's stored as zero.",
    "Division by zero. The second number was stored as zero, so the computer answers ∞.",
  ]
}

test "zero divided by zero has no answer at all" {
  tab = open_tab("/?a=0&op=divide&b=0")
  expect tab.texts(css("#answer dd")) == ["There is none", "NaN", "NaN"]
  expect tab.texts(css("#events strong")) == ["Division by zero", "Not a number"]
}

test "each answer is beside its own name, and a zero keeps its sign" {
  tab = open_tab("/?a=-0.005&op=multiply&b=0.005")
  expect tab.texts(css("#answer dl > *"))
    == ["The true answer", "−0.000025", "The computer's", "−0.00000", "A program prints", "−0"]
}

test "an answer that's right by luck says so" {
  tab = open_tab("/?a=0.1&op=subtract&b=0.1")
  expect tab.has_text(
    css("#verdict"),
    "The computer's answer is exactly right, although an input had to be rounded.",
  )
}

test "each event says which number it happened to" {
  tab = open_tab("/")
  for (query, start) in [
    ("a=300&b=1", "Overflow. The first number is too far"),
    ("a=1&b=-300", "Overflow. The second number is too far"),
    ("a=200&op=subtract&b=-200", "Overflow. The difference is too far"),
    ("a=1e-9&b=1", "Underflow to zero. The first number is too near"),
    ("a=1&b=-1e-9", "Underflow to zero. The second number is too near"),
    ("a=0.001&op=divide&b=200", "Underflow to zero. The quotient is too near"),
    (
      "a=-1&op=divide&b=0",
      "Division by zero. The second number is zero, so the computer answers −∞.",
    ),
  ] {
    tab.visit("/?{query}")
    named = tab.texts(css("#events p"))
    expect named.size == 1 and named[0].starts_with(start)
  }
}

test "a NaN is explained by the stored numbers that gave it" {
  tab = open_tab("/?a=-300&op=multiply&b=0")
  expect tab.texts(css("#events p"))[1]
    == "Not a number. −∞ × 0 could be anything, so the computer stores a marker, NaN."
}

// A float stores both of these as 16777216.
test "an answer of 0 is marked when that digit is wrong" {
  tab = open_tab("/?a=16777217&op=subtract&b=16777216&scale=8&precision=23")
  expect tab.texts(css("#answer dd")) == ["1", "0", "0"]
  expect tab.texts(css("#answer mark")) == ["0"]

  tab.visit("/?a=-10.1&op=subtract&b=-12&scale=5&precision=1")
  expect tab.texts(css("#answer dd")) == ["1.9", "0", "0"]
    and tab.texts(css("#answer mark")) == ["0"]
}

test "the mark starts at the place of the total error's first digit" {
  tab = open_tab("/")
  for (query, expected) in [
    ("a=0.1&b=0.2", "0.300[78125]"),
    ("a=0.1&b=0.2&scale=5&precision=10", "0.299[8046875]"),
    (
      "a=0.7&b=0.1&scale=11&precision=52",
      "0.7999999999999999[3338661852249060757458209991455078125]",
    ),
    ("a=0.1&op=divide&b=0.7", "0.143[06640625]"),
    ("a=16777216&b=1&scale=8&precision=23", "1677721[6]"),
    ("a=1000000001&op=subtract&b=999999980&scale=8&precision=23", "[0]"),
  ] {
    tab.visit("/?{query}")
    expect headline(tab) == expected
  }
}

test "an answer that ends before its error starts gets zeros, but only at the top of the page" {
  tab = open_tab("/")
  for (query, padded, plain, named) in [
    ("a=100&b=0.1", "100.[0]", "100", ""),
    ("a=8.17&b=0&precision=3", "8.[0]", "8", ""),
    ("a=0.5&b=0.0001", "0.500[0]", "0.5", ""),
    ("a=0.005&op=multiply&b=0.005", "0.0000[0]", "0", "Underflow to zero"),
    ("a=-0.005&op=multiply&b=0.005", "−0.0000[0]", "−0", "Underflow to zero"),
  ] {
    tab.visit("/?{query}")
    expect headline(tab) == padded
    expect ledger_answer(tab) == plain and tab.texts(css("td .chosen"))[0] == plain
    expect tab.texts(css("#events strong")).join(", ") == named
  }
}

test "there's no mark on a right answer, or on one that can't be compared" {
  tab = open_tab("/")
  for (query, expected) in [
    ("a=0.5&b=0.25", "0.75"),
    ("a=0.1&op=subtract&b=0.1", "0"),
    ("a=-0&b=-0", "−0"),
    ("a=16&op=multiply&b=16", "∞"),
    ("a=300&op=subtract&b=300", "NaN"),
    ("a=-1&op=divide&b=0", "−∞"),
  ] {
    tab.visit("/?{query}")
    expect headline(tab) == expected
  }
}

test "thousands of added zeros are set small, and fit on a small phone" {
  set_time_limit(120s)
  tab = open_tab("/?a=1e-999&op=multiply&b=1e-999")
  tab.resize(320, 640)
  expect headline(tab) == "0.{"0".repeat(1997)}[0]"
  expect tab.count(css("#answer .long")) == 1 and not tab.overflows_horizontally(css("html"))
}

test "the mark's tooltip says where it starts" {
  expect open_tab("/").attribute(css("#answer mark"), "title")
    == "Highlighted from the decimal place of the total error's first nonzero digit"
}

type Gap = Int where -3 <= it <= 3

// The two numbers are near each other, so that a difference often loses all of its digits. With 6
// bits of scale nothing here overflows.
test "an answer is marked just when it's wrong, from its error's place, and keeps its value" (
  a: TwoDigits,
  gap: Gap,
  precision: FewPrecisionBits,
) {
  set_time_limit(5m)
  tab = open_tab("/?a={a}.1&b={a + gap}&scale=6&precision={precision}")
  for op in Operation.all {
    tab.click(op.label)
    wanted = op.exactly(number("{a}.1"), number("{a + gap}")) else continue
    stored = ledger_answer(tab)
    error = number(stored).minus(wanted).abs()
    (before, some(rest)) = headline(tab).cut('[') else {
      expect error.is_zero() and headline(tab) == stored
      continue
    }

    marked = rest.replace("]", "")
    shown = before + marked
    expect marked.size > 0 and marked[0].is_digit()
    expect shown.starts_with(stored) and number(shown).equals(number(stored))
    expect shown == stored or marked == "0"

    // This is what a 1 in the first marked place would be worth.
    places = shown.cut('.').1?.size else 0
    unit = Ratio.whole(1).scaled(10, marked.replace(".", "").size - 1 - places)
    expect not error.is_below(unit)
    expect error.is_below(unit.scaled(10, 1)) or before is "" | "−"
  }
}

test "the top of the page has the chosen step's answers, and names what has happened so far" {
  set_time_limit(120s)
  tab = open_tab("/")
  expect tab.count(css("#which-step")) == 0
  for (query, wanted, answer, named) in [
    ("a=0&b=0.1&times=10", "1", "0.99[8046875]", ""),
    ("a=0&b=0.1&times=10&step=3", "0.3", "0.300[78125]", ""),
    ("a=0&b=0.1&times=1000", "100", "[64]", "Stuck from step 553"),
    ("a=0&b=0.1&times=1000&step=552", "55.2", "6[4]", ""),
    ("a=16777216&b=1&scale=8&precision=23&times=5", "16777221", "1677721[6]", "Stuck from step 1"),
    ("a=16777216&b=1&scale=8&precision=23&times=1", "16777217", "1677721[6]", ""),
    ("a=1&op=multiply&b=2&times=10", "1024", "∞", "Overflow at step 8"),
    ("a=1&op=multiply&b=2&times=10&step=7", "128", "128", ""),
    (
      "a=1&op=divide&b=2&times=20",
      "0.00000095367431640625",
      "0.000000[0]",
      "Underflow to zero at step 15",
    ),
    ("a=1&op=divide&b=0&times=3", "", "∞", "Division by zero at step 1"),
    ("a=1&op=divide&b=3&times=2", "0.(1)", "0.1110[83984375]", ""),
    ("a=100&op=multiply&b=1.05&times=3", "115.7625", "115.7[5]", ""),
    ("a=300&op=multiply&b=0&times=2", "0", "NaN", "Overflow, Not a number at step 1"),
  ] {
    tab.visit("/?{query}")
    expect tab.texts(css("#true-answer .exact")).join("") == wanted and headline(tab) == answer
    expect tab.texts(css("#events strong")).join(", ") == named
  }
}

test "an event is explained by the step at which it first happened" {
  tab = open_tab("/?a=1&op=divide&b=-0&times=2")
  expect headline(tab) == "∞"
  expect tab.texts(css("#events p"))
    == ["Division by zero at step 1. The second number is zero, so the computer answers −∞."]

  tab.visit("/?a=0&op=divide&b=0&times=2")
  expect tab.texts(css("#events p"))[1].starts_with("Not a number at step 1. 0 ÷ 0 could be")

  tab.visit("/?a=16&b=1&precision=3&times=2")
  expect tab.texts(css("#events p")) == [
    "Stuck from step 1. That step's exact sum differs from the number that it started from, "
      + "but rounds back to that number. So the answer will never change again.",
  ]
}

test "the verdict says that everything fits only if nothing so far was rounded" {
  fits = "The computer's answer is exactly right. "
    + "Everything fits in these bits: both numbers, and every step so far."
  rounded = "The computer's answer is exactly right, although there was rounding on the way."
  tab = open_tab("/")
  for (query, answer, expected) in [
    ("a=0&b=0.25&times=4", "1", fits),
    ("a=10&b=7&precision=3&times=2", "24", rounded),
    ("a=0&b=0.1&times=10&step=5", "0.5", rounded),
    ("a=0&op=multiply&b=0.1&times=2", "0", rounded),
    // Only the steps after this one are rounded.
    ("a=3&b=7&precision=3&times=3&step=1", "10", fits),
    // Only the steps before this one are, from −19 to −20 and from −17 to −16.
    ("a=-22&b=3&precision=3&times=3", "−13", rounded),
  ] {
    tab.visit("/?{query}")
    expect headline(tab) == answer and tab.texts(css("#verdict")) == [expected]
  }
}

// What a program prints, and whether the page says that this hides the error.
fn printed(tab: BrowserTab) -> (Text, Bool) {
  (tab.texts(css("#printed-answer")).join(""), tab.count(css("#hidden-error")) == 1)
}

test "the examples print as a program would" {
  set_time_limit(120s)
  tab = open_tab("/")
  for (title, expected) in [
    ("The same in Python", "0.30000000000000004"),
    ("0.1 + 0.2", "0.301"),
    ("No error at all", "0.75"),
    ("Too big", "∞"),
    ("Too small", "0"),
    ("Ten tenths", "0.9999999999999999"),
  ] {
    tab.click(title)
    expect printed(tab) == (expected, false)
  }
}

test "a tenth plus a tenth looks right in a double, and one sentence says why" {
  tab = open_tab("/?a=0.1&b=0.1&{in_double}")
  expect tab.texts(css("#answer dd"))
    == ["0.2", "0.200000000000000011102230246251565404236316680908203125", "0.2"]
  expect tab.texts(css("#answer > p")) == [
    "The computer's answer isn't exact, but these bits can't get any nearer.",
    "Printing hides the error: a program prints the shortest decimal that's stored as the "
      + "computer's answer, and here that's the true answer.",
  ]
}

test "what's printed is for the chosen step, and so is the sentence" {
  set_time_limit(120s)
  tab = open_tab("/?a=0&b=0.1&times=10&{in_double}")
  for (step, expected, is_hidden) in [
    (8, "0.7999999999999999", false), (7, "0.7", true), (5, "0.5", false),
  ] {
    tab.type("Step", "{step}")
    expect printed(tab) == (expected, is_hidden)
  }
}

test "what's printed follows the page's bits" {
  set_time_limit(120s)
  tab = open_tab("/")
  for (query, answer, expected) in [
    ("a=1&b=0.27&precision=3", "1.25", "1.2"),
    ("a=3&b=0.7&precision=3", "3.75", "3.8"),
    ("a=-2&op=divide&b=3&{in_float}", "−0.666666686534881591796875", "−0.6666667"),
    ("a=1000&op=multiply&b=1.005&times=360&{in_float}", "6022.564453125", "6022.5645"),
  ] {
    tab.visit("/?{query}")
    expect tab.texts(css("#stored-answer .exact")) == [answer] and printed(tab) == (expected, false)
  }
}

test "only a very large or a very small number is printed with an exponent" {
  set_time_limit(120s)
  tab = open_tab("/")
  for (a, b, expected) in [
    ("6.02e23", "2", "1.204e24"),
    ("3e15", "3", "9000000000000000"),
    ("3e15", "4", "1.2e16"),
    ("0.01", "0.01", "0.0001"),
    ("0.001", "0.01", "1e-5"),
  ] {
    tab.visit("/?a={a}&op=multiply&b={b}&{in_double}")
    expect printed(tab).0 == expected
  }
}

test "the longest number that's printed fits from 320 pixels up, and can be pasted back" {
  set_time_limit(120s)
  tab = open_tab("/?a=-2.2250738585072014e-308&b=0&{in_double}")
  expect printed(tab) == ("−2.2250738585072014e-308", true)
  for width in [320, 641, 961] {
    tab.resize(width, 640)
    expect not tab.overflows_horizontally(css("#answer"))
    expect not tab.overflows_horizontally(css("html"))
  }

  (answer, pasted) = (ledger_answer(tab), printed(tab).0)
  tab.type("First number", "")
  tab.paste("First number", pasted)
  expect ledger_answer(tab) == answer
}

test "when a right answer is printed as another number, one sentence says why" {
  set_time_limit(120s)
  tab = open_tab("/")
  for (query, answer, shown) in [
    ("a=0.125&b=0.0625&precision=3", "0.1875", "0.19"),
    ("a=200&b=48&precision=4", "248", "250"),
    ("a=1&op=multiply&b=2&times=60&{in_double}", "1152921504606846976", "1.152921504606847e18"),
  ] {
    tab.visit("/?{query}")
    expect headline(tab) == answer and printed(tab) == (shown, false)
    [verdict, sentence] = tab.texts(css("#answer > p")) else panic("there should be two")
    expect verdict.starts_with("The computer's answer is exactly right.")
    expect sentence
      == "Only the printing differs: a program prints the shortest decimal that's stored as the "
        + "computer's answer, and here that's a nearby number."
  }
}

test "that sentence isn't there if the answer is wrong, or is printed at its own value" {
  set_time_limit(120s)
  tab = open_tab("/")
  for (query, shown) in [
    ("a=0.1&b=0.2", "0.301"),
    ("a=0.1&b=0.1&{in_double}", "0.2"),
    ("a=0.5&b=0.25", "0.75"),
    ("a=1e16&op=multiply&b=1&{in_double}", "1e16"),
    ("a=-0&b=-0", "−0"),
    ("a=16&op=multiply&b=16", "∞"),
  ] {
    tab.visit("/?{query}")
    expect printed(tab).0 == shown and tab.count(css("#only-printing")) == 0
  }
}

test "the opening page's verdict says what a program would compare" {
  expect open_tab("/").texts(css("#verdict")) == [
    "Stored directly, the true answer would become 0.2998046875. So a program that compares the "
      + "computer's answer with that number finds that they aren't equal.",
  ]
}

// Eighths often fit in these bits, so many of these answers are right. Nothing here overflows.
test "every verdict names the computer's answer, and a sentence explains a misleading print" (
  a: TwoDigits,
  op: Operation,
  b: Gap,
  precision: FewPrecisionBits,
  is_repeated: Bool,
) {
  set_time_limit(5m)
  if op == :divide and b == 0 { return }
  bits = "scale=6&precision={2 * precision}"
  tab = open_tab(
    "/?a={a * 125}e-3&op={op.name}&b={b}&times={if is_repeated { 2 } else { 1 }}&{bits}"
  )
  [wanted, answer, shown] = tab.texts(css("#answer dd :is(.exact, .printed)"))
      .map(figure => read_shown(figure))
    else panic("a figure is missing")

  verdict = tab.texts(css("#verdict"))[0]
  expect verdict.contains("he computer's answer")
  expect verdict.contains("exactly right") == answer.equals(wanted)

  // Wherever the printed number would get another verdict than the answer does, the page says why.
  is_misleading = shown.equals(wanted) != answer.equals(wanted)
  reason = if answer.equals(wanted) { "#only-printing" } else { "#hidden-error" }
  expect tab.count(css(reason)) == Int(is_misleading)
  expect tab.count(css("#answer > p")) == 1 + Int(is_misleading)
}
