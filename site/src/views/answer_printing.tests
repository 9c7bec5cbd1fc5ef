// What a program prints, and the two sentences that say when that would mislead.
import test_tabs { BrowserTab, css, open_tab }
import ./page_helpers { headline, in_byte, in_double, in_float, ledger_answer }

with test_tabs

// What a program prints, and whether the page says that this hides the error.
fn printed(tab: BrowserTab) -> (Text, Bool) {
  (tab.texts(css("#printed-answer")).join(""), tab.count(css("#hidden-error")) == 1)
}

test "the examples print as a program would" {
  set_time_limit(120s)
  tab = open_tab("/")
  for (title, expected) in [
    ("The same in Python", "0.30000000000000004"),
    ("0.1 + 0.2", "0.301"),
    ("No error at all", "0.75"),
    ("Too big", "∞"),
    ("Too small", "0"),
    ("Ten tenths", "0.9999999999999999"),
  ] {
    tab.click(title)
    expect printed(tab) == (expected, false)
  }
}

test "what's printed follows the page's bits" {
  set_time_limit(120s)
  tab = open_tab("/")
  for (query, answer, expected) in [
    ("a=1&b=0.27&precision=3", "1.25", "1.2"),
    ("a=3&b=0.7&precision=3", "3.75", "3.8"),
    ("a=-2&op=divide&b=3&{in_float}", "−0.666666686534881591796875", "−0.6666667"),
    ("a=1000&op=multiply&b=1.005&times=360&{in_float}", "6022.564453125", "6022.5645"),
  ] {
    tab.visit("/?{query}")
    expect tab.texts(css("#stored-answer .exact")) == [answer] and printed(tab) == (expected, false)
  }
}

test "only a very large or a very small number is printed with an exponent" {
  set_time_limit(120s)
  tab = open_tab("/")
  for (a, b, expected) in [
    ("6.02e23", "2", "1.204e24"),
    ("3e15", "3", "9000000000000000"),
    ("3e15", "4", "1.2e16"),
    ("0.01", "0.01", "0.0001"),
    ("0.001", "0.01", "1e-5"),
  ] {
    tab.visit("/?a={a}&op=multiply&b={b}&{in_double}")
    expect printed(tab).0 == expected
  }
}

test "the longest number that's printed fits from 320 pixels up, and can be pasted back" {
  set_time_limit(120s)
  tab = open_tab("/?a=-2.2250738585072014e-308&b=0&{in_double}")
  expect printed(tab) == ("−2.2250738585072014e-308", true)
  for width in [320, 641, 961] {
    tab.resize(width, 640)
    expect not tab.overflows_horizontally(css("#answer"))
    expect not tab.overflows_horizontally(css("html"))
  }

  (answer, pasted) = (ledger_answer(tab), printed(tab).0)
  tab.type("First number", "")
  tab.paste("First number", pasted)
  expect ledger_answer(tab) == answer
}

test "a tenth plus a tenth looks right in a double, and one sentence says why" {
  tab = open_tab("/?a=0.1&b=0.1&{in_double}")
  expect tab.texts(css("#answer dd"))
    == ["0.2", "0.200000000000000011102230246251565404236316680908203125", "0.2"]
  expect tab.texts(css("#answer > p")) == [
    "The computer's answer isn't exact, but these bits can't get any nearer.",
    "Printing hides the error: a program prints the shortest decimal that's stored as the "
      + "computer's answer, and here that's the true answer.",
  ]
}

test "what's printed is for the chosen step, and so is whether it hides the error" {
  set_time_limit(120s)
  tab = open_tab("/?a=0&b=0.1&times=10&{in_double}")
  for (step, expected, is_hidden) in [
    (8, "0.7999999999999999", false), (7, "0.7", true), (5, "0.5", false),
  ] {
    tab.type("Step", "{step}")
    expect printed(tab) == (expected, is_hidden)
  }
}

test "when a right answer is printed as another number, one sentence says why" {
  set_time_limit(120s)
  tab = open_tab("/")
  for (query, answer, shown) in [
    ("a=0.125&b=0.0625&precision=3", "0.1875", "0.19"),
    ("a=200&b=48&precision=4", "248", "250"),
    ("a=1&op=multiply&b=2&times=60&{in_double}", "1152921504606846976", "1.152921504606847e18"),
  ] {
    tab.visit("/?{query}")
    expect headline(tab) == answer and printed(tab) == (shown, false)
    [verdict, sentence] = tab.texts(css("#answer > p")) else panic("there should be two")
    expect verdict.starts_with("The computer's answer is exactly right.")
    expect sentence
      == "Only the printing differs: a program prints the shortest decimal that's stored as the "
        + "computer's answer, and here that's a nearby number."
  }
}

test "the printing is blamed beside an answer that's right by luck too" {
  tab = open_tab("/?a=0.126&b=0.0615&{in_byte}")
  expect headline(tab) == "0.1875" and printed(tab) == ("0.19", false)
  [verdict, sentence] = tab.texts(css("#answer > p")) else panic("there should be two")
  expect verdict
    == "The computer's answer is exactly right, although an input had to be rounded. "
      + "Its error didn't reach the answer."
  expect sentence.starts_with("Only the printing differs")
}

test "the printing isn't blamed if the answer is wrong, or is printed at its own value" {
  set_time_limit(120s)
  tab = open_tab("/")
  for (query, shown) in [
    ("a=0.1&b=0.2", "0.301"),
    ("a=0.1&b=0.1&{in_double}", "0.2"),
    ("a=0.5&b=0.25", "0.75"),
    ("a=1e16&op=multiply&b=1&{in_double}", "1e16"),
    ("a=-0&b=-0", "−0"),
    ("a=16&op=multiply&b=16", "∞"),
  ] {
    tab.visit("/?{query}")
    expect printed(tab).0 == shown and tab.count(css("#only-printing")) == 0
  }
}
