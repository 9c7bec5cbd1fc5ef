// The top of the page as a whole. Its mark, its verdict and what's printed have files of their own.
import test_tabs { css, open_tab }
import ./page_helpers { headline, in_byte }

with test_tabs

test "the wrong digits are marked, and the verdict follows the numbers" {
  tab = open_tab("/")
  expect tab.texts(css("#answer mark")) == ["78125"]
  expect tab.texts(css("#verdict .exact")) == ["0.2998046875"]

  tab.type("First number", "0.5")
  expect tab.has_text(css("#verdict"), "can't get any nearer")
  tab.type("Second number", "0.25")
  expect tab.has_text(css("#verdict"), "Both numbers and the answer fit")
}

test "each answer is beside its own name, and a zero keeps its sign" {
  tab = open_tab("/?a=-0.005&op=multiply&b=0.005")
  expect tab.texts(css("#answer dl > *"))
    == ["The true answer", "−0.000025", "The computer's", "−0.00000", "A program prints", "−0"]
}

// A minus sign counts as three, and the brackets around repeating digits as two.
test "the answers are in smaller type once one is longer than 26 bytes" {
  tab = open_tab("/")
  for (query, is_small) in [
    ("a=1e25&b=0", false),
    ("a=1e26&b=0", true),
    ("a=-1e22&b=0", false),
    ("a=-1e23&b=0", true),
    ("a=1&op=divide&b=23&{in_byte}", false),
    ("a=1&op=divide&b=230&{in_byte}", true),
  ] {
    tab.visit("/?{query}")
    expect tab.count(css("#answer dl")) == 1 and tab.count(css("#answer dl.long")) == Int(is_small)
  }
}

test "the top of the page has the chosen step's answers, and names what has happened so far" {
  set_time_limit(120s)
  tab = open_tab("/")
  expect tab.count(css("#which-step")) == 0
  for (query, wanted, answer, named) in [
    ("a=0&b=0.1&times=10", "1", "0.99[8046875]", ""),
    ("a=0&b=0.1&times=10&step=3", "0.3", "0.300[78125]", ""),
    ("a=0&b=0.1&times=1000", "100", "[64]", "Stuck from step 553"),
    ("a=0&b=0.1&times=1000&step=552", "55.2", "6[4]", ""),
    ("a=16777216&b=1&scale=8&precision=23&times=5", "16777221", "1677721[6]", "Stuck from step 1"),
    ("a=16777216&b=1&scale=8&precision=23&times=1", "16777217", "1677721[6]", ""),
    ("a=1&op=multiply&b=2&times=10", "1024", "∞", "Overflow at step 8"),
    ("a=1&op=multiply&b=2&times=10&step=7", "128", "128", ""),
    (
      "a=1&op=divide&b=2&times=20",
      "0.00000095367431640625",
      "0.000000[0]",
      "Underflow to zero at step 15",
    ),
    ("a=1&op=divide&b=0&times=3", "", "∞", "Division by zero at step 1"),
    ("a=1&op=divide&b=3&times=2", "0.(1)", "0.1110[83984375]", ""),
    ("a=100&op=multiply&b=1.05&times=3", "115.7625", "115.7[5]", ""),
    ("a=300&op=multiply&b=0&times=2", "0", "NaN", "Overflow, Not a number at step 1"),
  ] {
    tab.visit("/?{query}")
    expect tab.texts(css("#true-answer .exact")).join("") == wanted and headline(tab) == answer
    expect tab.texts(css("#events strong")).join(", ") == named
  }
}
