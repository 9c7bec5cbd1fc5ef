// The page as a whole, and what has to agree between its parts. Each part's own tests are in views.
import test_tabs { BrowserTab, css, open_tab }
import ./rules/helpers { number, read_shown }
import ./rules/ratio { Ratio }
import ./views/page_helpers { FewPrecisionBits, FewScaleBits, OneDigit, ledger_answer }

with test_tabs

test "the page opens on a tenth plus two tenths" {
  tab = open_tab("/")
  expect tab.texts(css("#answer dd")) == ["0.3", "0.30078125", "0.301"]
}

test "the example in README.md runs as it's shown" {
  tab = open_tab("/?a=0.1&op=add&b=0.2&scale=4&precision=8")
  expect tab.texts(css("#answer dd")) == ["0.3", "0.30078125", "0.301"]
  expect tab.texts(css("#answer mark")) == ["78125"]
  expect tab.texts(css("#ledger dd")) == [
    "0.3",
    "+0.00029296875",
    "0.10009765625 + 0.2001953125 = 0.30029296875",
    "+0.00048828125",
    "0.30078125",
    "+0.00078125",
  ]

  tab.click("Double")
  expect tab.texts(css("#printed-answer")) == ["0.30000000000000004"]
}

test "nothing is cut off or spills sideways on a phone, however long the numbers" {
  set_time_limit(120s)
  tab = open_tab("/")
  tab.resize(360, 740)
  for query in ["a=0.1", "a=1e-300&op=divide&b=0.7&scale=11&precision=52", "a=-200&b=-200"] {
    tab.visit("/?{query}")
    for part in ["html", "#close-up", "#close-up .figures", "#sizes .figures", "#explanation"] {
      expect not tab.overflows_horizontally(css(part))
    }
  }
}

test "boxes that are side by side are level, at any width" {
  set_time_limit(5m)
  tab = open_tab("/")
  for query in ["a=0.1", "a=1e-9&b=1&scale=8&precision=23", "a=oops", "b=oops"] {
    tab.visit("/?{query}")
    for width in [320, 330, 360, 640, 641, 961] {
      tab.resize(width, 740)
      for kind in [
        "input:not([type=range])", ".presets button", "#doublings li", ".candidate", ".cells",
      ] {
        if tab.count(css(kind)) == 0 { continue }
        boxes = tab.bounding_boxes(css(kind))
        for box in boxes {
          beside = boxes.filter(other => box.y <= other.y < box.y + box.height)
          expect beside.all(other => other.y == box.y)
        }
      }
    }
  }
}

// With so few bits, these numbers often overflow, underflow and tie.
test "every part of the page draws, whatever goes wrong in the calculation" (
  a: (OneDigit, OneDigit),
  op: Operation,
  b: (OneDigit, OneDigit),
  scale: FewScaleBits,
  precision: FewPrecisionBits,
) {
  set_time_limit(5m)
  numbers = "a={a.0}e{a.1 / 2}&op={op.name}&b={b.0}e{b.1 / 2}"
  tab = open_tab("/?{numbers}&scale={scale}&precision={precision}")
  tab.click(op.result_name)
  expect tab.count(css("#packed .cells span")) == 1 + scale + precision

  // The top of the page may add zeros, and then marks the last.
  (stored, shown) = (ledger_answer(tab), tab.texts(css("#stored-answer .exact"))[0])
  if shown != stored {
    expect shown.starts_with(stored) and number(shown).equals(number(stored))
    expect tab.texts(css("#answer mark")) == ["0"]
  }
}

// The stored numbers that the operation was given, their exact result, and the computer's answer.
data LedgerFigures { left: Ratio, right: Ratio, exact: Ratio, answer: Ratio }

// Reads the rows under the line, and checks that they lead from this true answer to the computer's.
fn checked_ledger(tab: BrowserTab, op: Operation, expected: Ratio) -> LedgerFigures {
  [wanted, input, left, right, exact, added, answer, total] = tab.texts(css("#ledger .exact"))
      .map(shown => read_shown(shown))
    else panic("a figure is missing")

  expect wanted.equals(expected)
  expect op.exactly(left, right) is some(of_stored) and of_stored.equals(exact)
  expect wanted.plus(input).equals(exact) and exact.plus(added).equals(answer)
  expect input.plus(added).equals(total)
  LedgerFigures { left, right, exact, answer }
}

type Hundredths = Int where -999 <= it <= 999

// With 6 bits of scale nothing here overflows, so there's a figure in every row.
test "the figures that are shown add up, and agree from one part to the next" (
  a: Hundredths,
  op: Operation,
  b: Hundredths,
  precision: PrecisionBits,
) {
  set_time_limit(5m)
  expected = op.exactly(number("{a}e-2"), number("{b}e-2")) else return
  tab = open_tab("/?a={a}e-2&op={op.name}&b={b}e-2&scale=6&precision={precision}")
  figures = checked_ledger(tab, op, expected)
  expect read_shown(tab.texts(css("#close-up td .chosen"))[0]).equals(figures.answer)

  for (stage, before, after) in [
    ("first number", number("{a}e-2"), figures.left),
    ("second number", number("{b}e-2"), figures.right),
    (op.result_name, figures.exact, figures.answer),
  ] {
    tab.click(stage)
    worth = tab.texts(css("#worth .exact")).map(shown => read_shown(shown))
    expect worth[0].equals(after) and before.plus(worth[1]).equals(after)
  }
}

type FewSteps = Int where 1 <= it <= 12

// With so few bits, these runs often overflow, underflow and get stuck.
test "at any step the figures add up, and an infinity or a NaN has its cause named" (
  a: OneDigit,
  op: Operation,
  b: (OneDigit, OneDigit),
  precision: FewPrecisionBits,
  step: FewSteps,
) {
  set_time_limit(5m)
  second = "{b.0}e{b.1 / 4}"
  tab = open_tab("/?a={a}&op={op.name}&b={second}&precision={precision + 1}&times=12&step={step}")
  shown = tab.texts(css("#stored-answer .exact"))[0]
  if shown is "∞" | "−∞" | "NaN" {
    named = tab.texts(css("#events strong"))
    expect named.any(
      title => title.starts_with("Overflow") or title.starts_with("Division by zero")
    )
    expect named.any(title => title.starts_with("Not a number")) == (shown == "NaN")
    return
  }

  // Dividing by a number that overflowed gives zero, but that number is no figure.
  if tab.has_text(css("#ledger .sum"), "∞") { return }
  var expected = number("{a}")
  for _ in 0..step {
    expected = op.exactly(expected, number(second)) else panic("it's finite")
  }

  figures = checked_ledger(tab, op, expected)
  expect figures.answer.equals(number(shown))

  // The step starts from what a run that ends one step sooner stores.
  if step > 1 {
    tab.type("Times", "{step - 1}")
    expect number(tab.texts(css("#stored-answer .exact"))[0]).equals(figures.left)
  }
}

// Only a mouse can bring up a tooltip, so a new one needs a row here and a sentence on the page.
const tooltips: List<(Text, Text)> = [
  ("mark", "highlighted from the decimal place of the total error's first nonzero digit"),
  (".cycle", "Digits with a line over them repeat forever"),
]

test "whatever a tooltip says is also written on the page" {
  tab = open_tab("/?{each("a=1&op=divide&b=3", "a=1.01&op=subtract&b=1", "a=300&op=divide&b=0")}")
  for stage in 1..=3 {
    tab.click(css("[role=tab]:nth-child({stage})"))
    expect tab.count(css("[title]")) == tooltips.sum(((part, _)) => tab.count(css("{part}[title]")))
    expect tooltips.all(((_, sentence)) => tab.has_text(css("main"), sentence))
  }
}

test "clicking and typing at random never breaks the page" {
  set_time_limit(120s)
  open_tab("/").run_random_steps(120)
}
