import test_tabs { BrowserTab, css, open_tab }
import url
import ./rules/helpers { number, read_shown }
import ./rules/ratio { Ratio }
import ./views/page_helpers { FewPrecisionBits, FewScaleBits, OneDigit, ledger_answer }

with test_tabs

test "the page opens on a tenth plus two tenths" {
  tab = open_tab("/")
  expect tab.texts(css("#answer dd")) == ["0.3", "0.30078125", "0.301"]
}

test "each operation uses the numbers in the order that they were typed" {
  tab = open_tab("/")
  tab.type("First number", "3")
  tab.type("Second number", "-4")
  for (label, answer) in [
    ("Subtract", "7"), ("Multiply", "−12"), ("Divide", "−0.75"), ("Add", "−1"),
  ] {
    tab.click(label)
    expect tab.texts(css("#answer dd")) == [answer, answer, answer]
    expect tab.name_of(css(".segmented [aria-pressed=true]")) == label
  }
}

test "a preset moves the sliders, and moving one leaves the preset" {
  tab = open_tab("/")
  tab.click("Double")
  expect tab.value("Scale") == "11" and tab.value("Precision") == "52"
  expect tab.texts(css("#stored-answer"))
    == ["0.3000000000000000444089209850062616169452667236328125"]
  expect tab.count(css(".presets [aria-pressed=true]")) == 1

  tab.type("Scale", "3")
  tab.type("Precision", "2")
  expect tab.texts(css("#stored-answer")) == ["0.3125"]
  expect tab.count(css(".presets [aria-pressed=true]")) == 0
  expect tab.is_visible("With 1 for the sign, that's 6 bits.")
  expect tab.is_visible("From 0.0625 to 14")
  expect tab.is_visible("Gets from 1 to 2 in 4 steps")
}

test "a mistyped number gets advice, and no answer is left showing" {
  tab = open_tab("/")
  tab.type("Second number", "0,2")
  expect tab.texts(css("#second-advice")) == ["Use a point and no commas, as in 1234.5."]
  expect tab.count(css("#answer")) == 0

  tab.type("Second number", "0.25")
  expect tab.attribute("Second number", "aria-invalid") == "false"
  expect tab.texts(css("#true-answer")) == ["0.35"]
}

test "the address holds the whole calculation" {
  tab = open_tab("/")
  tab.type("First number", "1e+0")
  tab.type("Second number", "3")
  tab.click("Divide")
  tab.click("Byte")
  tab.reload()
  expect tab.texts(css("#answer dd")) == ["0.(3) (repeating)", "0.34375", "0.34"]
}

test "an address with impossible settings falls back to the usual ones" {
  tab = open_tab("/?scale=99&precision=0&op=power")
  expect tab.texts(css("#stored-answer")) == ["0.30078125"]
}

test "an unknown address leads back to the calculator" {
  tab = open_tab("/nowhere")
  tab.click("Open the calculator")
  expect tab.texts(css("#stored-answer")) == ["0.30078125"]
}

test "nothing is cut off or spills sideways on a phone, however long the numbers" {
  set_time_limit(120s)
  tab = open_tab("/")
  tab.resize(360, 740)
  for query in ["a=0.1", "a=1e-300&op=divide&b=0.7&scale=11&precision=52", "a=-200&b=-200"] {
    tab.visit("/?{query}")
    for part in ["html", "#close-up", "#close-up .figures", "#sizes .figures", "#steps"] {
      expect not tab.overflows_horizontally(css(part))
    }
  }
}

test "boxes that are side by side are level, at any width" {
  set_time_limit(5m)
  tab = open_tab("/")
  for query in ["a=0.1", "a=1e-9&b=1&scale=8&precision=23", "a=oops", "b=oops"] {
    tab.visit("/?{query}")
    for width in [320, 330, 360, 640, 641, 961] {
      tab.resize(width, 740)
      for kind in [
        "input:not([type=range])", ".presets button", "#doublings li", ".candidate", ".cells",
      ] {
        if tab.count(css(kind)) == 0 { continue }
        boxes = tab.bounding_boxes(css(kind))
        for box in boxes {
          beside = boxes.filter(other => box.y <= other.y < box.y + box.height)
          expect beside.all(other => other.y == box.y)
        }
      }
    }
  }
}

test "the longest stored value is shown whole, and can be pasted back" {
  set_time_limit(120s)
  tab = open_tab("/?a=-5e-324&b=0&scale=11&precision=52")
  shown = tab.texts(css("#stored-answer .exact"))[0]
  expect shown.char_count() == 1077 and shown.ends_with("7265625")
  tab.type("First number", "")
  tab.paste("First number", shown)
  expect tab.texts(css("#ledger .total dd")) == ["0"]
}

// With so few bits, these numbers often overflow, underflow and tie.
test "every part of the page draws, whatever goes wrong in the calculation" (
  a: (OneDigit, OneDigit),
  op: Operation,
  b: (OneDigit, OneDigit),
  scale: FewScaleBits,
  precision: FewPrecisionBits,
) {
  set_time_limit(5m)
  numbers = "a={a.0}e{a.1 / 2}&op={op.name}&b={b.0}e{b.1 / 2}"
  tab = open_tab("/?{numbers}&scale={scale}&precision={precision}")
  tab.click(op.result_name)
  expect tab.count(css("#packed .cells span")) == 1 + scale + precision

  // The top of the page may add zeros, and then marks the last.
  (stored, shown) = (ledger_answer(tab), tab.texts(css("#stored-answer .exact"))[0])
  if shown != stored {
    expect shown.starts_with(stored) and number(shown).equals(number(stored))
    expect tab.texts(css("#answer mark")) == ["0"]
  }
}

// The stored numbers that the operation was given, their exact result, and the computer's answer.
data LedgerFigures { left: Ratio, right: Ratio, exact: Ratio, answer: Ratio }

// Reads the rows under the line, and checks that they lead from this true answer to the computer's.
fn checked_ledger(tab: BrowserTab, op: Operation, expected: Ratio) -> LedgerFigures {
  [wanted, input, left, right, exact, added, answer, total] = tab.texts(css("#ledger .exact"))
      .map(shown => read_shown(shown))
    else panic("a figure is missing")

  expect wanted.equals(expected)
  expect op.exactly(left, right) is some(of_stored) and of_stored.equals(exact)
  expect wanted.plus(input).equals(exact) and exact.plus(added).equals(answer)
  expect input.plus(added).equals(total)
  LedgerFigures { left, right, exact, answer }
}

type Hundredths = Int where -999 <= it <= 999

// With 6 bits of scale nothing here overflows, so there's a figure in every row.
test "the figures that are shown add up, and agree from one part to the next" (
  a: Hundredths,
  op: Operation,
  b: Hundredths,
  precision: PrecisionBits,
) {
  set_time_limit(5m)
  expected = op.exactly(number("{a}e-2"), number("{b}e-2")) else return
  tab = open_tab("/?a={a}e-2&op={op.name}&b={b}e-2&scale=6&precision={precision}")
  figures = checked_ledger(tab, op, expected)
  expect read_shown(tab.texts(css("#close-up td .chosen"))[0]).equals(figures.answer)

  for (stage, before, after) in [
    ("first number", number("{a}e-2"), figures.left),
    ("second number", number("{b}e-2"), figures.right),
    (op.result_name, figures.exact, figures.answer),
  ] {
    tab.click(stage)
    worth = tab.texts(css("#worth .exact")).map(shown => read_shown(shown))
    expect worth[0].equals(after) and before.plus(worth[1]).equals(after)
  }
}

// Only a mouse can bring up a tooltip, so a new one needs a row here and a sentence on the page.
const tooltips: List<(Text, Text)> = [
  ("mark", "highlighted from the decimal place of the total error's first nonzero digit"),
  (".cycle", "Digits with a line over them repeat forever"),
]

test "whatever a tooltip says is also written on the page" {
  tab = open_tab("/?{each("a=1&op=divide&b=3", "a=1.01&op=subtract&b=1", "a=300&op=divide&b=0")}")
  for stage in 1..=3 {
    tab.click(css("[role=tab]:nth-child({stage})"))
    expect tab.count(css("[title]")) == tooltips.sum(((part, _)) => tab.count(css("{part}[title]")))
    expect tooltips.all(((_, sentence)) => tab.has_text(css("main"), sentence))
  }
}

test "clicking and typing at random never breaks the page" {
  set_time_limit(120s)
  open_tab("/").run_random_steps(120)
}

test "the address holds Times and the step, and setting Times chooses the last" {
  tab = open_tab("/?a=0&b=0.1&times=10&step=3")
  expect tab.texts(css("#which-step")) == ["Step 3 of 10"]
  tab.click("Byte")
  expect tab.texts(css("#which-step")) == ["Step 3 of 10"]
  tab.type("Times", "12")
  expect tab.texts(css("#which-step")) == ["Step 12 of 12"]
  tab.reload()
  expect tab.texts(css("#which-step")) == ["Step 12 of 12"]
}

test "a step that isn't in the run means the last" {
  step = each("0", "-1", "11", "2.5", "x", "", "99999999999999999999")
  expect open_tab("/?times=10&step={step}").texts(css("#which-step")) == ["Step 10 of 10"]
}

test "the line and the result's working are for the chosen step" {
  tab = open_tab("/?a=0&b=0.1&times=10&step=3")
  expect tab.texts(css("#close-up td .chosen")) == ["0.30078125"] and tab.count(css("#tie")) == 1
  tab.click("sum")
  expect tab.texts(css("#worth .exact")) == ["0.30078125", "+0.00048828125"]
  tab.click("first number")
  expect tab.texts(css("#worth .exact")) == ["0", "0"]
}

type FewSteps = Int where 1 <= it <= 12

// With so few bits, these runs often overflow, underflow and get stuck.
test "at any step the figures add up, and an infinity or a NaN has its cause named" (
  a: OneDigit,
  op: Operation,
  b: (OneDigit, OneDigit),
  precision: FewPrecisionBits,
  step: FewSteps,
) {
  set_time_limit(5m)
  second = "{b.0}e{b.1 / 4}"
  tab = open_tab("/?a={a}&op={op.name}&b={second}&precision={precision + 1}&times=12&step={step}")
  shown = tab.texts(css("#stored-answer .exact"))[0]
  if shown is "∞" | "−∞" | "NaN" {
    named = tab.texts(css("#events strong"))
    expect named.any(
      title => title.starts_with("Overflow") or title.starts_with("Division by zero")
    )
    expect named.any(title => title.starts_with("Not a number")) == (shown == "NaN")
    return
  }

  // Dividing by a number that overflowed gives zero, but that number is no figure.
  if tab.has_text(css("#ledger .sum"), "∞") { return }
  var expected = number("{a}")
  for _ in 0..step {
    expected = op.exactly(expected, number(second)) else panic("it's finite")
  }

  figures = checked_ledger(tab, op, expected)
  expect figures.answer.equals(number(shown))

  // The step starts from what a run that ends one step sooner stores.
  if step > 1 {
    tab.type("Times", "{step - 1}")
    expect number(tab.texts(css("#stored-answer .exact"))[0]).equals(figures.left)
  }
}

fn notices(tab: BrowserTab) -> List<Text> { tab.texts(css("#link-notice p")) }

const wrong_operation = "This link's operation isn't allowed. "
  + "It has to be add, subtract, multiply or divide, so the numbers were added."

const wrong_scale =
  "This link's scale isn't allowed. It has to be from 2 to 11 bits, so 4 are used."

const wrong_precision =
  "This link's precision isn't allowed. " + "It has to be from 1 to 52 bits, so 8 are used."

test "a link's precision that isn't allowed is named above the answer, until a size is chosen" {
  tab = open_tab("/?scale=11&precision=53")
  expect tab.texts(css("#stored-answer")) == ["0.30078125"] and notices(tab) == [wrong_precision]
  expect tab.count(css("#link-notice + #answer")) == 1
  tab.click("Double")
  expect notices(tab) == []
  tab.reload()
  expect notices(tab) == [] and tab.value("Precision") == "52"
}

test "each slip in a link is named, even if there's no answer to show" {
  tab = open_tab("/?a=1&op=div&b=3")
  expect tab.texts(css("#stored-answer")) == ["4"] and notices(tab) == [wrong_operation]
  tab.visit("/?scale=99&precision=0&op=power")
  expect notices(tab) == [wrong_operation, wrong_scale, wrong_precision]
  tab.visit("/?a=oops&scale=")
  expect notices(tab) == [wrong_scale]
}

test "a link without a slip gets no notice, and nor does any example" {
  tab = open_tab("/")
  for query in ["", "a=1&op=divide&b=3&scale=2&precision=52", "times=3&step=9", "times=0"] {
    tab.visit("/?{query}")
    expect tab.count(css("#link-notice")) == 0
  }

  tab.visit("/?op=div")
  for title in tab.texts(css("nav a")) {
    tab.click(title)
    expect tab.count(css("#link-notice")) == 0
  }
}

// Ways to write a setting in a link. Most of them are slips, for some settings at least.
type Spelling = plain | padded | left_out | empty | spaced | decimal | capital | shortened
type NearBits = Int where -1 <= it <= 54

fn parameter(name: Str, value: Str, spelling: Spelling) -> Text {
  match spelling {
    :plain => "&{name}={value}"
    :padded => "&{name}=%2B0{value}"
    :left_out => ""
    :empty => "&{name}"
    :spaced => "&{name}=%20{value}"
    :decimal => "&{name}={value}.0"
    :capital => "&{name}={value.upper_ascii()}"
    :shortened => "&{name}={value.first_bytes(3)}"
  }
}

// What the controls show, in the words of an address.
fn settings(tab: BrowserTab) -> List<Text> {
  operation = tab.name_of(css(".segmented [aria-pressed=true]")).lower_ascii()
  [operation, tab.value("Scale"), tab.value("Precision")]
}

test "a link's setting is named just when the page uses another" (
  op: (Operation, Spelling),
  scale: (NearBits, Spelling),
  precision: (NearBits, Spelling),
) {
  set_time_limit(5m)
  query = "a=0{parameter("op", op.0.name, op.1)}"
    + parameter("scale", "{scale.0 / 4}", scale.1)
    + parameter("precision", "{precision.0}", precision.1)
  tab = open_tab("/?{query}")
  used = settings(tab)
  for i, (name, notice) in [
    ("op", wrong_operation),
    ("scale", wrong_scale),
    ("precision", wrong_precision),
  ] {
    asked = url.find_param(query, name) else used[i]
    is_followed = asked == used[i] or asked.to_int() is some(bits) and "{bits}" == used[i]
    expect notices(tab).has(notice) == not is_followed
  }
}

test "any change to a link's calculation takes its notice away for good, and loses nothing" {
  set_time_limit(120s)
  tab = open_tab("/?a=1&op=div&b=3&times=3&step=2&scale=99&precision=53")
  (control, typed) = each(
    ("First number", "1e+1"),
    ("Second number", "oops &"),
    ("Times", "4"),
    ("Scale", "5"),
    ("Precision", "9"),
    ("Divide", ""),
    ("Byte", ""),
  )

  expect notices(tab).size == 3
  if typed.is_empty() { tab.click(control) } else { tab.type(control, typed) }
  expect notices(tab) == [] and (typed.is_empty() or tab.value(control) == typed)
  expect tab.is_visible("Step 2 of 3") == (control is not "Times" | "Second number")
  changed = tab.screen()
  tab.reload()
  expect tab.screen() == changed
}

test "a link's notice lasts while its calculation does, and comes back with it" {
  tab = open_tab("/?a=1&op=div&b=3&times=3")
  tab.click("Previous step")
  tab.click("Zoom out")
  tab.click("Lesson")
  expect notices(tab) == [wrong_operation]
  tab.reload()
  expect notices(tab) == [wrong_operation]
  tab.click("A third")
  tab.back()
  expect notices(tab) == [wrong_operation] and tab.is_visible("Step 2 of 3")
  tab.type("First number", "2")
  tab.type("First number", "1")
  expect notices(tab) == []
}
