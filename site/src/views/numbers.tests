import test_tabs { BrowserTab, css, open_tab }
import ../rules/operation { Operation }
import ../rules/presets { Preset }
import ./page_helpers { in_double }

with test_tabs

// The line is all that makes the repeating digits stand taller than the number that they're in.
test "a line is drawn over repeating digits, wherever they're shown" {
  tab = open_tab("/?a=1&op=divide&b=3")
  tab.click("quotient")
  for part in ["#answer", "#ledger", "#chain", "#doublings", "#decision", "#worth", "#sizes"] {
    cycles = tab.bounding_boxes(css("{part} .cycle"))
    wholes = tab.bounding_boxes(css("{part} .exact:has(.cycle)"))
    unwrapped = wholes.map(whole => whole.height).min() else panic("nothing repeats in this part")
    expect cycles.size > 0 and cycles.all(cycle => cycle.height >= unwrapped + 1.0)
  }
}

test "the line is over just the digits that repeat" {
  tab = open_tab("/?a=-1&op=divide&b=44")
  expect tab.texts(css("#true-answer .exact")) == ["−0.02(27)"]
  expect tab.texts(css("#answer .cycle")) == ["27"]
}

test "a number is followed by its rough size from 10⁷ up, and under 10⁻⁶" {
  tab = open_tab("/")
  for (typed, shown) in [
    ("9999999", "9999999"),
    ("1e7", "10000000 (about 1.00 × 10⁷)"),
    ("0.000001", "0.000001"),
    ("0.0000009", "0.0000009 (about 9.00 × 10⁻⁷)"),
  ] {
    tab.visit("/?a={typed}&b=0&{in_double}")
    expect tab.texts(css("#true-answer")) == [shown]
  }
}

test "the longest stored value is shown whole, and can be pasted back" {
  set_time_limit(120s)
  tab = open_tab("/?a=-5e-324&b=0&scale=11&precision=52")
  shown = tab.texts(css("#stored-answer .exact"))[0]
  expect shown.char_count() == 1077 and shown.ends_with("7265625")
  tab.type("First number", "")
  tab.paste("First number", shown)
  expect tab.texts(css("#ledger .total dd")) == ["0"]
}

test "every digit of a long number is on a phone's screen" {
  set_time_limit(120s)
  tab = open_tab("/?a=1e-300&op=divide&b=0.7&scale=11&precision=52")
  tab.resize(360, 740)
  for part in ["#stored-answer", "#ledger .operation-error", "#worth dd:first-of-type"] {
    number = tab.bounding_box(css("{part} .exact"))
    expect 0.0 <= number.x and number.x + number.width <= 360.0

    // Each has about a thousand digits, or hundreds as a fraction, so it needs many lines.
    expect number.height > 100.0
  }
}

// A line of a table's digits is about 16 pixels high.
const two_lines = 28.0

fn is_on_one_line(tab: BrowserTab, table: Str, number: Str) -> Bool {
  tab.bounding_box(css("{table} td :is(.exact, .printed)", text: number)).height < two_lines
}

test "the opening page's short numbers are each on one line in the two tables" {
  set_time_limit(120s)
  tab = open_tab("/")
  tab.resize(each(320, 375, 768, 1024, 1280), 640)
  expect is_on_one_line(tab, "#sizes", "0.30000000000000004")
  expect is_on_one_line(tab, "#sizes", "−0.0001953125")
  expect is_on_one_line(tab, "#close-up", "0.298828125")
  expect is_on_one_line(tab, "#close-up", "0.2998046875")
}

test "the longest number that's printed is on one line on a small phone" {
  tab = open_tab("/?a=-2.2250738585072014e-308&op=multiply&b=1")
  tab.resize(320, 640)
  expect is_on_one_line(tab, "#sizes", "−2.2250738585072014e-308")
}

// The numbers in the two tables that are broken though they're short, or that leave their cells.
fn misplaced_numbers(tab: BrowserTab) -> List<Text> {
  var misplaced = List<Text>()
  for (kind, longest_whole) in [(".exact", 16), (".printed", Int.max_value())] {
    cell = ":is(#sizes, #close-up, #overview) td"
    (texts, cells) =
      (tab.texts(css("{cell} {kind}")), tab.bounding_boxes(css("{cell}:has({kind})")))
    for i, box in tab.bounding_boxes(css("{cell} {kind}")) {
      seen = texts[i].replace("(", "").replace(")", "")
      is_broken = seen.char_count() <= longest_whole and box.height >= two_lines
      if is_broken or box.x + box.width > cells[i].x + cells[i].width + 0.5 { misplaced.push(seen) }
    }
  }

  misplaced
}

fn scrolls_sideways(tab: BrowserTab) -> Bool {
  ["html", "#sizes .figures", "#close-up .figures"].any(
    part => tab.count(css(part)) > 0 and tab.overflows_horizontally(css(part))
  )
}

type FourDigits = Int where -9999 <= it <= 9999
type Tens = Int where -7 <= it <= 12
type Width = Int where 320 <= it <= 1300

test "in the two tables no short or printed number is broken, and none is cut off" (
  a: (FourDigits, Tens),
  op: Operation,
  b: FourDigits,
  size: Preset,
  width: Width,
) {
  set_time_limit(5m)
  bits = "scale={size.scale_bits}&precision={size.precision_bits}"
  tab = open_tab("/?a={a.0}e{a.1}&op={op.name}&b={b}&{bits}")
  tab.resize(width, 640)
  expect misplaced_numbers(tab) == [] and not scrolls_sideways(tab)
}

// The tables are at their narrowest on a phone, and just as the controls move beside them.
test "the widest numbers that can't be broken fit together in those tables" {
  set_time_limit(120s)
  query = each(
    "a=-2.2250738585072014e-308&op=multiply&b=1",
    "a=-0.0001220703125&b=-3.3e-19&scale=11&precision=52",
    "a=-140737488355328&b=-0.37&scale=8&precision=23",
    "a=-1&op=divide&b=3&times=200",
    "a=-1&op=divide&b=-9&scale=11&precision=52",
  )

  tab = open_tab("/?{query}")
  for width in [320, 375, 401, 641, 701, 768, 961, 1024, 1080, 1089, 1120, 1280] {
    tab.resize(width, 640)
    expect misplaced_numbers(tab) == [] and not scrolls_sideways(tab)
  }
}
