import test_tabs { BrowserTab, css, open_tab }
import ./page_helpers { in_half }

with test_tabs

// Where the browser has put something, as percentages of the close-up's width.
fn drawn_between(tab: BrowserTab, selector: Str) -> (Int, Int) {
  whole = tab.bounding_box(css("#close-up .plot"))
  part = tab.bounding_box(css("#close-up {selector}"))
  [left, right] = [part.x, part.x + part.width].map(
    x => (100.0 * (x - whole.x) / whole.width).round().to_int_clamped(-999, 999)
  ) else never
  (left, right)
}

// The ticks are 306 to 309 1024ths, at 8% to 92%. The true answer is 307.2, and the sum 307.5.
test "the line shows the neighbors, with each error to scale" {
  tab = open_tab("/")
  values: List<Text> = ["0.298828125", "0.2998046875", "0.30078125", "0.3017578125"]
  expect tab.texts(css("#close-up td .exact")) == values
  expect tab.texts(css("#close-up td .bits"))[2] == "0 0101 00110100"
  expect tab.texts(css(".tick-label.chosen b")) == ["C"]
  expect tab.texts(css(".tick-label span")) == values
  expect tab.has_text(css("#close-up"), "Only these 4 ticks can be stored here.")
  expect tab.texts(css(".pin")) == ["true answer", "exact sum", "computer's answer"]
  expect tab.count(css(".headless")) == 0
  expect [1, 2, 3, 4].map(n => drawn_between(tab, ":nth-child({n} of .tick)").0) == [8, 36, 64, 92]
  expect drawn_between(tab, ".tick-label.chosen b") == (63, 65)
  expect drawn_between(tab, ".input-error") == (42, 50)
  expect drawn_between(tab, ".operation-error") == (50, 64)
  expect drawn_between(tab, ".catchment") == (50, 78)

  // A pin is two pixels wide, so its left edge falls just short of 41.5%.
  expect [".true", ".unrounded", ".stored"].map(pin => drawn_between(tab, pin).1) == [42, 50, 64]
  expect tab.count(css(".leftward")) == 0 and tab.count(css("#overview")) == 0
}

test "negative numbers give the mirror image" {
  tab = open_tab("/?a=-0.1&b=-0.2")
  expect drawn_between(tab, ".input-error") == (50, 58)
  expect drawn_between(tab, ".operation-error") == (36, 50)
  expect tab.count(css(".leftward")) == 2
}

test "the ticks have their values under them only if none is longer than 14 characters" {
  values: List<Text> = ["0.299560546875", "0.2998046875", "0.300048828125", "0.30029296875"]
  tab = open_tab("/?a=0.1&b=0.2&{in_half}")
  tab.resize(1280, 1000)
  expect tab.texts(css(".tick-label span")) == values
  expect tab.bounding_boxes(css(".tick-label span")).count(box => box.width > 0.0) == 4

  tab.visit("/?a=-0.1&b=-0.2&{in_half}")
  expect tab.texts(css(".tick-label")) == ["A", "B", "C", "D"]
  expect tab.texts(css("#close-up td .exact")) == values.reversed().map(value => "−{value}")
}

test "a tie is named beside the line, at any zoom" {
  tab = open_tab("/")
  for _ in 0..2 {
    expect tab.texts(css("#close-up #tie")) == [
      "The exact sum is a tie, just halfway between two storable numbers, "
        + "so the computer's answer is the even one of the two, whose last bit is 0.",
    ]
    tab.click("Zoom out")
  }
}

test "only an exact result that's halfway between two finite numbers is called a tie" {
  tab = open_tab("/")
  for (query, tied) in [
    ("a=-0.1&b=-0.2", "sum"),
    ("a=16777216&b=1&scale=8&precision=23", "sum"),
    ("a=255&b=0.25", "sum"),
    ("a=17&op=subtract&b=0.5&precision=4", "difference"),

    // This is halfway from zero to the smallest number.
    ("a=0.00006103515625&op=divide&b=2", "quotient"),
    ("a=100&b=0.1", ""),
    ("a=0.5&b=0.25", ""),

    // The first of these is halfway to infinity. In the second, it's an input that ties.
    ("a=255&b=0.75", ""),
    ("a=17&b=0&precision=3", ""),
  ] {
    tab.visit("/?{query}")
    if tied.is_empty() {
      expect tab.count(css("#tie")) == 0
    } else {
      expect tab.has_text(css("#tie"), "The exact {tied} is a tie")
      expect tab.texts(css("#close-up tr:has(.chosen) .bits"))[0].ends_with("0")
    }
  }
}

test "an input error that doesn't fit gets a second line" {
  tab = open_tab("/?a=1.01&op=subtract&b=1")
  expect tab.texts(css(".pin.true")) == ["← true answer", "true answer"]
  expect tab.texts(css("#overview .arrow")) == ["input error", "operation's error: 0"]
  expect tab.texts(css("#overview .headless")) == ["operation's error: 0"]
  expect tab.texts(css("#overview td .exact")) == ["0.0098876953125", "0.01171875"]
}

test "zooming out shows more neighbors, and at last every number" {
  tab = open_tab("/?a=1&b=2&precision=3")
  expect tab.count(css(".tick")) == 3 and tab.is_disabled("Zoom in")
  tab.click("Zoom out")
  expect tab.texts(css("#close-up td .exact"))
    == ["2.25", "2.5", "2.75", "3", "3.25", "3.5", "3.75"]
  tab.click("Zoom in")
  expect tab.count(css(".tick")) == 3

  tab.click("Show all")
  expect tab.count(css(".tick")) == 239 and tab.is_disabled("Zoom out")
  expect tab.texts(css("#close-up td .exact")) == ["−240", "3", "240"]
  expect tab.count(css(".axis.crowded")) == 0
  tab.click("Half")
  expect tab.count(css(".axis.crowded")) == 1
  expect tab.has_text(css("#close-up"), "holds 63,487 storable numbers")
}

// Reads each mark's value off the band, which runs from −`reach` to `reach`.
fn gap_marks(tab: BrowserTab, reach: F64) -> List<Int> {
  band = tab.bounding_box(css("#close-up .axis"))
  shares = tab.bounding_boxes(css(".gap-mark"))
    .map(mark => (mark.x + mark.width / 2.0 - band.x) / band.width)
  shares.map(share => ((2.0 * share - 1.0) * reach).round().to_int_clamped(-999, 999)).sorted()
}

test "the band of every number is marked where the gap doubles" {
  tab = open_tab("/")
  tab.set_reduced_motion(true)
  tab.click("Show all")
  expect gap_marks(tab, 256.0) == [-128, -64, -32, -16, 16, 32, 64, 128]
  expect tab.texts(css("#close-up .caption p"))[0]
    == "The gray band holds 7,679 storable numbers, too many to draw one by one. The green marks "
      + "(±16, ±32, ±64, ±128) are the places farthest from zero where the gap between neighbors "
      + "doubles. The smallest gap is 0.00006103515625 (about 6.10 × 10⁻⁵), and the largest is 0.5."

  tab.type("Scale", "2")
  expect gap_marks(tab, 4.0) == [-2, 2]
  expect tab.has_text(css("#close-up .caption"), "marks (±2) are")
  expect tab.has_text(css("#close-up .caption"), "is 0.00390625, and the largest is 0.0078125.")
}

test "a double's marks and gaps are too long to write out" {
  tab = open_tab("/?scale=11&precision=52")
  tab.click("Show all")
  expect tab.count(css(".gap-mark")) == 8
  expect tab.has_text(css("#close-up .caption"), "marks (±2¹⁰²⁰, ±2¹⁰²¹, ±2¹⁰²², ±2¹⁰²³) are")
  expect tab.has_text(
    css("#close-up .caption"),
    "The smallest gap is about 4.94 × 10⁻³²⁴, and the largest is about 2.00 × 10²⁹².",
  )
}

// The Lesson size's smallest gap has 16 characters, and is written out.
test "a gap of 17 characters has only its rough size" {
  tab = open_tab("/?scale=4&precision=9")
  tab.click("Show all")
  expect tab.texts(css("#close-up .caption p"))[0]
    .ends_with("The smallest gap is about 3.05 × 10⁻⁵, and the largest is 0.25.")
}

test "the zoom buttons stay where they are when the caption grows" {
  tab = open_tab("/")
  tab.resize(each(320, 1280), 2000)
  before = tab.bounding_box("Zoom in")
  tab.click("Show all")
  expect tab.bounding_box("Zoom in") == before
  expect tab.bounding_boxes(css("#close-up .caption p")).all(text => not text.overlaps(before))
}

test "a line has no marks if its ticks are drawn, or if it leaves numbers out" {
  tab = open_tab("/?precision=3")
  tab.click("Show all")
  expect tab.count(css(".tick")) == 239 and tab.count(css(".gap-mark")) == 0
  expect not tab.has_text(css("#close-up"), "gap")

  tab.visit("/?a=0.00004&op=divide&b=0.00009")
  expect tab.count(css("#overview .axis.crowded")) == 1 and tab.count(css(".gap-mark")) == 0
  expect not tab.has_text(css("#overview"), "gap")
}

test "a crowded second line that runs from −∞ to ∞ has the marks too" {
  tab = open_tab("/?a=248&op=subtract&b=3.875&times=128&scale=4&precision=4")
  expect tab.count(css("#overview .gap-mark")) == 8
  tab.type("Times", "125")
  expect tab.count(css("#overview .axis.crowded")) == 1 and tab.count(css(".gap-mark")) == 0
}

test "an overflow runs off the end of the line, and a division by zero has no line" {
  tab = open_tab("/?a=240&b=8&precision=3")
  expect tab.texts(css("#close-up td .exact")) == ["208", "224", "240"]
  expect tab.texts(css(".pin.stored")) == ["infinity →"]
  tab.type("Second number", "0")
  tab.click("Divide")
  expect tab.count(css(".plot")) == 0 and tab.is_visible(css("#no-line"))
}

test "a large overflow gets no second line, and the figures give its input error" {
  tab = open_tab("/?a=200&op=multiply&b=3.3")
  expect tab.count(css(".plot")) == 1
  expect tab.texts(css("#ledger .input-error dd")) == ["−0.625"]
}

test "nor is there one for a true answer far past the largest number, when nothing overflows" {
  tab = open_tab("/?a=0&b=1&times=1000&precision=3")
  expect tab.count(css(".plot")) == 1 and tab.texts(css("#events strong")) == ["Stuck from step 17"]
  expect tab.texts(css("#ledger .input-error dd")) == ["−983"]
}

test "an arrow says 0 just when its error is 0" {
  tab = open_tab("/")
  for (query, input, operation) in [
    ("a=0.5&b=0.25", "input error: 0", "operation's error: 0"),
    ("a=1&op=divide&b=3", "input error: 0", "operation's error"),
    ("a=0.1&op=multiply&b=2", "input error", "operation's error: 0"),
    ("a=0.1&b=0.2", "input error", "operation's error"),
    ("a=200&b=100", "input error: 0", "operation's error"),

    // This input error is far too small to see, but it isn't 0.
    ("a=1.00000000000000000000000000001&b=1", "input error", "operation's error: 0"),
  ] {
    tab.visit("/?{query}")
    expect tab.texts(css("#close-up .arrow")) == [input, operation]
  }
}

// 1.1 is stored as 9/8, so the difference is 16/128. The true answer is 12.8/128.
test "the line takes in a true answer that's a few ticks away" {
  tab = open_tab("/?a=1.1&op=subtract&b=1&precision=3")
  expect tab.texts(css("#close-up td .exact"))
    == ["0.0859375", "0.09375", "0.1015625", "0.109375", "0.1171875", "0.125", "0.140625"]
  expect tab.count(css("#overview")) == 0
}

test "an underflow to −0 lands on the tick that both zeros share" {
  tab = open_tab("/?a=-0.015625&op=multiply&b=0.015625&precision=3")
  expect tab.texts(css("#close-up tbody tr")) == [
    "A −0.00390625 1 0000 010",
    "B −0.001953125 1 0000 001",
    "C −0 1 0000 000",
    "D 0.001953125 0 0000 001",
  ]
  expect tab.texts(css(".tick-label.chosen b")) == ["C"] and tab.texts(css("td .chosen")) == ["−0"]
}

// The 8% to the left of 0.8125 would hold 87 storable numbers, with zero among them.
test "the axis stops where its ticks do" {
  tab = open_tab("/?a=1&b=2&precision=3")
  for _ in 0..3 { tab.click("Zoom out") }
  expect tab.texts(css("#close-up td .exact")) == ["0.8125", "3", "11"]
  expect drawn_between(tab, ".axis") == (8, 92)
}

// 8.00047 is stored as 8, so the difference is 0. The true answer is 7.7 gaps above that.
test "a true answer that's just past the last tick gets a line with its own neighbors" {
  tab = open_tab("/?a=8.00047&op=subtract&b=8")
  for _ in 0..2 { tab.click("Zoom out") }
  expect tab.texts(css("#close-up td .exact")).last() == "0.00042724609375"
  expect tab.texts(css(".pin.true")) == ["true answer →", "true answer"]
}

// Four bits have 11 numbers, from −3 to 3.
test "with very few bits, zooming out stops once every number shows" {
  tab = open_tab("/?a=1&b=1&scale=2&precision=1")
  for _ in 0..3 { tab.click("Zoom out") }
  expect tab.count(css(".tick")) == 11 and tab.is_disabled("Zoom out")
  tab.click("Zoom in")
  expect tab.count(css(".tick")) == 9
}

// A line can also grow by just the room for an overflow, which moves its ticks and adds none.
fn stretch(tab: BrowserTab) -> (Int, List<Text?>) {
  count = tab.count(css("#close-up .tick"))
  (count, [1, count].map(n => tab.attribute(css("#close-up :nth-child({n} of .tick)"), "style")))
}

test "a zoom button that's on always changes the line, and the two retrace each other" {
  set_time_limit(120s)
  (scale, precision) = each((2, 1), (2, 2), (3, 1), (2, 3), (3, 2), (3, 3), (4, 2), (4, 3), (5, 10))
  tab = open_tab("/?a={each("0", "-1.5", "3")}&b=0&scale={scale}&precision={precision}")
  var seen: List<(Int, List<Text?>)> = [stretch(tab)]
  while tab.is_enabled("Zoom out") {
    tab.click("Zoom out")
    expect not seen.has(stretch(tab))
    seen.push(stretch(tab))
  }

  for earlier in reverse seen[..seen.size - 1] {
    tab.click("Zoom in")
    expect stretch(tab) == earlier
  }

  expect tab.is_disabled("Zoom in")
  tab.click("Show all")
  expect stretch(tab) == seen.last()
  tab.click("Zoom in")
  expect stretch(tab) == seen[seen.size - 2]
}

// The gap above −1 is half of the one below, which puts the answer well to the right.
test "the 0 after an arrow's name is on a small phone's screen" {
  tab = open_tab("/?a=-1&b=0")
  tab.resize(320, 640)
  label = tab.bounding_box(css("#close-up .operation-error span", text: "operation's error: 0"))
  expect label.x + label.width <= 320.0
}

// The labels that touch or cross their figure's sides. A second figure is as wide as the first.
fn stray_labels(tab: BrowserTab) -> List<Text> {
  figure = tab.bounding_box(css("#close-up"))
  labels = css(".pin span, .arrow span, .tick-label")
  var stray = List<Text>()
  for i, box in tab.bounding_boxes(labels) {
    if box.x <= figure.x + 1.0 or box.x + box.width >= figure.x + figure.width - 1.0 {
      stray.push(tab.texts(labels)[i])
    }
  }

  stray
}

test "the opening page's labels are inside its figure on a small phone" {
  tab = open_tab("/")
  tab.resize(320, 640)
  expect stray_labels(tab) == []
}

// With one bit of precision the gaps are at their most uneven, so these reach all along the line.
test "every label on the line is inside its figure on a small phone" {
  set_time_limit(5m)
  tab = open_tab("/")
  tab.resize(320, 640)
  tab.set_reduced_motion(true)
  sign = each("", "-")
  for size in ["0", "1", "1.2", "1.4", "1.5", "1.8", "128", "190"] {
    for rest in ["b=0", "b={sign}0.25", "op=subtract&b={sign}1", "op=multiply&b=1.5"] {
      tab.visit("/?a={sign}{size}&{rest}&precision=1")
      for _ in 0..2 {
        expect stray_labels(tab) == []
        tab.click("Zoom out")
      }
    }
  }
}

test "every label on the line is inside its figure on wider screens too" {
  set_time_limit(5m)
  tab = open_tab("/")
  tab.set_reduced_motion(true)
  for query in [
    "a=0.1&b=0.2", "a=-0.1&b=-0.2", "a=-1&b=0", "a=0.1&op=divide&b=0.7", "a=1.01&op=subtract&b=1",
    "a=200&op=multiply&b=3.3", "a=-255&b=-0.75",
  ] {
    tab.visit("/?{query}")
    for width in [320, 330, 345, 360, 390, 640, 820, 961, 1280] {
      tab.resize(width, 640)
      expect stray_labels(tab) == []
    }
  }
}
