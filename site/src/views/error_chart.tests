import test_tabs { BrowserTab, css, open_tab }
import ./page_helpers { in_byte }

with test_tabs

// Where the browser has put the middle of each of these, to the nearest pixel.
fn middles(tab: BrowserTab, selector: Str) -> List<(F64, F64)> {
  tab.bounding_boxes(css("#chart {selector}"))
    .map(box => ((box.x + box.width / 2.0).round(), (box.y + box.height / 2.0).round()))
}

test "there's a chart only when Times is over 1" {
  tab = open_tab("/")
  expect tab.count(css("#build-up")) == 0
  tab.type("Times", "2")
  expect tab.count(css("#answer + #build-up .point")) == 2
}

test "ten tenths are above zero to step 4, on it at step 5, and then below it" {
  tab = open_tab("/?a=0&b=0.1&times=10&step=3")
  (points, zero) = (middles(tab, ".point"), middles(tab, ".zero-line")[0].1)
  sides = points.map(((_, y)) => if y < zero { "+" } else if y == zero { "0" } else { "−" })
  expect sides.join("") == "++++0−−−−−"
  expect middles(tab, ".zero-label")[0].1 == zero
  expect middles(tab, ".picked-point") == [points[2]]
  expect middles(tab, ".picked-line")[0].0 == points[2].0

  expect tab.texts(css("#chart .graph b")) == ["Total error", "Step"]
  expect tab.texts(css("#chart .end")) == ["+0.00078125", "−0.001953125"]
  expect tab.texts(css(".step-labels span")) == ["1", "2", "4", "6", "8", "10"]
  expect middles(tab, ".step-labels span")[2].0 == points[3].0
}

// In a byte, a third is stored as 11/32, and that divided by 3 as 15/128.
test "an error on the axis has a line over its repeating digits, or says about if it's long" {
  tab = open_tab("/?a=1&op=divide&b=3&precision=3&times=2")
  expect tab.texts(css("#chart .highest")) == ["+0.01041(6)"]
  expect tab.texts(css("#chart .cycle")) == ["6"]
  tab.visit("/?a=0&b=1e-999&times=1000")
  expect tab.texts(css("#chart .lowest")) == ["about −1.00 × 10⁻⁹⁹⁶"]
}

test "an error on the axis is exact up to 16 characters, with a minus and brackets but no plus" {
  tab = open_tab("/")
  for (query, end, label) in [
    ("a=0.49993896484375&b=0", "highest", "+0.00006103515625"),
    ("a=-0.49993896484375&b=0", "lowest", "about −6.10 × 10⁻⁵"),
    ("a=1&op=divide&b=7&{in_byte}", "lowest", "about −2.23 × 10⁻³"),
    ("a=1&op=divide&b=3", "lowest", "−0.0003255208(3)"),
  ] {
    tab.visit("/?{query}&times=2")
    expect tab.texts(css("#chart .{end}")) == [label]
  }

  expect tab.texts(css("#chart .lowest .cycle")) == ["3"]
}

test "the points are smaller from 41 steps on" {
  (times, radius) = each((40, "3.5"), (41, "1.5"))
  tab = open_tab("/?a=0&b=0.1&times={times}")
  expect tab.count(css("#chart .point[r='{radius}']")) == times
}

test "the caption says why a step has no point" {
  tab = open_tab("/")
  infinite = "because the computer's answer is infinite"
  for (query, points, reason) in [
    ("a=1&op=multiply&b=2&times=7", 7, ""),
    (
      "a=1&op=multiply&b=2&times=8",
      7,
      " Step 8 has no point, {infinite}, after an overflow at step 8, and so is its error.",
    ),
    (
      "a=1&op=multiply&b=2&times=10&step=7",
      7,
      " Steps 8 to 10 have no point, {infinite}, after an overflow at step 8, and so is its error.",
    ),
    ("a=1&op=divide&b=1e-9&times=3", 0, " No step has a point, {infinite}, and so is its error."),
    (
      "a=1&op=divide&b=0&times=3",
      0,
      " No step has a point, because there's no true answer to compare.",
    ),
    ("a=300&b=-300&times=3", 0, " No step has a point, because the computer's answer is NaN."),
  ] {
    tab.visit("/?{query}")
    expect tab.count(css("#chart .point")) == points and tab.count(css(".picked-line")) == 1
    expect tab.texts(css("#chart figcaption"))[0].ends_with("at the chosen step.{reason}")
  }
}

test "the chart's labels are inside its figure and apart, from 320 pixels up" {
  set_time_limit(120s)
  tab = open_tab("/?{each("a=0&b=1e-999&times=1000", "a=1&op=multiply&b=-1.1&times=10")}")
  for width in [320, 641, 961] {
    tab.resize(width, 640)
    figure = tab.bounding_box(css("#chart"))
    labels =
      tab.bounding_boxes(css("#chart :is(b, .zero-label, .step-labels span, .end, input, button)"))
    for box in labels {
      expect figure.x < box.x and box.x + box.width < figure.x + figure.width
      expect labels.count(other => other.overlaps(box)) == 1
    }

    expect not tab.overflows_horizontally(css("#chart"))
      and not tab.overflows_horizontally(css("html"))
  }
}

// Step 1's error is 0.00009765625 in size, and step 5's is only 4e-30 more.
test "the axis ends at the error that's farthest from zero, however near another is" {
  tab = open_tab("/?a=0.100000000000000000000000000001&op=subtract&b=1e-30&times=5")
  expect tab.texts(css("#chart .end")) == ["about 9.77 × 10⁻⁵", ""]
  tab.visit("/?a=-0.100000000000000000000000000001&op=add&b=1e-30&times=5")
  expect tab.texts(css("#chart .end")) == ["", "about −9.77 × 10⁻⁵"]
}

test "an error gets its end of the axis, however small it is beside the other end" {
  second = "588478287692501321609605258425718726509595822918503235584"
  tab = open_tab("/?a=797e-171&op=multiply&b={second}&times=10&scale=11&precision=12")
  expect tab.texts(css("#chart .end")) == ["about 8.76 × 10²⁸¹", "about −3.26 × 10⁻⁶⁰"]
}
