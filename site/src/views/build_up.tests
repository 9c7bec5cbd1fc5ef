import test_tabs { BrowserTab, css, open_tab }

with test_tabs

fn chosen(tab: BrowserTab) -> Text { tab.texts(css("#which-step"))[0] }

test "a chosen step is shown and kept in the address, until Times is set" {
  tab = open_tab("/?a=0&b=0.1&times=10")
  expect tab.value("Step") == "10"
  tab.type("Step", "3")
  for _ in 0..2 {
    expect chosen(tab) == "Step 3 of 10" and tab.value("Step") == "3"
    expect tab.texts(css("#answer dd")) == ["0.3", "0.30078125", "0.301"]
      and tab.count(css("#tie")) == 1
    tab.reload()
  }

  tab.type("Times", "12")
  expect chosen(tab) == "Step 12 of 12" and tab.value("Step") == "12"
}

test "the line and the result's working are for the chosen step" {
  tab = open_tab("/?a=0&b=0.1&times=10&step=3")
  expect tab.texts(css("#close-up td .chosen")) == ["0.30078125"] and tab.count(css("#tie")) == 1
  tab.click("sum")
  expect tab.texts(css("#worth .exact")) == ["0.30078125", "+0.00048828125"]
  tab.click("first number")
  expect tab.texts(css("#worth .exact")) == ["0", "0"]
}

test "the buttons go one step at a time, and stop at the ends with the focus still on them" {
  tab = open_tab("/?times=3")
  for (label, steps) in [("Previous step", [2, 1, 1]), ("Next step", [2, 3, 3])] {
    tab.focus(label)
    for step in steps {
      tab.press("enter")
      expect chosen(tab) == "Step {step} of 3" and tab.is_focused(label)
    }

    expect tab.attribute(label, "aria-disabled") == "true"
  }
}

test "a click on the chart chooses the nearest step" {
  tab = open_tab("/?a=0&b=0.1&times=10")
  tab.resize(1280, 1000)
  width = tab.bounding_box(css("#chart .area")).width
  for (ninths, step) in [(0.1, 1), (2.4, 3), (2.6, 4), (8.9, 10)] {
    tab.point_at(css("#chart .area"), width * ninths / 9.0, 40.0)
    tab.pointer_down()
    tab.pointer_up()
    expect chosen(tab) == "Step {step} of 10"
  }
}

// Between these steps the answer gains or loses a named event, a verdict, or many lines of digits.
test "the slider stays where it is on the screen, however the answer above it changes" {
  set_time_limit(5m)
  query = each(
    "a=0&b=0.1&times=554&step=552",
    "a=1&op=multiply&b=2&times=9&step=8",
    "a=1&op=multiply&b=1.0001&times=300",
  )
  tab = open_tab("/?{query}")
  (width, height) = each((320, 640), (1280, 720), (1280, 2400))
  tab.resize(width, height)
  tab.focus("Step")
  before = tab.bounding_box("Step")
  var seen = Set<Text>()
  for key in ["right", "left", "left", "home", "right", "end", "home"] {
    tab.press(key)
    seen.add(chosen(tab))
    expect (tab.bounding_box("Step").y - before.y).abs() < 2.0 and tab.is_focused("Step")
  }

  expect seen.size >= 5
}

test "the gap that holds the controls in place closes when the run changes" {
  tab = open_tab("/?a=1&op=multiply&b=2&times=8")
  tab.resize(1280, 1000)
  tab.click("Previous step")
  expect tab.attribute(css("#build-up"), "style")?.contains(": 0px") == false
  tab.type("First number", "0.5")
  expect tab.attribute(css("#build-up"), "style")?.contains(": 0px") == true
}
