import test_tabs { BrowserTab, css, open_tab }
import url
import ../rules/operation { Operation }

with test_tabs

fn notices(tab: BrowserTab) -> List<Text> { tab.texts(css("#link-notice p")) }

const wrong_operation = "This link's operation isn't allowed. "
  + "It has to be add, subtract, multiply or divide, so the numbers were added."

const wrong_scale =
  "This link's scale isn't allowed. It has to be from 2 to 11 bits, so 4 are used."

const wrong_precision =
  "This link's precision isn't allowed. " + "It has to be from 1 to 52 bits, so 8 are used."

test "a link's precision that isn't allowed is named above the answer, until a size is chosen" {
  tab = open_tab("/?scale=11&precision=53")
  expect tab.texts(css("#stored-answer")) == ["0.30078125"] and notices(tab) == [wrong_precision]
  expect tab.count(css("#link-notice + #answer")) == 1
  tab.click("Double")
  expect notices(tab) == []
  tab.reload()
  expect notices(tab) == [] and tab.value("Precision") == "52"
}

test "each slip in a link is named, even if there's no answer to show" {
  tab = open_tab("/?a=1&op=div&b=3")
  expect tab.texts(css("#stored-answer")) == ["4"] and notices(tab) == [wrong_operation]
  tab.visit("/?scale=99&precision=0&op=power")
  expect notices(tab) == [wrong_operation, wrong_scale, wrong_precision]
  tab.visit("/?a=oops&scale=")
  expect notices(tab) == [wrong_scale]
}

test "a link without a slip gets no notice, and nor does any example" {
  tab = open_tab("/")
  for query in ["", "a=1&op=divide&b=3&scale=2&precision=52", "times=3&step=9", "times=0"] {
    tab.visit("/?{query}")
    expect tab.count(css("#link-notice")) == 0
  }

  tab.visit("/?op=div")
  for title in tab.texts(css("nav a")) {
    tab.click(title)
    expect tab.count(css("#link-notice")) == 0
  }
}

test "if a link gives a setting twice, the first counts" {
  tab = open_tab("/?scale=5&scale=99")
  expect tab.value("Scale") == "5" and notices(tab) == []
  tab.visit("/?scale=99&scale=5")
  expect tab.value("Scale") == "4" and notices(tab) == [wrong_scale]
}

// Ways to write a setting in a link. Most of them are slips, for some settings at least.
type Spelling = plain | padded | left_out | empty | spaced | decimal | capital | shortened
type NearBits = Int where -1 <= it <= 54

fn parameter(name: Str, value: Str, spelling: Spelling) -> Text {
  match spelling {
    :plain => "&{name}={value}"
    :padded => "&{name}=%2B0{value}"
    :left_out => ""
    :empty => "&{name}"
    :spaced => "&{name}=%20{value}"
    :decimal => "&{name}={value}.0"
    :capital => "&{name}={value.upper_ascii()}"
    :shortened => "&{name}={value.first_bytes(3)}"
  }
}

// What the controls show, in the words of an address.
fn settings(tab: BrowserTab) -> List<Text> {
  operation = tab.name_of(css(".segmented [aria-pressed=true]")).lower_ascii()
  [operation, tab.value("Scale"), tab.value("Precision")]
}

test "a link's setting is named just when the page uses another" (
  op: (Operation, Spelling),
  scale: (NearBits, Spelling),
  precision: (NearBits, Spelling),
) {
  set_time_limit(5m)
  query = "a=0{parameter("op", op.0.name, op.1)}"
    + parameter("scale", "{scale.0 / 4}", scale.1)
    + parameter("precision", "{precision.0}", precision.1)
  tab = open_tab("/?{query}")
  used = settings(tab)
  for i, (name, notice) in [
    ("op", wrong_operation),
    ("scale", wrong_scale),
    ("precision", wrong_precision),
  ] {
    asked = url.find_param(query, name) else used[i]
    is_followed = asked == used[i] or asked.to_int() is some(bits) and "{bits}" == used[i]
    expect notices(tab).has(notice) == not is_followed
  }
}

test "any change to a link's calculation takes its notice away for good, and loses nothing" {
  set_time_limit(120s)
  tab = open_tab("/?a=1&op=div&b=3&times=3&step=2&scale=99&precision=53")
  (control, typed) = each(
    ("First number", "1e+1"),
    ("Second number", "oops &"),
    ("Times", "4"),
    ("Scale", "5"),
    ("Precision", "9"),
    ("Divide", ""),
    ("Byte", ""),
  )

  expect notices(tab).size == 3
  if typed.is_empty() { tab.click(control) } else { tab.type(control, typed) }
  expect notices(tab) == [] and (typed.is_empty() or tab.value(control) == typed)
  expect tab.is_visible("Step 2 of 3") == (control is not "Times" | "Second number")
  changed = tab.screen()
  tab.reload()
  expect tab.screen() == changed
}

test "a link's notice lasts while its calculation does, and comes back with it" {
  tab = open_tab("/?a=1&op=div&b=3&times=3")
  tab.click("Previous step")
  tab.click("Zoom out")
  tab.click("Lesson")
  expect notices(tab) == [wrong_operation]
  tab.reload()
  expect notices(tab) == [wrong_operation]
  tab.click("A third")
  tab.back()
  expect notices(tab) == [wrong_operation] and tab.is_visible("Step 2 of 3")
  tab.type("First number", "2")
  tab.type("First number", "1")
  expect notices(tab) == []
}

test "choosing a tab leaves a link's notice up" {
  tab = open_tab("/?op=div")
  tab.click("second number")
  expect tab.texts(css("#worth dd"))[0] == "0.2001953125" and notices(tab) == [wrong_operation]
}
