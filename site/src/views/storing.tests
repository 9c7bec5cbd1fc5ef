import test_tabs { BrowserTab, css, open_tab }

with test_tabs

fn bits(tab: BrowserTab) -> Text { tab.texts(css("#packed .cells span")).join("") }

test "a tenth is followed from its digits to its bits" {
  tab = open_tab("/")
  expect tab.texts(css("#chain .exact")) == ["0.1", "0.2", "0.4", "0.8", "1.6"]
  expect tab.texts(css("#chain small"))[0] == "×2 →"
  expect tab.has_text(css("#explanation"), "That takes 4 doublings.")
  expect tab.texts(css("#scaled")) == ["So it's 1.6 × 2⁻⁴."]
  expect tab.texts(css("#doublings .exact"))[..8]
    == ["0.6", "1.2", "0.2", "0.4", "0.4", "0.8", "0.8", "1.6"]
  expect tab.texts(css("#doublings b")).join("") == "10011001"
  expect tab.has_text(css("#ending"), "Doubling #5 is the same as #1,")
  expect tab.texts(css(".twin small")) == ["#1", "#5"]
  expect not tab.has_text(css("#explanation"), "The minus sign gets a bit of its own")
  expect tab.texts(css("#decision > *")) == ["0.6", "That's more than half, so round up."]
  expect tab.texts(css(".candidate")) == [
    "Down binary 1.10011001 × 2⁻⁴ = 0.099853515625",
    "Up · chosen binary 1.10011010 × 2⁻⁴ = 0.10009765625",
  ]
  expect bits(tab) == "0001110011010"
  expect tab.texts(css("#packed .one")).join("") == "111111"
  expect tab.name_of(css("#packed .scale .cells")) == "Scale: 0011"
  expect tab.texts(css("#packed small")) == ["plus", "−4 + 7 = 3", "the digits after “1.”"]
  expect tab.texts(css("#worth dd")) == ["0.10009765625", "+0.00009765625"]
}

test "the needle points at what was left over" {
  tab = open_tab("/")
  (gauge, needle) = (tab.bounding_box(css("#gauge")), tab.bounding_box(css(".needle")))
  expect ((needle.x + needle.width / 2.0 - gauge.x) / gauge.width).to_fixed(2) == "0.60"
}

test "each tab follows its own number, and stays chosen while one is retyped" {
  tab = open_tab("/")
  tab.click("second number")
  expect tab.texts(css("#worth dd")) == ["0.2001953125", "+0.0001953125"]
  tab.click("sum")
  tab.type("First number", "")
  tab.type("First number", "0.1")
  expect tab.has_text(css("#decision"), "That's a tie, so round up")
  expect tab.texts(css("#worth dd")) == ["0.30078125", "+0.00048828125"]
}

test "a negative tie is rounded with its sign set aside" {
  tab = open_tab("/?a=-17&precision=3")
  expect tab.texts(css("#chain .exact")) == ["17", "8.5", "4.25", "2.125", "1.0625"]
  expect tab.has_text(css("#explanation"), "That takes 4 halvings.")
  expect tab.texts(css("#chain small"))[0] == "÷2 →"
  expect tab.texts(css("#packed small"))[..2] == ["minus", "4 + 7 = 11"]
  expect tab.has_text(css("#decision"), "That's a tie, so round down")
  expect bits(tab) == "11011000" and tab.texts(css("#worth dd")) == ["−16", "+1"]
}

test "a long run of doublings can be shown in full" {
  tab = open_tab("/?scale=11&precision=52")
  expect tab.count(css("#doublings li")) == 16
  tab.click("Show all 52 doublings")
  expect tab.texts(css("#doublings b")).join("") == "1001".repeat(13)
}

test "numbers at and past the ends of the scale are explained" {
  tab = open_tab("/?a=0.0005&op=divide&b=0&precision=3")
  expect tab.texts(css(".candidate.chosen")) == ["Down · chosen binary 0.000 × 2⁻⁶ = 0"]
  expect tab.has_text(css("#decision"), "less than half, so round down")
  expect tab.has_text(css("#explanation"), "still below 1 at the lowest scale")
  expect tab.texts(css("#packed small")) == ["plus", "all zeros means 2⁻⁶", "the digits after “0.”"]

  tab.type("First number", "250")
  expect tab.texts(css(".candidate.chosen"))
    == ["Up · chosen binary 1.000 × 2⁸ = 256, which is past the largest scale and overflows"]
  tab.type("First number", "1000")
  expect tab.texts(css("#explanation h3")) == ["Run out of scale", "Store the bits"]
  expect tab.texts(css("#worth dd")) == ["∞", "Infinite"]

  tab.click("second number")
  expect bits(tab) == "00000000"
  tab.click("quotient")
  expect tab.texts(css("#explanation h3")) == ["Store a special pattern"]
    and bits(tab) == "01111000"
}

// 0.9999 lies between 511/512 and 1, which has the next scale.
test "each neighbor has its own scale when rounding up carries" {
  tab = open_tab("/?a=0.9999")
  expect tab.texts(css("#scaled")) == ["So it's 1.9998 × 2⁻¹."]
  expect tab.texts(css(".candidate"))
    == ["Down binary 1.11111111 × 2⁻¹ = 0.998046875", "Up · chosen binary 1.00000000 × 2⁰ = 1"]
  expect bits(tab) == "0011100000000"
}

// 0.015 lies between 7/512 and 8/512, which is the first number to start with a 1.
test "each neighbor has its own leading digit, and no sign" {
  tab = open_tab("/?a=-0.015&precision=3")
  expect tab.has_text(css("#explanation"), "The minus sign gets a bit of its own")
  expect tab.has_text(css("#explanation"), "still below 1 at the lowest scale")
  expect tab.texts(css(".candidate"))
    == ["Down binary 0.111 × 2⁻⁶ = 0.013671875", "Up · chosen binary 1.000 × 2⁻⁶ = 0.015625"]
  expect tab.has_text(css("#explanation"), "isn't stored. The scale's power has 7 added to it,")
  expect bits(tab) == "10001000"
}

test "a number that fits has no neighbors to choose between" {
  tab = open_tab("/?a=1.25")
  expect tab.has_text(css("#explanation"), "already at least 1 and below 2")
  expect tab.texts(css("#doublings li")) == ["#1 0.25 × 2 = 0.5 0", "#2 0.5 × 2 = 1 1"]
  expect tab.texts(css("#ending"))
    == ["Nothing is left after the point, so any further digits are 0."]
  expect tab.texts(css("#decision")) == ["The number fits exactly, so there's nothing to round."]
  expect tab.count(css(".candidate")) == 0

  tab.type("Precision", "1")
  expect tab.texts(css("#ending"))
    == ["Something is still left over, but there's only room for 1 digit."]
  expect tab.count(css(".candidate")) == 2
}

test "the way to the scale is counted, whether it's short or long" {
  tab = open_tab("/")
  for (typed, sentence, between) in [
    ("0.75", "That takes 1 doubling.", "×2 →"),
    ("3", "That takes 1 halving.", "÷2 →"),
    ("1000", "That takes 9 halvings.", "÷2 → ÷2 → ÷2 → (4 more) ÷2 → ÷2 → ÷2 →"),
  ] {
    tab.visit("/?a={typed}&scale=5")
    expect tab.has_text(css("#explanation"), sentence)
    expect tab.texts(css("#chain small")).join(" ") == between
  }
}

test "a zero, an infinity and a NaN each have their own notes, and no leading 1" {
  tab = open_tab("/?a=-0&op=multiply&b=1000")
  expect tab.texts(css("#explanation h3")) == ["Store the bits"]
    and tab.count(css("#explanation p")) == 0
  expect tab.texts(css("#worth dd")) == ["−0", "0"]

  tab.click("second number")
  expect tab.texts(css("#explanation p"))
    == ["The largest scale that these bits have is 2⁷. This number needs more, so it overflows."]
  expect tab.texts(css("#packed small"))
    == ["plus", "all ones is special", "all zeros means infinity"]

  tab.click("product")
  expect tab.texts(css("#packed small"))
    == ["unused", "all ones is special", "anything but all zeros means NaN"]
}
