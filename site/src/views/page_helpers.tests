// What the tests of more than one part of the page read from it, and the inputs that they share.
import test_tabs { BrowserTab, css }

// The bits of some sizes, as an address gives them.
pub const in_byte = "scale=4&precision=3"
pub const in_half = "scale=5&precision=10"
pub const in_float = "scale=8&precision=23"
pub const in_double = "scale=11&precision=52"

pub type OneDigit = Int where -9 <= it <= 9
pub type TwoDigits = Int where -99 <= it <= 99
pub type FewScaleBits = Int where 2 <= it <= 5
pub type FewPrecisionBits = Int where 1 <= it <= 4

// The computer's answer at the top of the page, with its marked digits in square brackets.
pub fn headline(tab: BrowserTab) -> Text {
  shown = tab.texts(css("#stored-answer .exact"))[0]
  if tab.count(css("#answer mark")) == 0 { return shown }
  marked = tab.texts(css("#answer mark")).join("")
  "{shown.strip_suffix(marked) else panic("the mark stops before the answer does")}[{marked}]"
}

// The computer's answer in the rows under the line, where it has no mark and no added zeros.
pub fn ledger_answer(tab: BrowserTab) -> Text { tab.texts(css("#ledger dd"))[4] }
