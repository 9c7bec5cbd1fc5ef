// Short ways to write numbers in the tests.
import ./ratio { Ratio }
import ./typed

pub fn fraction(top: Int, bottom: Int) -> Ratio {
  Ratio.whole(top).divided_by(Ratio.whole(bottom)) else panic("the test divided by zero")
}

pub fn number(text: Str) -> Ratio {
  typed.parse(text).value catch _ { panic("the test's number is misspelled") }
}
