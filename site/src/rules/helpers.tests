// Short ways to write numbers and formats in the tests.
import ./float { Float, Format }
import ./ratio { Ratio }
import ./typed

pub fn fraction(top: Int, bottom: Int) -> Ratio {
  Ratio.whole(top).divided_by(Ratio.whole(bottom)) else panic("the test divided by zero")
}

pub fn number(text: Str) -> Ratio {
  typed.parse(text).value catch _ { panic("the test's number is misspelled") }
}

pub const tiny = Format { scale_bits: 4, precision_bits: 3 }
pub const double = Format { scale_bits: 11, precision_bits: 52 }

pub fn bits(float: Float) -> Text {
  "{float.sign_bit()} {float.scale_bits()} {float.precision_bits()}"
}
