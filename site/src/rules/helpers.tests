// Short ways to write numbers and formats in the tests.
import ./calculation { Calculation }
import ./float { Float, Format }
import ./operation { Operation }
import ./ratio { Ratio }
import ./typed { Typed }

pub fn fraction(top: Int, bottom: Int) -> Ratio {
  Ratio.whole(top).divided_by(Ratio.whole(bottom)) else panic("the test divided by zero")
}

pub fn number(text: Str) -> Ratio { entry(text).value }

fn entry(text: Str) -> Typed {
  typed.parse(text) catch _ { panic("the test's number is misspelled") }
}

pub const tiny = Format { scale_bits: 4, precision_bits: 3 }
pub const double = Format { scale_bits: 11, precision_bits: 52 }

pub fn bits(float: Float) -> Text {
  "{float.sign_bit()} {float.scale_bits()} {float.precision_bits()}"
}

// Works out a sum that's written as in "0.1 + 0.2".
pub fn work_out(sum: Str, format: Format = tiny) -> Calculation {
  [first, symbol, second] = sum.words().list() else panic("the test's sum is misspelled")
  operation = Operation.all.first_where(it => it.symbol == symbol) else panic("no such operation")
  calculation.calculate(entry(first), operation, entry(second), format)
}
