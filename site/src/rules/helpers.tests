// Short ways to write numbers and formats in the tests.
import ./calculation { Calculation }
import ./float { Float, Format }
import ./notation
import ./operation { Operation }
import ./ratio { Ratio }
import ./rounding
import ./run { Run, Times }
import ./typed { Typed }

pub fn fraction(top: Int, bottom: Int) -> Ratio { quotient(Ratio.whole(top), Ratio.whole(bottom)) }

fn quotient(top: Ratio, bottom: Ratio) -> Ratio {
  top.divided_by(bottom) else panic("the test divided by zero")
}

pub fn number(text: Str) -> Ratio { entry(text).value }

fn entry(text: Str) -> Typed {
  typed.parse(text) catch _ { panic("the test's number is misspelled") }
}

// Reads a number as the page shows it, which may be as in 0.1(6) or 1/29.
pub fn read_shown(text: Str) -> Ratio {
  if text.strip_prefix("−") is some(size) { return read_shown(size).negated() }
  if text.cut('/') is (top, some(bottom)) { return quotient(number(top), number(bottom)) }
  (start, some(rest)) = text.cut('(') else return number(text)

  cycle = rest.strip_suffix(")") else panic("the bracket isn't closed")
  places = start.cut('.').1 else panic("digits only repeat after a point")
  number(start)
    .plus(quotient(number(cycle), number("9".repeat(cycle.size) + "0".repeat(places.size))))
}

// Reads a rounded number, which may be as in 4.44 × 10⁻¹⁷.
pub fn read_rough(shown: Str) -> Ratio {
  var plain = shown.replace(" × 10", "e").replace("⁻", "-")
  for digit, raised in notation.raised_digits { plain = plain.replace(raised, "{digit}") }
  number(plain)
}

// These are sizes that the page offers.
pub const byte = Format { scale_bits: 4, precision_bits: 3 }
pub const lesson = Format { scale_bits: 4, precision_bits: 8 }
pub const half = Format { scale_bits: 5, precision_bits: 10 }
pub const double = Format { scale_bits: 11, precision_bits: 52 }

// What a number is stored as when it's typed like this.
pub fn stored(text: Str, format: Format = byte) -> Float {
  found = entry(text)
  rounding.round(found.value, format, is_zero_negative: found.has_minus).stored
}

pub fn bits(float: Float) -> Text {
  "{float.sign_bit()} {float.scale_bits()} {float.precision_bits()}"
}

// Repeats a sum that's written as in "0.1 + 0.2".
pub fn run_of(sum: Str, times: Times, format: Format = byte) -> Run {
  [first, symbol, second] = sum.words().list() else panic("the test's sum is misspelled")
  operation = Operation.all.first_where(it => it.symbol == symbol) else panic("no such operation")
  Run(entry(first), operation, entry(second), format, times)
}

pub fn work_out(sum: Str, times: Times = 1, format: Format = byte) -> Calculation {
  calculation.at_step(run_of(sum, times, format: format), times)
}
