import ./float { Format }
import ./helpers { double, fraction, half, number }

fn from_bits(bits: u64, format: Format) -> Float {
  Float {
    format,
    is_negative: (bits >> (format.total_bits() - 1)) == 1,
    scale: Int((bits >> format.precision_bits) & u64(format.special_scale())),
    fraction: Int(bits % u64(format.fraction_count())),
  }
}

fn on_this_machine(operation: Operation, left: F64, right: F64) -> F64 {
  match operation {
    :add => left + right
    :subtract => left - right
    :multiply => left * right
    :divide => left / right
  }
}

fn is_same(ours: Float, theirs: Float) -> Bool {
  ours == theirs or ours.is_nan() and theirs.is_nan()
}

fn doubles_agree(operation: Operation, left: F64, right: F64) -> Bool {
  ours = operation.perform(from_bits(left.bits(), double), from_bits(right.bits(), double))
  is_same(ours.stored(), from_bits(on_this_machine(operation, left, right).bits(), double))
}

test "doubles agree with this machine at the edges, down to the sign of a zero" {
  sizes = [
    0.0, 5e-324, 2.2250738585072014e-308, 0.1, 0.2, 0.5, 3.0, 1.7976931348623157e308,
    F64.infinity(),
  ]
  edges = sizes.map(size => size) + sizes.map(size => -size)
  for left in edges {
    for right in edges {
      expect Operation.all.all(operation => doubles_agree(operation, left, right))
    }
  }
}

test "any two doubles agree with this machine" (operation: Operation, left: u64, right: u64) {
  expect doubles_agree(operation, F64.from_bits(left), F64.from_bits(right))
}

// Each wider format has over twice the digits, so rounding through it gives the same answer.
test "any two halves agree with this machine" (operation: Operation, left: u16, right: u16) {
  wide = on_this_machine(operation, F64(F32.from_half_bits(left)), F64(F32.from_half_bits(right)))
  ours = operation.perform(from_bits(left, half), from_bits(right, half))
  expect is_same(ours.stored(), from_bits(F32(wide).half_bits(), half))
}

type FewTimes = Int where 1 <= it <= 30

test "exact steps that are taken at once give what they do one at a time" (
  operation: Operation,
  a: i16,
  b: i16,
  times: FewTimes,
) {
  (left, right) = (fraction(a, 100), fraction(b, 1000))
  var slowly: Ratio? = left
  for _ in 0..times {
    if slowly is some(last) { slowly = operation.exactly(last, right) }
  }

  match (operation.repeated(left, right, times), slowly) {
    (some(at_once), some(expected)) => expect at_once.equals(expected)
    (at_once, expected) => expect at_once is none and expected is none
  }
}

test "zeros at the end of a number don't lengthen its powers" {
  one = number("1.{"0".repeat(1099)}")
  expect Operation.multiply.repeated(Ratio.whole(3), one, 1000) == Ratio.whole(3)
}
