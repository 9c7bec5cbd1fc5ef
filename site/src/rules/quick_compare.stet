// Compares the sizes of two huge fractions exactly, and usually without multiplying them out.
import big { Nat }
import ./ratio { Ratio }

part proofs/quick_compare

// Fractions are compared by this many leading bits, in turn. The second is for the errors of a
// stuck answer, each of which can have one more bit in common with the one before.
const leading_bits = [64, 1100]

// Multiplying out two errors of thousands of digits at every step would double the time of a long
// run. So that's only done if they have different denominators, and the same leading bits.
pub fn is_smaller(a: Ratio, b: Ratio) -> Bool {
  claim result == (a.top().abs() * b.bottom() < b.top().abs() * a.bottom())

  if a.denominator == b.denominator {
    return a.numerator.magnitude.compare(b.numerator.magnitude) < 0
  }

  twos = max(a.rough_twos() else 0, b.rough_twos() else 0)
  for bits in leading_bits {
    order = whole_part(a, bits - twos).compare(whole_part(b, bits - twos))
    proof whole_parts_keep_order(a, b, bits - twos)
    proof whole_parts_keep_order(b, a, bits - twos)
    if order != 0 { return order < 0 }
  }

  a.abs().is_below(b.abs())
}

// The whole part of the number's size, after it's been doubled this many times.
fn whole_part(number: Ratio, twos: Int) -> Nat {
  claim result.value() == doubled(number.top().abs(), twos) / doubled(number.bottom(), -twos)

  top = number.numerator.magnitude.shl(max(twos, 0))
  (top.div_rem(number.denominator.shl(max(-twos, 0))) else never).quotient
}
