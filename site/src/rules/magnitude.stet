// Finds exactly where a number's first nonzero digit is, as a power of ten.
import big
import ./ratio { Ratio }

part proofs/magnitude

// Whether the size of `top / bottom` is at least ten to this power.
pub spec fn reaches(top: Int, bottom: Int, tens: Int) -> Bool {
  top.abs() * big.power(10, max(-tens, 0)) >= bottom * big.power(10, max(tens, 0))
}

// That's 2 for 999, and -2 for 0.05. Zero has no such digit, and gets 0.
pub fn of(number: Ratio) -> Int {
  claim if number.top() != 0 {
    reaches(number.top(), number.bottom(), result)
      and not reaches(number.top(), number.bottom(), result + 1)
  }

  if number.is_zero() { return 0 }

  guess = number.numerator.magnitude.decimal().size - number.denominator.decimal().size
  proof lengths_give_size(number.top().abs(), number.bottom(), guess)
  if number.abs().is_below(Ratio.whole(1).scaled(10, guess)) { guess - 1 } else { guess }
}
