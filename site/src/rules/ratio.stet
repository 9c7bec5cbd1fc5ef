// Exact fractions of any size. All of the page's arithmetic is done in these, so that it never adds
// a rounding error of its own.
import big { Integer, Nat }

// A Ratio isn't kept in lowest terms, so compare two with `equals` and not with `==`.
pub type Ratio { pub readonly numerator: Integer, pub readonly denominator: Nat }
  claim @denominator.value() > 0

pub spec fn Ratio.top(self) -> Int { @numerator.value() }
pub spec fn Ratio.bottom(self) -> Int { @denominator.value() }

// Whether this is the same number as `top / bottom`.
pub spec fn Ratio.is_worth(self, top: Int, bottom: Int) -> Bool {
  bottom != 0 and @top() * bottom == top * @bottom()
}

pub fn Ratio.new(numerator: Integer, denominator: Nat) -> Ratio {
  proved require denominator.value() > 0

  Ratio { numerator, denominator }
}

pub fn Ratio.whole(number: Int) -> Ratio { Ratio(Integer.from_int(number), Nat.from_u64(1)) }

pub fn Ratio.is_zero(self) -> Bool { @numerator.is_zero() }
pub fn Ratio.is_negative(self) -> Bool { @numerator.compare(Integer.from_int(0)) < 0 }
pub fn Ratio.negated(self) -> Ratio { Ratio(@numerator.neg(), @denominator) }
pub fn Ratio.abs(self) -> Ratio { Ratio(@numerator.abs(), @denominator) }

pub fn Ratio.plus(self, other: Ratio) -> Ratio {
  claim result.top() == @top() * other.bottom() + other.top() * @bottom()
  claim result.bottom() == @bottom() * other.bottom()

  left = @numerator.mul(other.denominator.to_integer())
  right = other.numerator.mul(@denominator.to_integer())
  Ratio(left.add(right), @denominator.mul(other.denominator))
}

pub fn Ratio.minus(self, other: Ratio) -> Ratio {
  claim result.top() == @top() * other.bottom() - other.top() * @bottom()
  claim result.bottom() == @bottom() * other.bottom()

  @plus(other.negated())
}

pub fn Ratio.times(self, other: Ratio) -> Ratio {
  claim result.top() == @top() * other.top()
  claim result.bottom() == @bottom() * other.bottom()

  Ratio(@numerator.mul(other.numerator), @denominator.mul(other.denominator))
}

pub fn Ratio.divided_by(self, other: Ratio) -> Ratio? {
  claim (result is none) == (other.top() == 0)
  claim if result is some(quotient) {
    quotient.is_worth(@top() * other.bottom(), @bottom() * other.top())
  }

  if other.is_zero() { return none }
  flipped = Integer.from_sign_and_magnitude(other.is_negative(), other.denominator)
  @times(Ratio(flipped, other.numerator.magnitude))
}

pub fn Ratio.power(self, exponent: Size) -> Ratio {
  claim result.top() == big.power(@top(), exponent)
  claim result.bottom() == big.power(@bottom(), exponent)

  Ratio(@numerator.pow(exponent), @denominator.pow(exponent))
}

// Returns this number times `base` to the power `exponent`, which may be negative.
pub fn Ratio.scaled(self, base: u64, exponent: Int) -> Ratio {
  require base > 0
  claim result.top() == @top() * big.power(base, max(exponent, 0))
  claim result.bottom() == @bottom() * big.power(base, max(-exponent, 0))

  factor = Nat.from_u64(base).pow(exponent.abs())
  if exponent < 0 { return Ratio(@numerator, @denominator.mul(factor)) }
  Ratio(@numerator.mul(factor.to_integer()), @denominator)
}

pub fn Ratio.equals(self, other: Ratio) -> Bool {
  claim result == @is_worth(other.top(), other.bottom())

  @minus(other).is_zero()
}

pub fn Ratio.is_below(self, other: Ratio) -> Bool {
  claim result == (@top() * other.bottom() < other.top() * @bottom())

  @minus(other).is_negative()
}

// This is only approximate, so it's for placing things on the screen and never for showing.
pub fn Ratio.to_float(self) -> F64 {
  too_far = if @is_negative() { -F64.infinity() } else { F64.infinity() }
  @numerator.divide_to_float(@denominator.to_integer()) else too_far
}

// The power of 2 of the first binary digit, or one more than that. Zero has none.
pub fn Ratio.rough_twos(self) -> Int? {
  if @is_zero() { return none }
  @numerator.magnitude.bit_length() - @denominator.bit_length()
}

pub fn Ratio.in_lowest_terms(self) -> Ratio {
  claim result.is_worth(@top(), @bottom())

  common = @numerator.magnitude.gcd(@denominator)
  top = @numerator.magnitude.div_rem(common) else return self
  bottom = @denominator.div_rem(common) else return self

  // The library's gcd isn't proved, so the claim rests on this check.
  if not top.remainder.is_zero() or not bottom.remainder.is_zero() { return self }
  Ratio(Integer.from_sign_and_magnitude(@is_negative(), top.quotient), bottom.quotient)
}
