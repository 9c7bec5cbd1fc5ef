part of doubling

// Doubling `start` this many times gives the whole number `digits`, with `leftover` after the
// point.
spec fn expands_to(start: Ratio, count: Int, digits: Int, leftover: Ratio) -> Bool {
  leftover.bottom() == start.bottom()
    and 0 <= leftover.top() < leftover.bottom()
    and start.top() * big.power(2, count) == digits * start.bottom() + leftover.top()
}

// Once nothing is left over, every further digit is 0.
proof fn zeros_follow(start: Ratio, count: Int, precision: Int, digits: Int, leftover: Ratio) {
  require expands_to(start, count, digits, leftover)
  require count == precision or 0 <= count < precision and leftover.top() == 0
  claim expands_to(start, precision, digits * big.power(2, precision - count), leftover)

  if count < precision { big.exponents_add(2, count, precision - count) }
}

proof fn worth_the_same(number: Ratio, a: Int, b: Int, c: Int, d: Int) {
  require number.is_worth(a, b), d != 0, a * d == c * b
  claim number.is_worth(c, d)
}

proof fn lowest_terms_keep_the_shift(
  size: Ratio,
  lowest: Ratio,
  shifted: Ratio,
  scaled: Ratio,
  twos: Int,
) {
  require lowest.is_worth(size.top(), size.bottom()), is_shifted(shifted, lowest, twos)
  require scaled.is_worth(shifted.top(), shifted.bottom())
  claim is_shifted(scaled, size, twos)

  spec up = big.power(2, max(twos, 0))
  spec down = big.power(2, max(-twos, 0))
  worth_the_same(
    shifted,
    lowest.top() * up,
    lowest.bottom() * down,
    size.top() * up,
    size.bottom() * down,
  )
}

// A number's digits without their point. That counts it in gaps, each as wide as the one after it.
spec fn in_gaps(float: Float) -> Int {
  float.leading_digit() * big.power(2, float.format.precision_bits) + float.fraction
}

spec fn gap_after(float: Float) -> Int { big.power(2, max(float.scale, 1) - 1) }

proof fn sizes_in_gaps(inner: Float) {
  spec per_scale = big.power(2, inner.format.precision_bits)

  require inner.is_finite()

  claim inner.size() == in_gaps(inner) * gap_after(inner)
  claim inner.next().size() == (in_gaps(inner) + 1) * gap_after(inner)
  claim inner.fraction < per_scale
  claim if inner.next().is_infinite() { in_gaps(inner) + 1 == 2 * per_scale }

  big.power_of_two_is_shift(inner.format.precision_bits)
}

// Moving the scaled number's point past all of the precision counts it in gaps too.
proof fn scaled_in_gaps(rounding: Rounding, scaled: Ratio) {
  spec format = rounding.inner.format
  spec exponent = rounding.inner.exponent()

  require is_shifted(scaled, rounding.exact.abs(), -exponent)

  claim scaled.top() * big.power(2, format.precision_bits)
      * (gap_after(rounding.inner) * rounding.exact.bottom())
    == rounding.reach() * scaled.bottom()

  spec gap_twos = max(rounding.inner.scale, 1) - 1

  // Both sides count the doublings from one unit up to 2 to the exponent.
  prove format.precision_bits + gap_twos == format.unit_halvings() + exponent
  prove rounding.reach() == rounding.exact.abs().top() * big.power(2, format.unit_halvings())
  big.exponents_add(2, format.precision_bits, gap_twos)
  big.exponents_add(2, format.unit_halvings(), max(exponent, 0))
  big.exponents_add(2, format.precision_bits + gap_twos, max(-exponent, 0))

  spec per_scale = big.power(2, format.precision_bits)
  spec up = big.power(2, max(-exponent, 0))
  spec down = big.power(2, max(exponent, 0))
  prove per_scale * gap_after(rounding.inner) * up == big.power(2, format.unit_halvings()) * down
  worth_the_same(
    scaled,
    rounding.exact.abs().top() * up,
    rounding.exact.bottom() * down,
    rounding.reach(),
    per_scale * gap_after(rounding.inner) * rounding.exact.bottom(),
  )
}

// Two equal fractions are on the same side of any number of halves.
proof fn same_side(a: Int, b: Int, c: Int, d: Int, halves: Int) {
  require b > 0, d > 0, a * d == c * b
  claim (2 * a < halves * b) == (2 * c < halves * d)
  claim (2 * a == halves * b) == (2 * c == halves * d)
}

// This is `is_placed`, measured in gaps.
proof fn placed_in_gaps(rounding: Rounding, scaled: Ratio) {
  spec top = scaled.top() * big.power(2, rounding.inner.format.precision_bits)
  spec over = top - in_gaps(rounding.inner) * scaled.bottom()
  spec gap = gap_after(rounding.inner) * rounding.exact.bottom()

  require is_shifted(scaled, rounding.exact.abs(), -rounding.inner.exponent())

  claim over >= 0 and (over == 0) == (rounding.place == :on_inner)
  claim (2 * over == scaled.bottom()) == (rounding.place == :halfway)
  claim (2 * over > scaled.bottom()) == (rounding.place == :past_halfway)
  claim (over < scaled.bottom())
    == (rounding.reach() < rounding.inner.next().size() * rounding.exact.bottom())

  sizes_in_gaps(rounding.inner)
  scaled_in_gaps(rounding, scaled)
  prove is_placed(rounding.reach(), rounding.exact.bottom(), rounding.inner, rounding.place)
  same_side(top, scaled.bottom(), rounding.reach(), gap, 2 * in_gaps(rounding.inner))
  same_side(top, scaled.bottom(), rounding.reach(), gap, 2 * in_gaps(rounding.inner) + 1)
  same_side(top, scaled.bottom(), rounding.reach(), gap, 2 * in_gaps(rounding.inner) + 2)
}

proof fn when_it_can_be_scaled(rounding: Rounding, scaled: Ratio) {
  spec infinity = rounding.inner.format.infinity()

  require is_shifted(scaled, rounding.exact.abs(), -rounding.inner.exponent())

  claim scaled.top() >= 0 and (scaled.top() == 0) == (rounding.reach() == 0)
  claim (scaled.top() < 2 * scaled.bottom())
    == (rounding.reach() < infinity.size() * rounding.exact.bottom())

  sizes_in_gaps(rounding.inner)
  scaled_in_gaps(rounding, scaled)
  placed_in_gaps(rounding, scaled)
  if rounding.inner.next().is_finite() {
    sizes_grow(rounding.inner.next(), infinity)
    prove rounding.reach() < rounding.inner.next().size() * rounding.exact.bottom()
    prove rounding.reach() < infinity.size() * rounding.exact.bottom()
  } else {
    prove rounding.inner.next().size() == infinity.size()
  }
}

// A division has only one quotient and remainder.
proof fn one_quotient(divisor: Int, a: Int, a_rest: Int, b: Int, b_rest: Int) {
  require 0 <= a_rest < divisor, 0 <= b_rest < divisor, a * divisor + a_rest == b * divisor + b_rest
  claim a == b and a_rest == b_rest
}

proof fn doubling_agrees(
  rounding: Rounding,
  scaled: Ratio,
  leading_digit: Int,
  start: Ratio,
  digits: Int,
  leftover: Ratio,
) {
  spec inner = rounding.inner

  require is_shifted(scaled, rounding.exact.abs(), -inner.exponent())
  require splits_into(scaled, leading_digit, start)
  require expands_to(start, inner.format.precision_bits, digits, leftover)

  claim leading_digit == inner.leading_digit() and digits == inner.fraction
  claim is_share_of_gap(leftover, rounding) and place_of(leftover) == rounding.place

  spec per_scale = big.power(2, inner.format.precision_bits)
  spec over = scaled.top() * per_scale - in_gaps(inner) * scaled.bottom()
  prove 0 <= digits < per_scale
  sizes_in_gaps(inner)
  placed_in_gaps(rounding, scaled)
  one_quotient(
    scaled.bottom(),
    leading_digit * per_scale + digits,
    leftover.top(),
    in_gaps(inner),
    over,
  )
  one_quotient(per_scale, leading_digit, digits, inner.leading_digit(), inner.fraction)
  scaled_in_gaps(rounding, scaled)
}
