part of shortest

spec fn one_in_units(answer: Float) -> Int { big.power(2, answer.format.unit_halvings()) }

// The answer's first digit is in the place of this power of ten.
spec fn starts_at(answer: Float, place: Int) -> Bool {
  answer.is_finite()
    and not answer.is_zero()
    and magnitude.reaches(answer.size(), one_in_units(answer), place)
    and not magnitude.reaches(answer.size(), one_in_units(answer), place + 1)
}

// No decimal with fewer digits than this is stored as the answer.
spec fn needs_digits(answer: Float, count: Int) -> Bool {
  every other: Figures {
    if other.is_stored_as(answer) { other.digits >= big.power(10, count - 1) }
  }
}

spec fn is_best_within(found: Figures, count: Int, answer: Float) -> Bool {
  found.is_stored_as(answer)
    and big.power(10, count - 1) <= found.digits <= big.power(10, count)
    and every other: Figures {
      if other.is_stored_as(answer) and other.digits < big.power(10, count) {
        found.beats(other, answer)
      }
    }
}

proof fn tens_add(tens: Int, more: Int) {
  require more >= 0
  claim up(tens + more) * down(tens) == up(tens) * down(tens + more) * big.power(10, more)

  if tens >= 0 { big.exponents_add(10, tens, more) }
}

// If a fraction reaches a whole number, so does any that's at least as large.
proof fn order_follows_value(top: Int, bottom: Int, other_top: Int, other_bottom: Int, limit: Int) {
  require bottom > 0, other_bottom > 0, top * other_bottom <= other_top * bottom
  claim if limit * bottom <= top { limit * other_bottom <= other_top }
  claim if limit * bottom < top { limit * other_bottom < other_top }
}

proof fn stretch_keeps_order(
  low: Int,
  low_bottom: Int,
  high: Int,
  high_bottom: Int,
  answer: Float,
) {
  require low_bottom > 0, high_bottom > 0, low * high_bottom <= high * low_bottom
  require answer.is_finite()

  spec start = answer.previous().size() + answer.size()
  spec end = answer.size() + answer.next().size()
  claim if start * low_bottom <= 2 * low { start * high_bottom <= 2 * high }
  claim if start * low_bottom < 2 * low { start * high_bottom < 2 * high }
  claim if 2 * high <= end * high_bottom { 2 * low <= end * low_bottom }
  claim if 2 * high < end * high_bottom { 2 * low < end * low_bottom }

  order_follows_value(2 * low, low_bottom, 2 * high, high_bottom, start)
  order_follows_value(2 * low, low_bottom, 2 * high, high_bottom, end)
}

proof fn stretch_follows_value(
  top: Int,
  bottom: Int,
  other_top: Int,
  other_bottom: Int,
  answer: Float,
) {
  require bottom > 0, other_bottom > 0, top * other_bottom == other_top * bottom, answer.is_finite()
  claim is_in_stretch(top, bottom, answer) == is_in_stretch(other_top, other_bottom, answer)

  stretch_keeps_order(top, bottom, other_top, other_bottom, answer)
  stretch_keeps_order(other_top, other_bottom, top, bottom, answer)
}

proof fn reaches_further(size: Int, one: Int, tens: Int, more: Int) {
  require size > 0, one > 0, more >= 0
  claim magnitude.reaches(size, one, tens + more)
    == (size * down(tens) >= big.power(10, more) * (one * up(tens)))

  tens_add(tens, more)
  spec spare = size * down(tens + more) - one * up(tens + more)
  spec scaled_spare = size * down(tens) - big.power(10, more) * (one * up(tens))
  prove (spare >= 0) == (scaled_spare >= 0)
}

proof fn quotient_has_count(digits: Int, tens: Int, count: Int, answer: Float) {
  spec spacing = one_in_units(answer) * up(tens)

  require 1 <= count <= most_digits, starts_at(answer, tens + count - 1)
  require digits * spacing <= answer.size() * down(tens) < (digits + 1) * spacing

  claim big.power(10, count - 1) <= digits < big.power(10, count)
  claim digits < 100_000_000_000_000_000

  reaches_further(answer.size(), one_in_units(answer), tens, count - 1)
  reaches_further(answer.size(), one_in_units(answer), tens, count)
  prove big.power(10, count) <= 100_000_000_000_000_000
}

// These are the two decimals of `count` digits that the answer lies between.
spec fn are_around(inner: Figures, outer: Figures, count: Int, answer: Float) -> Bool {
  answer.is_finite()
    and not answer.is_zero()
    and inner.is_negative == answer.is_negative
    and outer.is_negative == answer.is_negative
    and outer.tens == inner.tens
    and outer.digits == inner.digits + 1
    and count >= 1
    and big.power(10, count - 1) <= inner.digits < big.power(10, count)
    and inner.reach(answer) <= answer.size() * inner.bottom() < outer.reach(answer)
}

// This has the sign of one's size minus the other's.
spec fn excess(one: Figures, other: Figures, answer: Float) -> Int {
  one.reach(answer) * other.bottom() - other.reach(answer) * one.bottom()
}

// Two decimals compare as their digits do, once those end at the same place.
proof fn compare_digits(coarse: Figures, fine: Figures, answer: Float) {
  require coarse.tens >= fine.tens

  spec more = coarse.digits * big.power(10, coarse.tens - fine.tens) - fine.digits
  claim (excess(coarse, fine, answer) > 0) == (more > 0)
  claim (excess(coarse, fine, answer) < 0) == (more < 0)

  tens_add(fine.tens, coarse.tens - fine.tens)
  spec unit = up(fine.tens) * down(coarse.tens) * one_in_units(answer)
  prove excess(coarse, fine, answer) == more * unit
}

proof fn none_between(inner: Figures, outer: Figures, other: Figures, count: Int, answer: Float) {
  require are_around(inner, outer, count, answer), other.digits < big.power(10, count)
  claim excess(other, inner, answer) <= 0 or excess(other, outer, answer) >= 0
  claim if excess(other, inner, answer) == 0 and inner.digits % 2 == 1 { other.digits % 2 == 1 }
  claim if excess(other, outer, answer) == 0 and outer.digits % 2 == 1 { other.digits % 2 == 1 }

  if other.tens >= inner.tens {
    compare_digits(other, inner, answer)
    compare_digits(other, outer, answer)
  } else {
    compare_digits(inner, other, answer)
    prove inner.digits * big.power(10, inner.tens - other.tens) >= inner.digits * 10
  }
}

// What lies between the answer and a decimal that's stored as it is nearer, and is stored as it
// too.
proof fn nearer_is_stored(near: Figures, far: Figures, answer: Float) {
  require far.is_stored_as(answer), near.is_negative == answer.is_negative
  require excess(far, near, answer) <= 0 and near.reach(answer) <= answer.size() * near.bottom()
    or excess(far, near, answer) >= 0 and near.reach(answer) >= answer.size() * near.bottom()
  claim near.is_stored_as(answer)
  claim far.miss(answer) * near.bottom()
    == near.miss(answer) * far.bottom() + excess(far, near, answer).abs()

  sizes_grow(answer, answer.next())
  if excess(far, near, answer) <= 0 and near.reach(answer) <= answer.size() * near.bottom() {
    stretch_keeps_order(far.reach(answer), far.bottom(), near.reach(answer), near.bottom(), answer)
    order_follows_value(
      far.reach(answer),
      far.bottom(),
      near.reach(answer),
      near.bottom(),
      answer.size(),
    )
  } else {
    stretch_keeps_order(near.reach(answer), near.bottom(), far.reach(answer), far.bottom(), answer)
    order_follows_value(
      near.reach(answer),
      near.bottom(),
      far.reach(answer),
      far.bottom(),
      answer.size(),
    )
  }
}

spec fn are_ranked(
  inner: Figures,
  outer: Figures,
  nearer: Figures,
  farther: Figures,
  answer: Float,
) -> Bool {
  (nearer == inner and farther == outer or nearer == outer and farther == inner)
    and (nearer.miss(answer) < farther.miss(answer)
      or nearer.miss(answer) == farther.miss(answer) and farther.digits % 2 == 1)
}

spec fn first_stored(nearer: Figures, farther: Figures, answer: Float) -> Figures {
  if nearer.is_stored_as(answer) { nearer } else { farther }
}

proof fn one_of_two_beats(
  inner: Figures,
  outer: Figures,
  nearer: Figures,
  farther: Figures,
  other: Figures,
  count: Int,
  answer: Float,
) {
  require are_around(inner, outer, count, answer), are_ranked(inner, outer, nearer, farther, answer)
  require other.is_stored_as(answer), other.digits < big.power(10, count)

  spec found = first_stored(nearer, farther, answer)
  claim found.is_stored_as(answer) and found.beats(other, answer)

  none_between(inner, outer, other, count, answer)
  spec beside = if excess(other, inner, answer) <= 0 { inner } else { outer }
  nearer_is_stored(beside, other, answer)
  if found != beside {
    prove found == nearer and beside == farther
    beats_through(nearer, farther, other, answer)
  }
}

proof fn beats_through(nearer: Figures, farther: Figures, other: Figures, answer: Float) {
  require nearer.tens == farther.tens
  require nearer.miss(answer) < farther.miss(answer)
    or nearer.miss(answer) == farther.miss(answer) and farther.digits % 2 == 1
  require other.miss(answer) * farther.bottom()
    == farther.miss(answer) * other.bottom() + excess(other, farther, answer).abs()
  require if excess(other, farther, answer) == 0 and farther.digits % 2 == 1 {
    other.digits % 2 == 1
  }

  claim nearer.beats(other, answer)
}

// The gap on either side of a number is at least its size over 2⁵³.
proof fn gaps_are_wide(answer: Float) {
  require answer.is_finite(), not answer.is_zero()
  claim answer.size() <= (1 << 53) * (answer.size() - answer.previous().size())
  claim answer.size() <= (1 << 53) * (answer.next().size() - answer.size())

  prove answer.format.fraction_count() <= 1 << 52
}

// 10¹⁶ is more than 2⁵³, so decimals of 17 digits are closer together than stored numbers are.
proof fn most_digits_are_enough(
  inner: Figures,
  outer: Figures,
  nearer: Figures,
  farther: Figures,
  answer: Float,
) {
  require are_around(inner, outer, most_digits, answer),
    are_ranked(inner, outer, nearer, farther, answer)
  claim nearer.is_stored_as(answer)

  gaps_are_wide(answer)
  spec spacing = up(inner.tens) * one_in_units(answer)
  prove inner.reach(answer) >= 10_000_000_000_000_000 * spacing
  prove 2 * nearer.miss(answer) <= spacing
}

proof fn two_are_enough(
  inner: Figures,
  outer: Figures,
  nearer: Figures,
  farther: Figures,
  count: Int,
  answer: Float,
) {
  require are_around(inner, outer, count, answer), are_ranked(inner, outer, nearer, farther, answer)

  spec found = first_stored(nearer, farther, answer)
  claim if found.is_stored_as(answer) {
    is_best_within(found, count, answer)
  } else {
    count != most_digits and needs_digits(answer, count + 1)
  }

  if count == most_digits {
    most_digits_are_enough(inner, outer, nearer, farther, answer)
  }

  prove every other: Figures {
    if other.is_stored_as(answer) and other.digits < big.power(10, count) {
      found.is_stored_as(answer) and found.beats(other, answer)
    }
  } by {
    one_of_two_beats(inner, outer, nearer, farther, other, count, answer)
  }
}

proof fn length_is_within(digits: Int, count: Int) {
  require digits > 0, count >= 0
  claim (decimal(digits).size <= count) == (digits < big.power(10, count))

  if digits >= 10 and count > 0 { length_is_within(digits / 10, count - 1) }
}

// Dropping a zero from the end changes nothing that matters.
proof fn zero_can_go(long: Figures, short: Figures, answer: Float) {
  require long.is_stored_as(answer), short.is_negative == long.is_negative
  require long.digits == 10 * short.digits, short.tens == long.tens + 1
  claim short.is_stored_as(answer) and excess(short, long, answer) == 0

  stretch_follows_value(
    long.reach(answer),
    long.bottom(),
    short.reach(answer),
    short.bottom(),
    answer,
  )
}

proof fn equal_beats_too(one: Figures, equal: Figures, other: Figures, answer: Float) {
  require one.beats(other, answer), excess(equal, one, answer) == 0
  claim equal.beats(other, answer)

  prove one.miss(answer) * equal.bottom() == equal.miss(answer) * one.bottom()
}

proof fn first_found_is_shortest(found: Figures, trimmed: Figures, count: Int, answer: Float) {
  require count >= 1, needs_digits(answer, count), is_best_within(found, count, answer)
  require found.tens + count <= Int.max_value()
  require if found.digits == 10 {
    trimmed.digits == 1
      and trimmed.tens == found.tens + 1
      and trimmed.is_negative == found.is_negative
  } else {
    trimmed == found
  }

  claim trimmed.is_stored_as(answer) and trimmed.digits % 10 != 0 and trimmed.length() == count
  claim every other: Figures {
    if other.is_stored_as(answer) {
      count < other.length() or count == other.length() and trimmed.beats(other, answer)
    }
  }

  // Any other zero at the end could be dropped, to give a shorter decimal than there is.
  if found.digits != 10 and found.digits % 10 == 0 {
    spec short = Figures { ..found, digits: found.digits / 10, tens: found.tens + 1 }
    zero_can_go(found, short, answer)
    prove short.digits == big.power(10, count - 1) and count > 1
    spec shorter = Figures { ..short, digits: short.digits / 10, tens: short.tens + 1 }
    zero_can_go(short, shorter, answer)
  }

  length_is_within(trimmed.digits, count)
  prove every other: Figures {
    if other.is_stored_as(answer) {
      count < other.length() or count == other.length() and trimmed.beats(other, answer)
    }
  } by {
    length_is_within(other.digits, count)
    length_is_within(other.digits, count - 1)
    if other.digits < big.power(10, count) { equal_beats_too(found, trimmed, other, answer) }
  }
}

// Any way of writing the same number is stored as the answer too.
pub proof fn rounding_gives(figures: Figures, answer: Float) {
  require figures.is_stored_as(answer)
  claim every rounding: Rounding {
    if rounding.is_correct(answer.format)
        and rounding.exact.is_worth(figures.top(), figures.bottom()) {
      rounding.stored == answer
    }
  } by {
    rounding_agrees(figures, rounding, answer)
  }
}

proof fn ten_outgrows_eight(tens: Int) {
  require tens >= 0
  claim big.power(2, 3 * tens) <= big.power(10, tens)

  if tens > 0 { ten_outgrows_eight(tens - 1) }
}

proof fn stretch_is_bounded(answer: Float) {
  require answer.is_finite()

  spec halvings = answer.format.unit_halvings()
  claim halvings <= 1074 and answer.next().size() <= big.power(2, 1024) * one_in_units(answer)

  spec format = answer.format
  sizes_grow(answer.next(), format.infinity())
  big.power_of_two_is_shift(format.precision_bits)
  big.exponents_add(2, format.precision_bits, format.special_scale() - 1)
  big.power_of_two_is_monotonic(format.precision_bits + format.special_scale() - 1, 1024 + halvings)
  big.exponents_add(2, 1024, halvings)
}

// Nothing that's stored has an exponent anywhere near the limit on what can be typed.
pub proof fn tens_are_few(figures: Figures, answer: Float) {
  require figures.is_stored_as(answer)
  claim -500 <= figures.tens <= 500

  stretch_is_bounded(answer)
  sizes_grow(answer, answer.next())
  sizes_grow(answer.previous(), answer)
  spec halvings = answer.format.unit_halvings()
  if figures.tens > 500 {
    big.power_of_two_is_monotonic(1024, 3 * figures.tens)
    prove figures.digits * up(figures.tens) >= big.power(2, 1024)
    prove figures.reach(answer) >= answer.next().size()
  } else if figures.tens < -500 {
    ten_outgrows_eight(-figures.tens)
    big.exponents_add(2, 64, halvings)
    big.power_of_two_is_monotonic(64 + halvings, -3 * figures.tens)
    prove 2 * figures.reach(answer) < big.power(2, 64) * one_in_units(answer)
  }
}
