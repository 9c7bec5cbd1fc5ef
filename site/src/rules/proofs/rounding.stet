part of rounding

// These are the claims of `round` for a size of `top / bottom` units, leaving signs aside.
spec fn is_rounded(stored: Float, top: Int, bottom: Int) -> Bool {
  format = stored.format
  not stored.is_nan()
    and stored.is_infinite()
      == (2 * top >= (format.largest().size() + format.infinity().size()) * bottom)
    and stored.is_zero() == (2 * top <= bottom)
    and every other: Float {
      if other.format == format and other.is_finite() { beats_in_size(stored, other, top, bottom) }
    }
}

spec fn beats_in_size(stored: Float, other: Float, top: Int, bottom: Int) -> Bool {
  (miss, other_miss) = ((stored.size() * bottom - top).abs(), (other.size() * bottom - top).abs())
  other.size() == stored.size() or miss < other_miss or miss == other_miss and stored.is_even()
}

// Numbers are in the same order as their bits.
pub proof fn sizes_grow(low: Float, high: Float) {
  require low.format == high.format
  claim if low.scale < high.scale or low.scale == high.scale and low.fraction < high.fraction {
    low.size() < high.size()
  }

  if low.scale < high.scale { big.power_of_two_is_monotonic(low.scale, high.scale - 1) }
}

proof fn nothing_between_neighbors(inner: Float, other: Float) {
  require inner.is_finite(), other.format == inner.format
  claim other.size() <= inner.size() or other.size() >= inner.next().size()
  claim if other.is_finite() and inner.next().is_infinite() { other.size() <= inner.size() }

  sizes_grow(other, inner)
  sizes_grow(inner.next(), other)
}

proof fn next_is_adjacent(inner: Float) {
  require inner.is_finite()
  claim inner.size() < inner.next().size()
  claim every other: Float {
    if other.format == inner.format { not (inner.size() < other.size() < inner.next().size()) }
  } by {
    nothing_between_neighbors(inner, other)
  }
}

spec fn has_bit_length(units: Int, length: Int) -> Bool {
  length >= 0
    and 0 <= units < big.power(2, length)
    and (length == 0 or big.power(2, length - 1) <= units)
}

// A size with too many bits for any scale is at least the largest number.
proof fn past_largest(format: Format, units: Int, length: Int) {
  require has_bit_length(units, length), length - format.precision_bits >= format.special_scale()
  claim format.largest().size() <= units

  big.power_of_two_is_shift(format.precision_bits)
  big.exponents_add(2, format.precision_bits, format.special_scale() - 1)
  big.power_of_two_is_monotonic(format.precision_bits + format.special_scale() - 1, length - 1)
}

spec fn is_nearer_neighbor(inner: Float, stored: Float, top: Int, bottom: Int) -> Bool {
  if not inner.is_finite() { return false }
  (start, end) = (inner.size() * bottom, inner.next().size() * bottom)
  goes_out = 2 * top > start + end or 2 * top == start + end and not inner.is_even()
  start <= top
    and (top < end or inner.next().is_infinite())
    and stored == if goes_out { inner.next() } else { inner }
}

proof fn nearer_neighbor_beats(inner: Float, stored: Float, other: Float, top: Int, bottom: Int) {
  require bottom > 0, is_nearer_neighbor(inner, stored, top, bottom)
  require other.format == inner.format, other.is_finite()
  claim beats_in_size(stored, other, top, bottom)

  // Just one of two neighbors is even, so a tie always has somewhere to go.
  prove inner.next().is_even() != inner.is_even()

  nothing_between_neighbors(inner, other)
}

proof fn when_it_overflows(inner: Float, stored: Float, top: Int, bottom: Int) {
  require bottom > 0, is_nearer_neighbor(inner, stored, top, bottom)

  spec largest = inner.format.largest()
  spec infinity = inner.format.infinity()
  claim stored.is_infinite() == (2 * top >= (largest.size() + infinity.size()) * bottom)

  if inner.next().is_finite() {
    sizes_grow(inner.next(), largest)
    sizes_grow(largest, infinity)
  }
}

proof fn nearer_neighbor_is_rounded(inner: Float, stored: Float, top: Int, bottom: Int) {
  require bottom > 0, is_nearer_neighbor(inner, stored, top, bottom)
  claim is_rounded(stored, top, bottom)

  when_it_overflows(inner, stored, top, bottom)
  prove every other: Float {
    if other.format == inner.format and other.is_finite() {
      beats_in_size(stored, other, top, bottom)
    }
  } by {
    nearer_neighbor_beats(inner, stored, other, top, bottom)
  }
}

// A number of the other sign is never nearer than zero is.
proof fn beats_with_sign(stored: Float, other: Float, exact: Ratio) {
  spec top = position(exact, stored.format).abs()

  require other.format == stored.format
  require exact.top() == 0 or stored.is_negative == (exact.top() < 0)
  require beats_in_size(stored, other, top, exact.bottom())
  require beats_in_size(stored, stored.format.zero(), top, exact.bottom())

  claim beats(stored, other, exact)
}

proof fn nearest_with_sign(stored: Float, exact: Ratio) {
  require is_rounded(stored, position(exact, stored.format).abs(), exact.bottom())
  require exact.top() == 0 or stored.is_negative == (exact.top() < 0)
  claim is_nearest(stored, exact)

  prove every other: Float {
    if other.format == stored.format and other.is_finite() { beats(stored, other, exact) }
  } by {
    beats_with_sign(stored, other, exact)
  }
}

proof fn only_inner_can_tie(inner: Float, place: Place, top: Int, bottom: Int) {
  require bottom > 0, is_placed(top, bottom, inner, place)
  claim is_halfway_after(inner, top, bottom) == (place == :halfway and inner.next().is_finite())
  claim every low: Float {
    if low.format == inner.format and is_halfway_after(low, top, bottom) {
      is_halfway_after(inner, top, bottom)
    }
  } by {
    if low.format == inner.format and is_halfway_after(low, top, bottom) {
      tie_is_after_inner(inner, place, low, top, bottom)
    }
  }
}

proof fn tie_is_after_inner(inner: Float, place: Place, low: Float, top: Int, bottom: Int) {
  require bottom > 0, is_placed(top, bottom, inner, place)
  require low.format == inner.format, is_halfway_after(low, top, bottom)
  claim low.scale == inner.scale and low.fraction == inner.fraction

  sizes_grow(low, low.next())
  sizes_grow(low.next(), inner)
  sizes_grow(inner.next(), low)
}

spec fn has_same_size(one: Float, other: Float) -> Bool {
  one.scale == other.scale and one.fraction == other.fraction
}

proof fn chosen_just_in_stretch(
  inner: Float,
  place: Place,
  stored: Float,
  float: Float,
  top: Int,
  bottom: Int,
) {
  require bottom > 0, is_placed(top, bottom, inner, place), is_chosen(stored, inner, place)
  require float.format == inner.format, float.is_finite(), not float.is_zero()
  claim has_same_size(stored, float) == is_in_stretch(top, bottom, float)
  claim if is_in_stretch(top, bottom, float) { top > 0 }

  spec below = float.previous()
  prove below.is_finite() and below.next() == float
  prove below.is_even() != float.is_even() and float.next().is_even() != float.is_even()
  sizes_grow(below, float)
  sizes_grow(float, float.next())
  prove below.size() * bottom < float.size() * bottom < float.next().size() * bottom

  // A number that's in neither of the gaps beside this one is stored as something else.
  if not has_same_size(inner, float) and not has_same_size(inner, below) {
    sizes_grow(inner.next(), below)
    sizes_grow(float.next(), inner)
    prove not has_same_size(stored, float)
    prove inner.next().is_finite() and inner.next().size() <= below.size()
      or float.next().size() <= inner.size()
  }
}
