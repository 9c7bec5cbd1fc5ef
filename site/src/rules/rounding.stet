// Rounds an exact number to the nearest one that can be stored, with ties going to the even one.
import big { Nat }
import ./float { Float, Format }
import ./ratio { Ratio }

part proofs/rounding

// Where a number lies on the way from its inner neighbor, which is nearer to zero, to its outer
// one.
pub type Place = on_inner | before_halfway | halfway | past_halfway

// The page explains each rounding by its neighbors and its place, so those have to be the true
// ones.
pub type Rounding {
  pub readonly exact: Ratio,
  pub readonly inner: Float,
  pub readonly place: Place,
  pub readonly stored: Float,
}
  claim is_placed(position(@exact, @inner.format).abs(), @exact.bottom(), @inner, @place)
  claim is_chosen(@stored, @inner, @place)

// This is the next number out, and nothing that can be stored lies between the two.
pub fn Rounding.outer(self) -> Float {
  claim result.format == @inner.format and result.is_negative == @inner.is_negative
  claim not result.is_nan() and @inner.size() < result.size()
  claim every other: Float {
    if other.format == result.format { not (@inner.size() < other.size() < result.size()) }
  }

  proof next_is_adjacent(@inner)
  @inner.next()
}

pub fn Rounding.overflowed(self) -> Bool { @stored.is_infinite() }
pub fn Rounding.underflowed(self) -> Bool { @stored.is_zero() and not @exact.is_zero() }

// Whether the number is just halfway between two finite ones. Halfway to infinity is an overflow.
pub fn Rounding.is_tie(self) -> Bool {
  claim result == any low: Float {
    low.format == @inner.format and is_halfway_after(low, @reach(), @exact.bottom())
  }

  // The page goes on to say this of the computer's answer.
  claim if result {
    @stored.is_finite() and @stored.is_even() and (@stored == @inner or @stored == @inner.next())
  }

  proof only_inner_can_tie(@inner, @place, @reach(), @exact.bottom())
  @place == :halfway and @outer().is_finite()
}

spec fn is_halfway_after(low: Float, top: Int, bottom: Int) -> Bool {
  low.is_finite()
    and low.next().is_finite()
    and 2 * top == (low.size() + low.next().size()) * bottom
}

// To keep to whole numbers, the claims measure in units, multiplied by the exact denominator.
spec fn position(exact: Ratio, format: Format) -> Int {
  exact.top() * big.power(2, format.unit_halvings())
}

// How far the exact number is from zero.
pub spec fn Rounding.reach(self) -> Int { position(@exact, @inner.format).abs() }

spec fn distance(float: Float, exact: Ratio) -> Int {
  (float.signed_size() * exact.bottom() - position(exact, float.format)).abs()
}

// A size of `top / bottom` units lies at this place on the way from `inner` to the next number.
// Only the largest number can be the inner neighbor of something that's further out than that.
pub spec fn is_placed(top: Int, bottom: Int, inner: Float, place: Place) -> Bool {
  if not inner.is_finite() { return false }
  (from_inner, to_outer) = (top - inner.size() * bottom, inner.next().size() * bottom - top)
  match place {
    :on_inner => 0 == from_inner < to_outer
    :before_halfway => 0 < from_inner < to_outer
    :halfway => 0 < from_inner == to_outer
    :past_halfway => to_outer < from_inner and (0 < to_outer or inner.next().is_infinite())
  }
}

spec fn is_chosen(stored: Float, inner: Float, place: Place) -> Bool {
  if not inner.is_finite() { return false }
  match place {
    :on_inner | :before_halfway => stored == inner
    :halfway => stored.is_even() and (stored == inner or stored == inner.next())
    :past_halfway => stored == inner.next()
  }
}

// No number that can be stored is nearer, and if a different one is as near, this one is even.
spec fn is_nearest(stored: Float, exact: Ratio) -> Bool {
  every other: Float {
    if other.format == stored.format and other.is_finite() { beats(stored, other, exact) }
  }
}

spec fn beats(stored: Float, other: Float, exact: Ratio) -> Bool {
  other.signed_size() == stored.signed_size()
    or distance(stored, exact) < distance(other, exact)
    or distance(stored, exact) == distance(other, exact) and stored.is_even()
}

// These are the rules of rounding. Overflow starts half a gap past the largest number, and
// underflow at half of the smallest. Whatever else is lost, a number never changes its sign.
pub spec fn Rounding.is_correct(self, format: Format) -> Bool {
  reach = position(@exact, format).abs()
  last_gap_ends = format.largest().size() + format.infinity().size()
  @stored.format == format
    and (@exact.top() == 0 or @stored.is_negative == (@exact.top() < 0))
    and (@overflowed() or @stored.is_finite() and is_nearest(@stored, @exact))
    and @overflowed() == (2 * reach >= last_gap_ends * @exact.bottom())
    and @underflowed() == (0 < 2 * reach <= @exact.bottom())
}

// An exact zero has no sign of its own, so the caller says which zero to store.
pub fn round(exact: Ratio, format: Format, is_zero_negative: Bool = false) -> Rounding {
  claim result.exact == exact and result.is_correct(format)
  claim result.inner.format == format and result.inner.is_negative == result.stored.is_negative
  claim if exact.top() == 0 { result.stored == format.zero(is_zero_negative) }

  is_negative = if exact.is_zero() { is_zero_negative } else { exact.is_negative() }
  top = exact.numerator.magnitude.shl(format.unit_halvings())
  (inner, place, stored) = round_units(top, exact.denominator, format.zero(is_negative))
  proof nearest_with_sign(stored, exact)
  Rounding { exact, inner, place, stored }
}

// Whether a size of `top / bottom` units is nearer to this number than to either of its neighbors,
// or is as near and this one is even.
pub spec fn is_in_stretch(top: Int, bottom: Int, float: Float) -> Bool {
  if not float.is_finite() or float.is_zero() { return false }
  start = (float.previous().size() + float.size()) * bottom
  end = (float.size() + float.next().size()) * bottom
  if float.is_even() { start <= 2 * top <= end } else { start < 2 * top < end }
}

// So whether a number is stored as a given one can be told without rounding it.
pub proof fn stored_just_in_stretch(rounding: Rounding, float: Float) {
  require float.is_finite(), not float.is_zero(), rounding.is_correct(float.format)
  claim (rounding.stored == float)
    == ((rounding.exact.top() < 0) == float.is_negative
      and is_in_stretch(rounding.reach(), rounding.exact.bottom(), float))

  chosen_just_in_stretch(
    rounding.inner,
    rounding.place,
    rounding.stored,
    float,
    rounding.reach(),
    rounding.exact.bottom(),
  )
}

// Rounds a size of `top / bottom` units. The results take their format and their sign from `zero`.
fn round_units(top: Nat, bottom: Nat, zero: Float) -> (Float, Place, Float) {
  proved require bottom.value() > 0
  claim result.2.format == zero.format and result.2.is_negative == zero.is_negative
  claim is_rounded(result.2, top.value(), bottom.value())
  claim is_placed(top.value(), bottom.value(), result.0, result.1)
  claim is_chosen(result.2, result.0, result.1)

  whole_units = (top.div_rem(bottom) else never).quotient
  inner = truncate(whole_units, zero)
  place = place_after(inner, top, bottom)
  goes_out = place == :past_halfway or place == :halfway and not inner.is_even()
  stored = if goes_out { inner.next() } else { inner }
  proof nearer_neighbor_is_rounded(inner, stored, top.value(), bottom.value())
  (inner, place, stored)
}

// Returns the largest finite number that's no more than this many units.
fn truncate(units: Nat, zero: Float) -> Float {
  claim result.format == zero.format and result.is_negative == zero.is_negative
  claim result.is_finite() and result.size() <= units.value()
  claim units.value() < result.next().size() or result.next().is_infinite()

  format = zero.format
  scale = max(units.bit_length() - format.precision_bits, 0)
  if scale >= format.special_scale() {
    proof past_largest(format, units.value(), units.bit_length())
    return Float { ..format.largest(), is_negative: zero.is_negative }
  }

  digits = Int(units.shr(max(scale - 1, 0)).to_u64() else never)
  Float {
    ..zero,
    scale,
    fraction: if scale == 0 { digits } else { digits - format.fraction_count() },
  }
}

fn place_after(inner: Float, top: Nat, bottom: Nat) -> Place {
  start = inner.units().mul(bottom)
  end = inner.next().units().mul(bottom)
  if top.compare(start) == 0 { return :on_inner }

  match top.add(top).compare(start.add(end)) {
    -1 => :before_halfway
    0 => :halfway
    else => :past_halfway
  }
}
