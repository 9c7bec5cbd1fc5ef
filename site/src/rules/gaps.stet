// The gaps between neighboring storable numbers, which grow with the distance from zero.
import big
import ./float { Float, Format }
import ./ratio { Ratio }
import ./rounding

part proofs/gaps

// Each is half as far from zero as the next, so any more would run together on the line.
const most_doublings = 4

// The distance in units from a finite number to the next one out.
spec fn gap_after(float: Float) -> Int {
  if float.is_finite() { float.next().size() - float.size() } else { 0 }
}

// Whether this number and the next one out are both finite, and have these bits.
spec fn starts_gap(float: Float, format: Format) -> Bool {
  float.format == format
    and not float.is_negative
    and float.is_finite()
    and float.next().is_finite()
}

// The positive numbers farthest from zero at which the gap doubles, from the smallest up.
pub fn last_doublings(format: Format) -> List<Float> {
  claim 1 <= result.size <= 4
  claim every i in 1..result.size { result[i - 1].size() < result[i].size() }
  claim every mark in result {
    mark.format == format and not mark.is_negative and mark.is_finite() and not mark.is_zero()
  }

  // The gap doubles at each of them, and anywhere else that it does is nearer to zero than four.
  claim every before: Float {
    if starts_gap(before, format) {
      doubles = gap_after(before.next()) == 2 * gap_after(before)
      if result.has(before.next()) {
        doubles
      } else {
        not doubles or result.size == 4 and before.next().size() < result[0].size()
      }
    }
  }

  // The lowest two scales have the same gap.
  first_scale = max(format.special_scale() - most_doublings, 2)
  prove every float: Float {
    if float.format == format and float.scale < first_scale {
      float.size() < Float { ..format.zero(), scale: first_scale }.size()
    }
  } by {
    if float.format == format {
      rounding.sizes_grow(float, Float { ..format.zero(), scale: first_scale })
    }
  }

  List.filled_by(format.special_scale() - first_scale, i => Float {
    ..format.zero(),
    scale: first_scale + i,
  })
}

pub fn smallest(format: Format) -> Ratio {
  claim result.bottom() == big.power(2, format.unit_halvings())
  claim result.top() == gap_after(format.zero())
  claim every float: Float {
    if starts_gap(float, format) { gap_after(float) >= result.top() }
  }

  format.smallest().value()
}

pub fn largest(format: Format) -> Ratio {
  claim result.bottom() == big.power(2, format.unit_halvings())
  claim any float: Float {
    starts_gap(float, format) and gap_after(float) == result.top()
  }

  claim every float: Float {
    if starts_gap(float, format) { gap_after(float) <= result.top() }
  }

  proof last_scale_has_largest_gap(Float { ..format.largest(), fraction: 0 })
  smallest(format).scaled(2, format.largest().scale - 1)
}
