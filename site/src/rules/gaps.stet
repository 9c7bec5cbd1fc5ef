// The gaps between neighboring storable numbers, which grow with the distance from zero.
import ./float { Float, Format }
import ./ratio { Ratio }

// Each is half as far from zero as the next, so any more would run together on the line.
const most_doublings = 4

// The positive numbers farthest from zero at which the gap doubles, from the smallest up.
pub fn last_doublings(format: Format) -> List<Float> {
  // The lowest two scales have the same gap.
  first_scale = max(format.special_scale() - most_doublings, 2)
  List.filled_by(format.special_scale() - first_scale, i => Float {
    ..format.zero(),
    scale: first_scale + i,
  })
}

pub fn smallest(format: Format) -> Ratio { format.smallest().value() }

pub fn largest(format: Format) -> Ratio {
  start = Float { ..format.largest(), fraction: 0 }
  start.next().value().minus(start.value())
}
