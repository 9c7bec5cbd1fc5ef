// Lays out a stretch of the number line. Each position is a percentage of the line's width.
import big
import ./float { Float, Format }
import ./gaps
import ./ratio { Ratio }
import ./rounding { Rounding, round, sizes_grow }

part proofs/number_line

// The stretch starts and ends this far from the plot's edges, and a number that's out of view is
// drawn in between.
pub const margin = 8.0
const out_of_view_margin = 3.0

const room_for_label = 7.0

const most_ticks = 255  // That's enough for all the numbers of any eight bits.
const most_ticks_in_close_up = 7

// A rank counts the storable numbers from zero, so neighbors have consecutive ranks.
fn rank(float: Float) -> Int {
  count = float.scale * float.format.fraction_count() + float.fraction
  if float.is_negative { -count } else { count }
}

fn at_rank(format: Format, place: Int) -> Float {
  (count, per_scale) = (place.abs(), format.fraction_count())
  Float { format, is_negative: place < 0, scale: count / per_scale, fraction: count % per_scale }
}

// The stretch between the numbers with these ranks. It may end at an infinity's rank, which has no
// tick, so that there's room to show where overflow starts.
pub type Line { format: Format, low: Int, high: Int } where low < high
  claim -rank(@format.infinity()) <= @low and @high <= rank(@format.infinity())

// Whether this is a storable number whose value lies in the stretch.
pub spec fn Line.holds(self, float: Float) -> Bool {
  (left, right) = (at_rank(@format, @low), at_rank(@format, @high))
  float.format == @format
    and float.is_finite()
    and left.signed_size() <= float.signed_size() <= right.signed_size()
}

// Whether this number lies in the stretch, whether or not it can be stored.
pub spec fn Line.spans(self, number: Ratio) -> Bool {
  (left, right) = (at_rank(@format, @low), at_rank(@format, @high))
  units = number.top() * big.power(2, @format.unit_halvings())
  left.signed_size() * number.bottom() <= units <= right.signed_size() * number.bottom()
}

// Whether the stretch takes in the storable numbers on both sides of one that was rounded.
pub spec fn Line.holds_neighbors(self, rounding: Rounding) -> Bool {
  @holds(rounding.inner)
    and (rounding.place == :on_inner or rounding.outer().is_infinite() or @holds(rounding.outer()))
}

pub data Spot { percent: F64, is_in_view: Bool }

// Reaches one tick past the neighbors of each of these numbers.
pub fn around(numbers: [Ratio], format: Format) -> Line {
  claim every number in numbers {
    if round(number, format) returns rounding { result.holds_neighbors(rounding) }
  }

  claim if numbers.size == 1 { result.high - result.low <= 3 }

  ranks = numbers.flat_map(number => neighbors(number, format))
  (some(low), some(high)) = (ranks.min(), ranks.max()) else panic("a line needs a number")
  last = rank(format.infinity())
  line = Line {
    format,
    low: (low - 1).clamp(-last, last - 3),
    high: (high + 1).clamp(3 - last, last),
  }

  prove every number in numbers {
    every near in neighbors(number, format) { low <= near <= high }
  }

  prove every float: Float {
    if float.format == format and float.is_finite() and low <= rank(float) <= high {
      line.holds(float)
    }
  }

  line
}

fn neighbors(number: Ratio, format: Format) -> List<Int> {
  claim if round(number, format) returns rounding {
    result.has(rank(rounding.inner))
      and (rounding.place == :on_inner or result.has(rank(rounding.outer())))
  }

  claim every a in result {
    every b in result { a - b <= 1 }
  }

  rounding = round(number, format)
  if rounding.place == :on_inner {
    [rank(rounding.inner)]
  } else {
    [rank(rounding.inner), rank(rounding.outer())]
  }
}

// Shows the neighbors of an exact result, and takes in the true answer too if that's near.
pub fn close_up(exact: Ratio, wanted: Ratio, format: Format) -> Line {
  claim if round(exact, format) returns rounding { result.holds_neighbors(rounding) }
  claim not result.is_crowded()

  both = around([exact, wanted], format)
  if both.count() <= most_ticks_in_close_up { both } else { around([exact], format) }
}

pub fn everything(format: Format) -> Line {
  claim every float: Float {
    result.holds(float) == (float.format == format and float.is_finite())
  }

  Line { format, low: -rank(format.infinity()), high: rank(format.infinity()) }
}

pub fn Line.widened(self, ticks_each_side: Size) -> Line {
  claim every float: Float {
    if @holds(float) { result.holds(float) }
  }

  last = rank(@format.infinity())
  Line { ..self, low: max(@low - ticks_each_side, -last), high: min(@high + ticks_each_side, last) }
}

// How many storable numbers the line has. A line over all the doubles has too many for an Int.
pub fn Line.count(self) -> i128 {
  // Each value has one rank, so this numbers the line's values from 0.
  claim every float: Float {
    if float.format == @format {
      @holds(float) == (0 <= rank(float) - rank(@first()) < result)
    }
  }

  i128(rank(@last())) - rank(@first()) + 1
}

pub fn Line.is_crowded(self) -> Bool { @count() > most_ticks }

fn Line.first(self) -> Float {
  claim result.format == @format and rank(result) == max(@low, 1 - rank(@format.infinity()))

  at_rank(@format, max(@low, -rank(@format.largest())))
}

fn Line.last(self) -> Float {
  claim result.format == @format and rank(result) == min(@high, rank(@format.infinity()) - 1)

  at_rank(@format, min(@high, rank(@format.largest())))
}

// A crowded line has ticks only at its two ends.
pub fn Line.ticks(self) -> List<Float> {
  claim every tick in result { @holds(tick) }
  claim every i in 1..result.size { result[i - 1].signed_size() < result[i].signed_size() }
  claim result.size == if @count() <= 255 { @count() } else { 2 }

  // No storable number is left out, or else the two ticks have all of them in between.
  claim every float: Float {
    if @holds(float) {
      if @count() <= 255 {
        any tick in result { tick.signed_size() == float.signed_size() }
      } else {
        result[0].signed_size() <= float.signed_size() <= result[1].signed_size()
      }
    }
  }

  proof ends_are_outermost(self, @first(), @last())
  if @is_crowded() { return [@first(), @last()] }
  ticks = List.filled_by(Int(@count()), i => at_rank(@format, rank(@first()) + i))
  proof ranks_leave_no_gap(self, ticks, rank(@first()))
  ticks
}

// The band of every number is marked where its gap doubles, on both sides of zero.
pub fn Line.gap_marks(self) -> List<Float> {
  claim result.is_empty() == (@count() <= 255 or self != everything(@format))
  claim if not result.is_empty() and gaps.last_doublings(@format) returns positive {
    every float: Float {
      result.has(float) == positive.has(Float { ..float, is_negative: false })
    }
  }

  if not @is_crowded() or self != everything(@format) { return [] }
  positive = gaps.last_doublings(@format)
  positive.map(mark => Float { ..mark, is_negative: true }) + positive
}

// With many ticks, there's only room to label the ends and the answer.
pub fn Line.labeled_ticks(self, answer: Float) -> List<Float> {
  // The page gives each of these a value and bits, which at the answer's place have to be its own.
  claim if @holds(answer) {
    result.has(answer)
      and every tick in result { tick.signed_size() != answer.signed_size() or tick == answer }
  }

  answer_at = @stored_spot(answer).percent
  candidates = if @count() <= most_ticks_in_close_up {
    @ticks()
  } else {
    [@first(), @last()].filter(
      end => (@stored_spot(end).percent - answer_at).abs() > room_for_label
    )
  }

  var labeled = candidates.filter(tick => not is_same(tick, answer))
  prove every tick in candidates { tick.format == @format }
  prove every tick in labeled { tick.format == @format and not is_same(tick, answer) }
  if answer.is_finite() { labeled.push(answer) }
  labeled.sorted_by(rank)
}

// The two zeros share a tick.
pub fn is_same(a: Float, b: Float) -> Bool {
  claim if a.format == b.format { result == (a.signed_size() == b.signed_size()) }

  proof ranks_follow_values(a, b)
  rank(a) == rank(b)
}

// The position is worked out exactly, since a double can't tell these numbers apart.
pub fn Line.spot(self, number: Ratio) -> Spot {
  // Only the stretch has ticks, so a number that's drawn anywhere else would have no neighbors.
  claim result.is_in_view == @spans(number)

  (left, right) = (at_rank(@format, @low).value(), at_rank(@format, @high).value())
  if number.is_below(left) {
    return Spot { percent: out_of_view_margin, is_in_view: false }
  }

  if right.is_below(number) {
    return Spot { percent: 100.0 - out_of_view_margin, is_in_view: false }
  }

  share = number.minus(left).divided_by(right.minus(left)) else panic("a line has some width")
  Spot { percent: margin + share.to_float() * (100.0 - 2.0 * margin), is_in_view: true }
}

// An infinity is drawn at the very end, past every other number.
pub fn Line.stored_spot(self, float: Float) -> Spot {
  // Every storable number that's in view is one that the ticks account for.
  claim if float.format == @format { result.is_in_view == @holds(float) }

  if float.is_finite() { return @spot(float.value()) }
  Spot { percent: if float.is_negative { 0.0 } else { 100.0 }, is_in_view: false }
}

// The two ends of the stretch whose numbers all round to this one.
pub fn Line.catchment(self, float: Float) -> (F64, F64) {
  (@halfway_to_neighbor(float, -1), @halfway_to_neighbor(float, 1))
}

fn Line.halfway_to_neighbor(self, float: Float, direction: Int) -> F64 {
  neighbor = rank(float) + direction
  if neighbor.abs() > rank(@format.infinity()) { return @stored_spot(float).percent }
  @spot(float.value().plus(at_rank(@format, neighbor).value()).scaled(2, -1)).percent
}
