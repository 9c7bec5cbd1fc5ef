// Finds the shortest decimal that's stored as a given number, which is what a program prints.
import big
import ./float { Float }
import ./magnitude
import ./ratio { Ratio }
import ./rounding { Rounding, is_in_stretch, round, sizes_grow, stored_just_in_stretch }

part proofs/shortest

// This many digits tell any two doubles apart, and no format here has more bits.
const most_digits = 17

// The number `digits` × 10 to the power `tens`, with a sign.
pub data Figures { is_negative: Bool, digits: Int, tens: Int } where digits > 0

pub fn Figures.value(self) -> Ratio {
  claim result.top() == @top() and result.bottom() == @bottom()

  Ratio.whole(if @is_negative { -@digits } else { @digits }).scaled(10, @tens)
}

spec fn up(tens: Int) -> Int { big.power(10, max(tens, 0)) }
spec fn down(tens: Int) -> Int { big.power(10, max(-tens, 0)) }

pub spec fn Figures.top(self) -> Int {
  (if @is_negative { -@digits } else { @digits }) * up(@tens)
}

pub spec fn Figures.bottom(self) -> Int { down(@tens) }
pub spec fn Figures.length(self) -> Int { decimal(@digits).size }

// As in rounding.stet, the claims measure in the answer's units, multiplied by the denominator.
spec fn Figures.reach(self, answer: Float) -> Int {
  @digits * up(@tens) * big.power(2, answer.format.unit_halvings())
}

spec fn Figures.miss(self, answer: Float) -> Int {
  (@reach(answer) - answer.size() * @bottom()).abs()
}

pub spec fn Figures.is_stored_as(self, answer: Float) -> Bool {
  @is_negative == answer.is_negative and is_in_stretch(@reach(answer), @bottom(), answer)
}

// That's just when rounding gives those bits.
pub proof fn rounding_agrees(figures: Figures, rounding: Rounding, answer: Float) {
  require answer.is_finite(), not answer.is_zero(), rounding.is_correct(answer.format)
  require rounding.exact.is_worth(figures.top(), figures.bottom())
  claim (rounding.stored == answer) == figures.is_stored_as(answer)

  stored_just_in_stretch(rounding, answer)
  prove (rounding.exact.top() < 0) == figures.is_negative
  prove rounding.exact.top().abs() * figures.bottom()
    == figures.digits * up(figures.tens) * rounding.exact.bottom()
  prove rounding.reach() * figures.bottom() == figures.reach(answer) * rounding.exact.bottom()
  stretch_follows_value(
    rounding.reach(),
    rounding.exact.bottom(),
    figures.reach(answer),
    figures.bottom(),
    answer,
  )
}

// Unless the two are the same number, this one is nearer, or it's as near and the other is odd.
spec fn Figures.beats(self, other: Figures, answer: Float) -> Bool {
  (miss, other_miss) = (@miss(answer) * other.bottom(), other.miss(answer) * @bottom())
  @reach(answer) * other.bottom() == other.reach(answer) * @bottom()
    or miss < other_miss
    or miss == other_miss and other.digits % 2 == 1
}

pub fn for_answer(answer: Float) -> Figures {
  require answer.is_finite() and not answer.is_zero()
  claim result.is_stored_as(answer) and result.digits % 10 != 0 and result.length() <= 17

  // No other that's stored as the answer is shorter, and none that's as short is better.
  claim every other: Figures {
    if other.is_stored_as(answer) {
      result.length() < other.length()
        or result.length() == other.length() and result.beats(other, answer)
    }
  }

  first_place = magnitude.of(answer.value())
  for count in 1..=most_digits {
    // No shorter decimal is stored as the answer, and the last count always finds one.
    invariant count <= most_digits and needs_digits(answer, count)

    found = nearest_with(count, first_place, answer) else continue

    // Rounding 9.7 up to one digit gives 10, which still has only one that's significant.
    trimmed = if found.digits == 10 {
      Figures { ..found, digits: 1, tens: found.tens + 1 }
    } else {
      found
    }

    proof first_found_is_shortest(found, trimmed, count, answer)
    return trimmed
  }

  never
}

// Of the decimals with this many digits, only the two around the answer have to be tried. The
// farther may be the only one that's stored as it, since the gap doubles at a power of 2.
fn nearest_with(count: Int, first_place: Int, answer: Float) -> Figures? {
  proved require 1 <= count <= most_digits and starts_at(answer, first_place)
  claim match result {
    some(found) => is_best_within(found, count, answer) and found.tens + count <= Int.max_value()
    none => count < most_digits and needs_digits(answer, count + 1)
  }

  tens = first_place + 1 - count
  size = answer.value().scaled(10, -tens)
  division = size.numerator.magnitude.div_rem(size.denominator) else never
  proof quotient_has_count(division.quotient.value(), tens, count, answer)
  digits = Int(division.quotient.to_u64() else never)
  inner = Figures { is_negative: answer.is_negative, digits, tens }
  outer = Figures { ..inner, digits: digits + 1 }

  versus_half = division.remainder.add(division.remainder).compare(size.denominator)
  goes_out = versus_half > 0 or versus_half == 0 and digits % 2 == 1
  (nearer, farther) = if goes_out { (outer, inner) } else { (inner, outer) }
  proof two_are_enough(inner, outer, nearer, farther, count, answer)
  if reads_back(nearer, answer) { return nearer }
  if reads_back(farther, answer) { farther } else { none }
}

fn reads_back(figures: Figures, answer: Float) -> Bool {
  proved require answer.is_finite() and not answer.is_zero()
  claim result == figures.is_stored_as(answer)

  rounding = round(figures.value(), answer.format)
  proof rounding_agrees(figures, rounding, answer)
  rounding.stored == answer
}
