// Finds the digits of the computer's answer that its total error reaches.
import big
import ./calculation { Calculation }
import ./float { Float }
import ./magnitude
import ./notation
import ./ratio { Ratio }

part proofs/mark

// The digits before and after an answer's point. The last `count` of them are marked.
pub type Marked { is_negative: Bool, whole: Text, places: Text, count: Int }
  where 0 <= count <= whole.size + places.size

// With any zeros that were added, the sign and the digits are still exactly this stored value.
spec fn Marked.spells(self, answer: Float) -> Bool {
  shift = big.power(10, @places.size)
  digits = value_of_digits(@whole, 10) * shift + value_of_digits(@places, 10)
  @is_negative == answer.is_negative
    and digits * big.power(2, answer.format.unit_halvings()) == answer.size() * shift
}

// There's a mark just when there's an error. The error is at least a 1 in the first marked place,
// and less than a 1 in the place before, unless the answer has no digit there.
spec fn Marked.shows_error(self, stored: Ratio, wanted: Ratio) -> Bool {
  top = stored.top() * wanted.bottom() - wanted.top() * stored.bottom()
  bottom = stored.bottom() * wanted.bottom()
  start = @count - 1 - @places.size
  if top == 0 { return @count == 0 }
  @count > 0
    and magnitude.reaches(top, bottom, start)
    and (not magnitude.reaches(top, bottom, start + 1) or @count == @whole.size + @places.size)
}

// Returns none unless both answers are ordinary numbers.
pub fn of_answer(done: Calculation) -> Marked? {
  claim (result is none) == (done.true_answer is none or not done.answer().is_finite())
  claim if result is some(marked) and done.true_answer is some(wanted) {
    marked.spells(done.answer()) and marked.shows_error(done.answer().value(), wanted)
  }

  wanted = try done.true_answer
  if not done.answer().is_finite() { return none }
  against(done.answer(), wanted)
}

fn against(answer: Float, wanted: Ratio) -> Marked {
  claim result.spells(answer) and result.shows_error(answer.value(), wanted)

  // Zeros are only added as far as the first marked place.
  claim if notation.write(answer.value()) returns written {
    written.digits is :ending(_, places) and (result.places == places or result.count == 1)
  }

  (is_negative, stored) = (answer.is_negative, answer.value())
  :ending(whole, places) = notation.write(stored).digits else panic("a stored number's digits end")
  error = stored.minus(wanted)
  if error.is_zero() { return Marked { is_negative, whole, places, count: 0 } }

  start = magnitude.of(error)
  padded = places + "0".repeat(max(-start - places.size, 0))
  count = padded.size + min(start + 1, whole.size)
  marked = Marked { is_negative, whole, places: padded, count }
  proof trailing_zeros_add_nothing(places, marked.places.size - places.size)
  proof padding_keeps_value(marked, places, answer)
  proof reaches_lower_places(error.top(), error.bottom(), count - 1 - marked.places.size, start)
  marked
}

// Writes the answer out, and cuts it just before the first marked digit.
pub fn Marked.cut(self) -> (Text, Text) {
  // The headline answer is drawn from these two parts, so nothing may be lost between them.
  claim result.0 + result.1
    == "{if @is_negative { "−" } else { "" }}{@whole}{if @places.is_empty() { "" } else { "." }}{@places}"

  // The second part has just the marked digits, and the point if that's among them.
  claim result.1.size == @count + if @count > @places.size > 0 { 1 } else { 0 }

  sign = notation.sign(@is_negative)
  point = if @places.is_empty() { "" } else { "." }
  if @count <= @places.size {
    at = @places.size - @count
    ("{sign}{@whole}{point}{@places[..at]}", @places[at..])
  } else {
    at = @whole.size + @places.size - @count
    ("{sign}{@whole[..at]}", "{@whole[at..]}{point}{@places}")
  }
}
