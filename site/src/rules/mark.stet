// Finds the digits of the computer's answer that its total error reaches.
import ./calculation { Calculation }
import ./float { Float }
import ./notation
import ./ratio { Ratio }
import ./rough

// The digits before and after an answer's point. The last `count` of them are marked.
pub type Marked { is_negative: Bool, whole: Text, places: Text, count: Int }
  where 0 <= count <= whole.size + places.size

// Returns none unless both answers are ordinary numbers.
pub fn of_answer(done: Calculation) -> Marked? {
  wanted = try done.true_answer
  if not done.answer().is_finite() { return none }
  against(done.answer(), wanted)
}

fn against(answer: Float, wanted: Ratio) -> Marked {
  (is_negative, stored) = (answer.is_negative, answer.value())
  :ending(whole, places) = notation.write(stored).digits else panic("a stored number's digits end")
  error = stored.minus(wanted)
  if error.is_zero() { return Marked { is_negative, whole, places, count: 0 } }

  start = rough.magnitude(error)
  padded = places + "0".repeat(max(-start - places.size, 0))
  Marked { is_negative, whole, places: padded, count: padded.size + min(start + 1, whole.size) }
}

// Writes the answer out, and cuts it just before the first marked digit.
pub fn Marked.cut(self) -> (Text, Text) {
  sign = if @is_negative { "−" } else { "" }
  point = if @places.is_empty() { "" } else { "." }
  if @count <= @places.size {
    at = @places.size - @count
    ("{sign}{@whole}{point}{@places[..at]}", @places[at..])
  } else {
    at = @whole.size + @places.size - @count
    ("{sign}{@whole[..at]}", "{@whole[at..]}{point}{@places}")
  }
}
