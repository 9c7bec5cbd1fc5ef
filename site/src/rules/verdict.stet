// Compares the computer's answer with the true one.
import ./calculation { Calculation }
import ./float { Float }
import ./rounding

// An answer is lucky if it's right although an input or a step was rounded. One that's missed comes
// with what the true answer would have been stored as.
pub type Verdict = right | lucky | nearest | missed(Float)

// Returns none unless both answers are ordinary numbers.
pub fn judge(done: Calculation) -> Verdict? {
  claim (result is none) == (done.true_answer is none or not done.answer().is_finite())

  // An answer is called exactly right just when it is.
  claim if done.true_answer is some(wanted) and result is some(found) {
    (found is :right | :lucky) == done.answer().value().is_worth(wanted.top(), wanted.bottom())
  }

  claim if result is some(:right | :lucky) { (result is some(:right)) == done.all_fit }

  claim if done.true_answer is some(wanted) and rounding.round(wanted, done.format()) returns best {
    answer = done.answer().value()
    is_best = best.stored.value().is_worth(answer.top(), answer.bottom())
    match result {
      some(:nearest) => is_best
      some(:missed(other)) => other == best.stored and not is_best
      else => true
    }
  }

  wanted = try done.true_answer
  if not done.answer().is_finite() { return none }

  answer = done.answer().value()
  if answer.equals(wanted) {
    return if done.all_fit { :right } else { :lucky }
  }

  best = rounding.round(wanted, done.format()).stored
  if best.value().equals(answer) { :nearest } else { :missed(best) }
}
