// Chooses what's shown in place of a number that's too long for its room.
import ./float { Float }
import ./notation
import ./ratio { Ratio }
import ./room { Room }
import ./rough

// Returns none if the number fits, and so is to be shown exactly.
pub fn about_if_long(number: Ratio, room: Room) -> Text? {
  if room.fits(notation.text(number)) { none } else { rough.about(number) }
}

pub fn for_sentence(number: Ratio) -> Text {
  about_if_long(number, :sentence) else notation.text(number)
}

// The caption has more room than other sentences, so a gap can have both of its forms there.
pub fn for_gap(gap: Ratio) -> Text {
  exact = notation.text(gap)
  has_both = Room.line_caption.fits(exact) and not Room.sentence.fits(exact)
  if has_both { "{exact} ({rough.about(gap)})" } else { for_sentence(gap) }
}

// The gap only doubles at a power of 2, so this short form is still exact.
pub fn for_gap_mark(mark: Float) -> Text {
  exact = notation.text(mark.value())
  if Room.line_caption.fits(exact) { exact } else { notation.power(2, mark.exponent()) }
}

// The digits that follow "about" in the list of steps. Returns none if the true answer fits.
pub fn for_list(true_answer: Ratio) -> Text? {
  if Room.step_list.fits(notation.text(true_answer)) { return none }
  rough.twenty_digits(true_answer)
}
