// Draws a number with all of its digits.
import ../rules/float { Float }
import ../rules/magnitude
import ../rules/notation { Digits }
import ../rules/printing
import ../rules/ratio { Ratio }
import ../rules/room { Room }
import ../rules/rough

// From this power of ten on, a person would have to count zeros to see a number's size.
const hard_to_read_magnitude = 7

pub view Exact(
  number: Ratio,
  has_hint: Bool = false,
  has_hint_if_fraction: Bool = false,
  has_plus: Bool = false,
) {
  live written = notation.write(number)
  shows_plus = has_plus and not number.is_negative() and not number.is_zero()
  plus = if shows_plus { "+" } else { "" }
  is_short = Room.table_cell.fits(plus + @written.text())

  <span class="exact" class.short={is_short} class.signed={shows_plus or number.is_negative()}>
    if shows_plus { "+" }
    if @written.digits is :repeating(whole, places, cycle) {
      // The hidden brackets keep the meaning for a screen reader, or when the number is copied.
      "{@written.sign()}{whole}.{places}"
      <span class="bracket">"("</span>
      <span class="cycle" title="These digits repeat forever">{cycle}</span>
      <span class="bracket">")"</span>
    } else {
      {@written.text()}
    }
  </span>
  if has_hint or has_hint_if_fraction and @written.digits is :fraction(_, _) {
    <Hint number={number} digits={@written.digits}/>
  }
}

// Follows a number that's hard to take in with its rough size, or says that it repeats.
pub view Hint(number: Ratio, digits: Digits) {
  if digits is :fraction(_, _) or magnitude.of(number).abs() >= hard_to_read_magnitude {
    " " <span class="hint">"({rough.about(number)})"</span>
  } else if digits is :repeating(_, _, _) {
    " " <span class="hint">"(repeating)"</span>
  }
}

pub view Stored(float: Float, has_hint: Bool = false) {
  if float.is_finite() and not float.is_zero() {
    <Exact number={float.value()} has_hint={has_hint}/>
  } else {
    <span class="exact short" class.signed={float.is_negative}>{stored_text(float)}</span>
  }
}

pub fn stored_text(float: Float) -> Text {
  sign = notation.sign(float.is_negative)
  if float.is_nan() { return "NaN" }
  if float.is_infinite() { return "{sign}∞" }
  "{sign}{notation.text(float.value().abs())}"
}

// What a program prints for a stored number, which isn't always its exact value.
pub view Printed(float: Float) {
  <span class="printed">
    {if float.is_finite() { printing.text(float) } else { stored_text(float) }}
  </span>
}

// The sign, the scale and the precision, each in its own color.
pub view Bits(float: Float) {
  <span class="bits">
    "{float.sign_bit()} "
    <span class="scale">{float.scale_bits()}</span>
    " "
    <span class="precision">{float.precision_bits()}</span>
  </span>
}
