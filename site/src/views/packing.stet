// The last part of storing a number, which shows its bits and what they're really worth.
import ../rules/errors
import ../rules/float { Float }
import ../rules/notation
import ../rules/rounding { Rounding }
import ./ledger { Amount }
import ./numbers { Stored }

pub view Packed(float: Float) {
  <div id="packed">
    <Field name="Sign" bits={float.sign_bit()} note={sign_note(float)}/>
    <Field name="Scale" bits={float.scale_bits()} note={scale_note(float)} class="scale"/>
    <Field
      name="Precision"
      bits={float.precision_bits()}
      note={precision_note(float)}
      class="precision"
    />
  </div>
}

pub view Worth(rounding: Rounding) {
  <dl id="worth" class="named-values">
    <dt>"Stored value"</dt>
    <dd><Stored float={rounding.stored} has_hint={true}/></dd>
    <dt>"Rounding error"</dt>
    <dd><Amount error={errors.of_rounding(rounding)}/></dd>
  </dl>
}

view Field(name: Str, bits: Str, note: Str, ...div) {
  <div class="bit-field" ...>
    <div class="cells" role="img" aria-label="{name}: {bits}">
      for i, bit in bits.bytes key i { <span class.one={bit == '1'}>"{Char(bit)}"</span> }
    </div>
    <b>{name}</b>
    <small>{note}</small>
  </div>
}

fn sign_note(float: Float) -> Text {
  if float.is_nan() { "unused" } else if float.is_negative { "minus" } else { "plus" }
}

fn scale_note(float: Float) -> Text {
  if not float.is_finite() { return "all ones is special" }
  if float.scale == 0 {
    return "all zeros means {notation.power(2, float.exponent())}"
  }

  exponent = "{notation.sign(float.exponent() < 0)}{float.exponent().abs()}"
  "{exponent} + {float.format.max_exponent()} = {float.scale}"
}

fn precision_note(float: Float) -> Text {
  if float.is_nan() { return "anything but all zeros means NaN" }
  if float.is_infinite() { return "all zeros means infinity" }
  "the digits after “{float.leading_digit()}.”"
}
