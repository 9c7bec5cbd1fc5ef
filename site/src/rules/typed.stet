// Reads what a person types as an exact number.
import big { Integer, Nat }
import decimal
import unicode
import ./ratio { Ratio }

// These limits keep the page quick. Any stored value can still be pasted back in full, since the
// longest has 1,075 digits, and every format can still overflow and underflow.
const max_digits = 1100
const max_exponent = 999

// The sign is kept beside the value because a computer stores -0 differently from 0.
pub data Typed { value: Ratio, has_minus: Bool }

pub table Mistake | advice: Str {
  blank           | "Type a number, such as 0.1."
  comma           | "Use a point and no commas, as in 1234.5."
  not_decimal     | "Type a decimal number, such as 0.1, -42 or 6.02e23."
  too_long        | "That has more than the 1,100 digits that this page reads."
  huge_exponent   | "Keep the number after the e between -999 and 999."
}

pub fn parse(text: Str) -> Typed fails Mistake {
  // The page prints a true minus sign, so it has to read one too.
  plain = unicode.trim(text).replace("−", "-")
  if plain.is_empty() { fail Mistake.blank }
  if plain.has(',') { fail Mistake.comma }

  written = decimal.split(plain) else fail Mistake.not_decimal
  if written.exponent.abs() > max_exponent { fail Mistake.huge_exponent }
  digits =
    Nat.parse_decimal("{written.whole}{written.fraction}", max_digits) else fail Mistake.too_long

  whole = Ratio(Integer.from_sign_and_magnitude(written.is_negative, digits), Nat.from_u64(1))
  value = whole.scaled(10, written.exponent - written.fraction.size)
  Typed { value, has_minus: written.is_negative }
}
