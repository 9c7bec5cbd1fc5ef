// Reads what a person types as an exact number.
import big { Integer, Nat }
import decimal
import unicode
import ./ratio { Ratio }

part proofs/typed

// These limits keep the page quick. Any stored value can still be pasted back in full, since the
// longest has 1,075 digits, and every format can still overflow and underflow.
const max_digits = 1100
const max_exponent = 999

// The sign is kept beside the value because a computer stores -0 differently from 0.
pub data Typed { value: Ratio, has_minus: Bool }

pub table Mistake | advice: Str {
  blank           | "Type a number, such as 0.1."
  comma           | "Use a point and no commas, as in 1234.5."
  not_decimal     | "Type a decimal number, such as 0.1, -42 or 6.02e23."
  too_long        | "That has more than the 1,100 digits that this page reads."
  huge_exponent   | "Keep the number after the e between -999 and 999."
}

// A decimal such as -12.50e3, in its parts.
spec data Parts { has_minus: Bool, whole: [u8], places: [u8], exponent: Int }

const exponent_marks = ascii_set("eE")

pub spec fn are_digits(text: [u8]) -> Bool {
  every c in text { '0' <= c <= '9' }
}

// This says what counts as a decimal, apart from the library that reads one.
spec fn parts_of(text: [u8]) -> Parts? {
  has_minus = text.starts_with("-")
  unsigned = if has_minus or text.starts_with("+") { text[1..] } else { text }
  mark = unsigned.find_in_or_end(exponent_marks)
  exponent = if mark == unsigned.size { 0 } else { try parsed_int(unsigned[mark + 1..]) }
  (whole, after_point) = unsigned[..mark].cut('.')
  places = after_point else []
  if whole.size + places.size == 0 or not are_digits(whole) or not are_digits(places) {
    return none
  }

  Parts { has_minus, whole, places, exponent }
}

// These are the limits that README.md and the advice give.
spec fn is_within_limits(parts: Parts) -> Bool {
  parts.whole.size + parts.places.size <= 1100 and -999 <= parts.exponent <= 999
}

// Each digit after the point divides by ten, and then the exponent moves the point.
spec fn means(parts: Parts, value: Ratio) -> Bool {
  digits = value_of_digits(parts.whole + parts.places, 10)
  signed = if parts.has_minus { -digits } else { digits }
  tens = parts.exponent - parts.places.size
  if tens >= 0 {
    value.is_worth(signed * big.power(10, tens), 1)
  } else {
    value.is_worth(signed, big.power(10, -tens))
  }
}

pub fn parse(text: Str) -> Typed fails Mistake {
  spec found = parts_of(unicode.trim(text).replace("−", "-"))

  // Every decimal within the limits is read, at exactly its value, and nothing else is.
  claim succeeds == (found is some(parts) and is_within_limits(parts))
  claim if succeeds and found is some(parts) {
    means(parts, result.value) and result.has_minus == parts.has_minus
  }

  // The page prints a true minus sign, so it has to read one too.
  plain = unicode.trim(text).replace("−", "-")
  if plain.is_empty() { fail Mistake.blank }
  if plain.has(',') { fail Mistake.comma }

  written = decimal.split(plain) else fail Mistake.not_decimal
  if written.exponent.abs() > max_exponent { fail Mistake.huge_exponent }
  digits =
    Nat.parse_decimal("{written.whole}{written.fraction}", max_digits) else fail Mistake.too_long

  whole = Ratio(Integer.from_sign_and_magnitude(written.is_negative, digits), Nat.from_u64(1))
  value = whole.scaled(10, written.exponent - written.fraction.size)
  Typed { value, has_minus: written.is_negative }
}
