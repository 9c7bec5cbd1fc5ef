part of typed

// A decimal with no spaces around it, and with the minus sign that the page writes.
pub spec fn spelling(has_minus: Bool, whole: [u8], places: [u8], exponent: Int) -> [u8] {
  front = if places.is_empty() { whole } else { whole + "." + places }
  back = if exponent == 0 { [] } else { "e" + signed_decimal(exponent) }
  if has_minus { "−" + (front + back) } else { front + back }
}

pub proof fn spelling_is_read(
  text: Str,
  has_minus: Bool,
  whole: [u8],
  places: [u8],
  exponent: Int,
) {
  require text.bytes == spelling(has_minus, whole, places, exponent)
  require whole.size > 0, are_digits(whole), are_digits(places)
  require whole.size + places.size <= 1100, -999 <= exponent <= 999

  spec digits = value_of_digits(whole + places, 10)
  spec tens = exponent - places.size
  claim parse(text).has_minus == has_minus
  claim parse(text).value.is_worth(
    (if has_minus { -digits } else { digits }) * big.power(10, max(tens, 0)),
    big.power(10, max(-tens, 0)),
  )

  spec front = if places.is_empty() { whole } else { whole + "." + places }
  spec back: [u8] = if exponent == 0 { [] } else { "e" + signed_decimal(exponent) }
  nothing_is_trimmed(text, has_minus, front + back)
  plain_has_no_minus(front + back)
  minus_is_replaced(front + back)
  parts_are_found(has_minus, whole, places, front, back, exponent)
}

// This range has every character of a spelling but its sign, and no space.
spec fn are_plain(text: [u8]) -> Bool {
  every c in text { '-' <= c <= 'e' }
}

proof fn nothing_is_trimmed(text: Str, has_minus: Bool, body: [u8]) {
  require are_plain(body), body.size > 0, text.bytes == if has_minus { "−" + body } else { body }
  claim unicode.trim(text) == text
}

proof fn plain_has_no_minus(body: [u8]) {
  require are_plain(body)
  claim body.replace("−", "-") == body
}

proof fn minus_is_replaced(body: [u8]) {
  require are_plain(body)
  claim ("−" + body).replace("−", "-") == "-" + body
}

proof fn parts_are_found(
  has_minus: Bool,
  whole: [u8],
  places: [u8],
  front: [u8],
  back: [u8],
  exponent: Int,
) {
  require whole.size > 0, are_digits(whole), are_digits(places)
  require front == if places.is_empty() { whole } else { whole + "." + places }
  require back.is_empty() and exponent == 0 or back == "e" + signed_decimal(exponent)

  spec text = if has_minus { "-" + (front + back) } else { front + back }
  claim parts_of(text) is some(parts)
    and parts.has_minus == has_minus
    and parts.whole == whole
    and parts.places == places
    and parts.exponent == exponent

  spec unsigned = front + back
  prove unsigned[0] == whole[0]
  prove unsigned.find_in_or_end(exponent_marks) == front.size
  prove unsigned[..front.size] == front
  prove if not back.is_empty() { unsigned[front.size + 1..] == signed_decimal(exponent) }
  prove not whole.has('.')
}
