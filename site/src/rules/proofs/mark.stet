part of mark

pub proof fn trailing_zeros_add_nothing(digits: [u8], zeros: Int) {
  require zeros >= 0
  claim value_of_digits(digits + repeated_byte('0', zeros), 10)
    == value_of_digits(digits, 10) * big.power(10, zeros)

  if zeros > 0 { trailing_zeros_add_nothing(digits, zeros - 1) }
}

proof fn padding_keeps_value(marked: Marked, places: Text, answer: Float) {
  spec zeros = marked.places.size - places.size
  spec digits =
    value_of_digits(marked.whole, 10) * big.power(10, places.size) + value_of_digits(places, 10)

  require zeros >= 0, marked.is_negative == answer.is_negative
  require value_of_digits(marked.places, 10) == value_of_digits(places, 10) * big.power(10, zeros)
  require digits * big.power(2, answer.format.unit_halvings())
    == answer.size() * big.power(10, places.size)

  claim marked.spells(answer)

  big.exponents_add(10, places.size, zeros)
}

proof fn reaches_lower_places(top: Int, bottom: Int, low: Int, high: Int) {
  require bottom > 0, low <= high, magnitude.reaches(top, bottom, high)
  claim magnitude.reaches(top, bottom, low)
  decreases high - low

  if low < high { reaches_lower_places(top, bottom, low + 1, high) }
}
