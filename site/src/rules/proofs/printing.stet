part of printing

// The point adds only zeros to the digits, and leaves each digit in its place.
proof fn point_keeps_value(digits: [u8], first_place: Int) {
  require digits.size > 0, typed.are_digits(digits)

  spec whole = notation.before_point(digits, first_place)
  spec places = notation.after_point(digits, first_place)
  spec tens = first_place + 1 - digits.size
  claim whole.size > 0 and typed.are_digits(whole) and typed.are_digits(places)
  claim whole.size == max(first_place + 1, 1) and places.size == max(-tens, 0)
  claim value_of_digits(whole + places, 10)
    == value_of_digits(digits, 10) * big.power(10, max(tens, 0))

  if first_place < 0 {
    notation.leading_zeros_add_nothing(-first_place, digits)
  } else if tens > 0 {
    mark.trailing_zeros_add_nothing(digits, tens)
  }
}

proof fn spelling_is_worth(printed: Str, figures: Figures) {
  require printed.bytes == spelling(figures), figures.length() <= 17, -500 <= figures.tens <= 500
  claim typed.parse(printed).has_minus == figures.is_negative
  claim typed.parse(printed).value.is_worth(figures.top(), figures.bottom())

  point_keeps_value(decimal(figures.digits), first_place_of(figures) - exponent_of(figures))
  typed.spelling_is_read(
    printed,
    figures.is_negative,
    whole_of(figures),
    places_of(figures),
    exponent_of(figures),
  )
}
