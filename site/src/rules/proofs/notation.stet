part of notation

proof fn fits_in_digits(number: Int, count: Int) {
  require count >= 1, 0 <= number < big.power(10, count)
  claim decimal(number).size <= count

  if number >= 10 { fits_in_digits(number / 10, count - 1) }
}

pub proof fn leading_zeros_add_nothing(zeros: Int, digits: [u8]) {
  require zeros >= 0
  claim value_of_digits(repeated_byte('0', zeros) + digits, 10) == value_of_digits(digits, 10)
}
