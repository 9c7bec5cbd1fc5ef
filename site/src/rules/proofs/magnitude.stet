part of magnitude

proof fn length_gives_size(number: Int) {
  require number > 0
  claim big.power(10, decimal(number).size - 1) <= number < big.power(10, decimal(number).size)

  if number >= 10 { length_gives_size(number / 10) }
}

// The lengths of a fraction's two parts give its first digit's place, or the one before that.
proof fn lengths_give_size(top: Int, bottom: Int, guess: Int) {
  require top > 0, bottom > 0, guess == decimal(top).size - decimal(bottom).size
  claim reaches(top, bottom, guess - 1) and not reaches(top, bottom, guess + 1)

  spec above = decimal(top).size
  spec below = decimal(bottom).size
  length_gives_size(top)
  length_gives_size(bottom)
  big.exponents_add(10, above - 1, max(1 - guess, 0))
  big.exponents_add(10, below, max(guess - 1, 0))
  big.exponents_add(10, below - 1, max(guess + 1, 0))
}
