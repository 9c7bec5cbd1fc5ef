import ./helpers { number }

expect ["0", "1", "9.99", "10", "0.1", "-0.099"].map(text => of(number(text)))
  == [0, 0, 0, 1, -1, -2]
