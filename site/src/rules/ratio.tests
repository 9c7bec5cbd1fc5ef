import ./helpers { fraction }

expect fraction(1, 10).plus(fraction(2, 10)).equals(fraction(3, 10))
expect fraction(1, 3).minus(fraction(1, 2)).equals(fraction(1, -6))
expect fraction(-2, 3).times(fraction(9, 4)).equals(fraction(-3, 2))
expect Ratio.whole(1).divided_by(Ratio.whole(0)) is none
expect Ratio.whole(3).scaled(2, -4).equals(fraction(3, 16))
expect fraction(3, 7).scaled(10, 2).equals(fraction(300, 7))
expect fraction(-1, 2).is_below(fraction(-1, 3)) and not fraction(1, 2).is_below(fraction(2, 4))
expect not fraction(1, 2).equals(fraction(-1, 2))
expect fraction(-12, 18).in_lowest_terms() == fraction(-2, 3)
expect fraction(0, 18).in_lowest_terms() == Ratio.whole(0)
