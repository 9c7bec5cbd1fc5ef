import ./helpers { fraction, number, read_rough }
import ./magnitude

expect for_sentence(number("255.5")) == "255.5"
  and for_sentence(fraction(1, 16384)) == "about 6.10 × 10⁻⁵"

fn listed(text: Str) -> Text { for_list(number(text)) else "whole" }

test "the list rounds a number from 31 characters on, counting its sign and its point" {
  expect listed("1.{"2".repeat(28)}") == "whole" and listed("-1.{"2".repeat(27)}") == "whole"
  expect listed("1e29") == "whole" and listed("0") == "whole"
  expect listed("1.{"2".repeat(29)}") == "1.2222222222222222222"
  expect listed("-1.{"7".repeat(28)}") == "−1.7777777777777777778"
  expect listed("1e30") == "1.0000000000000000000 × 10³⁰"
}

// The digits of 1/23 repeat after 22 places, and those of 1/29 make it a fraction.
test "a line over repeating digits adds no characters, and a fraction's slash adds one" {
  expect for_list(fraction(1, 23).scaled(10, -6)) is none
  expect for_list(fraction(1, 23).scaled(10, -7)) == "4.3478260869565217391 × 10⁻⁹"
  expect for_list(fraction(1, 29).scaled(10, -26)) is none
  expect for_list(fraction(1, 29).scaled(10, -27)) == "3.4482758620689655172 × 10⁻²⁹"
}

test "the list has a power of ten only where that's shorter" {
  digits = "1.{"2".repeat(40)}"
  expect listed("{digits}e19") == "12222222222222222222"
  expect listed("{digits}e27") == "1222222222222222222200000000"
  expect listed("{digits}e28") == "1.2222222222222222222 × 10²⁸"
  expect listed("{digits}e-7") == "0.00000012222222222222222222"
  expect listed("-{digits}e-8") == "−1.2222222222222222222 × 10⁻⁸"
}

test "the list's rounding carries through nines, and takes a tie to the even digit" {
  expect listed("9.{"9".repeat(40)}") == "10.000000000000000000"
  expect listed("1.00000000000000000005e40") == "1.0000000000000000000 × 10⁴⁰"
  expect listed("1.00000000000000000015e40") == "1.0000000000000000002 × 10⁴⁰"
}

test "a listed number is within half of its twentieth digit" (top: i32, bottom: u8, tens: i8) {
  exact = fraction(top, Int(bottom) + 1).power(7).scaled(10, tens)
  shown = for_list(exact) else return
  miss = read_rough(shown).minus(exact).abs()
  expect not Ratio.whole(5).scaled(10, magnitude.of(exact) - 20).is_below(miss)
  expect shown.char_count() <= 31
}
