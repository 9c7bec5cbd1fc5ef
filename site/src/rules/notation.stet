// Writes a number out exactly, however many digits that takes.
import big { Nat }
import ./ratio { Ratio }

part proofs/notation

// A quotient's digits can take quadrillions of places to repeat, so past this it's a fraction.
const longest_cycle = 24

pub type Digits =
  | ending(whole: Text, places: Text)
  | repeating(whole: Text, places: Text, cycle: Text)
  | fraction(top: Text, bottom: Text)

pub data Notation { is_negative: Bool, digits: Digits }

spec fn read_digits(digits: Str) -> Int { value_of_digits(digits, 10) }

// The number that a reader takes these digits to mean, as a numerator and a denominator.
spec fn meaning(digits: Digits) -> (Int, Int) {
  match digits {
    :ending(whole, places) => {
      shift = big.power(10, places.size)
      (read_digits(whole) * shift + read_digits(places), shift)
    }
    :repeating(whole, places, cycle) => {
      (shift, nines) = (big.power(10, places.size), big.power(10, cycle.size) - 1)
      start = read_digits(whole) * shift + read_digits(places)
      (start * nines + read_digits(cycle), shift * nines)
    }
    :fraction(top, bottom) => (read_digits(top), read_digits(bottom))
  }
}

spec fn spells(digits: Digits, top: Int, bottom: Int) -> Bool {
  meaning(digits).1 > 0 and meaning(digits).0 * bottom == top * meaning(digits).1
}

pub fn write(number: Ratio) -> Notation {
  claim result.is_negative == (number.top() < 0)
  claim spells(result.digits, number.top().abs(), number.bottom())
  claim if result.digits is :ending(whole, _) { whole.size > 0 }

  lowest = number.abs().in_lowest_terms()
  digits = write_digits(lowest.numerator.magnitude, lowest.denominator)
  Notation { is_negative: number.is_negative(), digits }
}

fn write_digits(top: Nat, bottom: Nat) -> Digits {
  proved require bottom.value() > 0
  claim spells(result, top.value(), bottom.value())
  claim if result is :ending(whole, _) { whole.size > 0 }

  division = top.div_rem(bottom) else never
  whole = division.quotient.decimal()
  (places, rest) = divide_on(division.remainder, bottom, places_before_cycle(bottom))
  if rest.is_zero() { return :ending(whole, places) }

  for size in 1..=longest_cycle {
    (cycle, next_rest) = divide_on(rest, bottom, size)
    if next_rest == rest { return :repeating(whole, places, cycle) }
  }

  :fraction(top.decimal(), bottom.decimal())
}

// Carries a long division on for `count` more digits, and returns them with what then remains.
fn divide_on(remainder: Nat, divisor: Nat, count: Size) -> (Text, Nat) {
  proved require remainder.value() < divisor.value()
  claim result.0.size == count and result.1.value() < divisor.value()
  claim read_digits(result.0) * divisor.value() + result.1.value()
    == remainder.value() * big.power(10, count)

  if count == 0 { return ("", remainder) }
  division = remainder.mul(Nat.from_u64(10).pow(count)).div_rem(divisor) else never
  proof fits_in_digits(division.quotient.value(), count)
  digits = division.quotient.decimal()
  proof leading_zeros_add_nothing(count - digits.size, digits)
  ("0".repeat(count - digits.size) + digits, division.remainder)
}

// Each decimal place uses up one 2 and one 5 of the denominator.
fn places_before_cycle(denominator: Nat) -> Size {
  twos = denominator.trailing_zeros() else 0
  var rest = denominator.shr(twos), fives = 0

  // Taking the fives out many at a time is much quicker for a long number.
  for batch in [25, 1] {
    divisor = Nat.from_u64(5).pow(batch)
    while rest.div_rem(divisor) is some(division) and division.remainder.is_zero() {
      rest = division.quotient
      fives += batch
    }
  }

  max(twos, fives)
}

// The number as plain text, with any repeating digits in brackets, as in 0.1(6).
pub fn text(number: Ratio) -> Text { write(number).text() }

pub fn Notation.text(self) -> Text {
  match @digits {
    :ending(whole, "") => "{@sign()}{whole}"
    :ending(whole, places) => "{@sign()}{whole}.{places}"
    :repeating(whole, places, cycle) => "{@sign()}{whole}.{places}({cycle})"
    :fraction(top, bottom) => "{@sign()}{top}/{bottom}"
  }
}

pub fn Notation.sign(self) -> Text { sign(@is_negative) }

// What goes before a number's digits. It's a true minus sign, and not a hyphen.
pub fn sign(is_negative: Bool) -> Text {
  if is_negative { "−" } else { "" }
}

pub spec fn joined(whole: [u8], places: [u8]) -> [u8] {
  if places.is_empty() { whole } else { whole + "." + places }
}

pub spec fn before_point(digits: [u8], first_place: Int) -> [u8] {
  if first_place < 0 { return "0" }
  if first_place < digits.size { return digits[..first_place + 1] }
  digits + repeated_byte('0', first_place + 1 - digits.size)
}

pub spec fn after_point(digits: [u8], first_place: Int) -> [u8] {
  if first_place < 0 { return repeated_byte('0', -first_place - 1) + digits }
  if first_place < digits.size { digits[first_place + 1..] } else { [] }
}

// Writes these digits with the first in the place of this power of ten, adding any zeros that it
// takes to reach the point.
pub fn with_point(digits: Str, first_place: Int) -> Text {
  require not digits.is_empty()
  claim result == joined(before_point(digits, first_place), after_point(digits, first_place))

  whole_size = first_place + 1
  if whole_size <= 0 { return "0.{"0".repeat(-whole_size)}{digits}" }
  if whole_size >= digits.size { return digits + "0".repeat(whole_size - digits.size) }
  "{digits[..whole_size]}.{digits[whole_size..]}"
}

pub const raised_digits: List<Text> = ["⁰", "¹", "²", "³", "⁴", "⁵", "⁶", "⁷", "⁸", "⁹"]

// Writes a power with its exponent raised, as in 2⁻⁴.
pub fn power(base: Int, exponent: Int) -> Text {
  digits = "{exponent.abs()}".bytes.map(digit => raised_digits[digit - '0']).join("")
  "{base}{if exponent < 0 { "⁻" } else { "" }}{digits}"
}
