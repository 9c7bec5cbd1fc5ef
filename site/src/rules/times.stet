// Reads how many times the operation is to be done.
import ./notation
import ./operation { Operation }
import ./ratio { Ratio }
import ./run { Times, max_times }
import ./typed

// Each step of a product or a quotient can add the second number's digits to the true answer.
pub const max_added_digits = 5000

pub fn most_allowed(operation: Operation, second: Ratio) -> Times {
  claim if operation is :add | :subtract { result == 1000 }
  claim if operation is :multiply | :divide and notation.write(second) returns written {
    written.digits is :ending(whole, places) and every times: Times {
      (times <= result) == (times * (whole.size + places.size) <= 5000)
    }
  }

  if operation is :add | :subtract { return max_times }
  :ending(whole, places) = notation.write(second).digits else panic("a typed number's digits end")
  min(max_times, max_added_digits / (whole.size + places.size))
}

// It's read as the two numbers are, except that the limit may be typed as the page writes it.
pub fn parse(text: Str, most: Times) -> Times? {
  claim if result is some(times) { times <= most }

  number = typed.parse(if text.trim() == "1,000" { "1000" } else { text }) catch _ { return none }
  whole_up_to(most, number.value)
}

fn whole_up_to(most: Times, number: Ratio) -> Times? {
  claim every times: Times {
    (result == times) == (times <= most and number.is_worth(times, 1))
  }

  division = number.numerator.magnitude.div_rem(number.denominator) else never
  if number.is_negative() or not division.remainder.is_zero() { return none }

  whole = try division.quotient.to_u64()
  if 1 <= whole <= u64(most) { Int(whole) } else { none }
}
