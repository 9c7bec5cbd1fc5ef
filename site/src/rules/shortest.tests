import ./float { Format }
import ./helpers { byte, double, number, stored }

fn spelled(found: Figures) -> Text {
  "{if found.is_negative { "-" } else { "" }}{found.digits}e{found.tens}"
}

fn shortest(text: Str, format: Format = byte) -> Text {
  spelled(for_answer(stored(text, format: format)))
}

const coarse = Format { scale_bits: 5, precision_bits: 1 }

expect shortest("0.3125") == "3e-1" and shortest("-0.34375") == "-34e-2"

test "of two that are as near, the even one is taken" {
  expect shortest("1.25") == "12e-1" and shortest("3.75") == "38e-1"
}

// Both of these could be printed as a power of ten, or as the 9 just below it.
test "a power of ten has one digit, and is taken only if it's the nearest" {
  expect shortest("96", format: coarse) == "1e2"
  expect shortest("0.09375", format: coarse) == "9e-2"
}

// 1e23 is halfway between two doubles.
test "a decimal that's halfway to a neighbor belongs to the even number alone" {
  even = stored("1e23", format: double)
  expect spelled(for_answer(even)) == "1e23"
  expect spelled(for_answer(even.next())) == "10000000000000001e7"
}

// This is 2⁻²⁴. The nearest 16 digits end in 2, and are stored as the double below it.
test "the farther of two is taken if the nearer is stored as something else" {
  expect shortest("5.9604644775390625e-8", format: double) == "5960464477539063e-23"
}

test "the ends of the doubles are as Python has them" {
  expect spelled(for_answer(double.smallest())) == "5e-324"
  expect spelled(for_answer(double.largest())) == "17976931348623157e292"
  expect shortest("2.2250738585072014e-308", format: double) == "22250738585072014e-324"
}

// This goes the other way: it stores every decimal of up to three digits, and keeps the best for
// each pattern of bits.
test "every number of the small formats agrees with a search of all short decimals" {
  set_time_limit(120s)
  (scale_bits, precision_bits) = each((2, 1), (4, 1), (4, 2), (4, 3), (3, 5))
  format = Format { scale_bits, precision_bits }
  var best = Map<(Int, Int), (Int, Int)>()
  for digits in 1..1000 {
    if digits % 10 == 0 { continue }
    for tens in -5..=2 {
      float = stored("{digits}e{tens}", format: format)
      key = (float.scale, float.fraction)
      if best.get(key) is some(held) and not is_better((digits, tens), held, float) { continue }
      best[key] = (digits, tens)
    }
  }

  var float = format.smallest()
  while float.is_finite() {
    (digits, tens) = best.get((float.scale, float.fraction)) else panic("it needs more digits")
    expect spelled(for_answer(float)) == "{digits}e{tens}"
    expect spelled(for_answer(Float { ..float, is_negative: true })) == "-{digits}e{tens}"
    float = float.next()
  }
}

fn is_better(one: (Int, Int), other: (Int, Int), float: Float) -> Bool {
  if "{one.0}".size != "{other.0}".size { return one.0 < other.0 }
  miss = number("{one.0}e{one.1}").minus(float.value()).abs()
  other_miss = number("{other.0}e{other.1}").minus(float.value()).abs()
  miss.is_below(other_miss) or miss.equals(other_miss) and one.0 % 2 == 0
}

type FiniteScale = Int where 1 <= it <= 2046

test "a double has the digits that this machine prints" (scale: FiniteScale, bits: u64) {
  for fraction in [0, Int(bits >> 12), Int((bits *% 0x9e37_79b9_7f4a_7c15) >> 12)] {
    machine = F64.from_bits(u64((scale << 52) + fraction))
    found = for_answer(Float { ..double.zero(), scale, fraction })
    expect found.value().equals(number("{machine}")) and found.digits % 10 != 0
  }
}
