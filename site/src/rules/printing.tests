import ./float { Format }
import ./helpers { byte, double, half, lesson, number, stored, work_out }
import ./presets { Preset }

fn printed(entry: Str, format: Format = double) -> Text { text(stored(entry, format: format)) }

test "no zeros end the digits after a point, and a whole number has no point" {
  expect ["1.50", "2.0", "1200", "-12.034", "0.0120"].map(entry => printed(entry))
    == ["1.5", "2", "1200", "−12.034", "0.012"]
  expect printed("65504", format: half) == "65500"
}

test "an exponent starts at 10¹⁶, and under 0.0001" {
  expect printed("9999999999999998") == "9999999999999998" and printed("1e16") == "1e16"
  expect printed("0.0001") == "0.0001" and printed("0.00009999") == "9.999e-5"
  expect printed("6.02e23") == "6.02e23" and printed("-1.5e-7") == "−1.5e-7"
}

// Each of these is stored as a little less than the limit.
test "the printed size decides on an exponent, and not the stored one" {
  expect printed("0.0001", format: Preset.single.format()) == "0.0001"
  expect printed("1e16", format: Format { scale_bits: 8, precision_bits: 8 }) == "1e16"
}

expect printed("0") == "0" and printed("-0") == "−0"

test "what's printed is well formed, and is typed back as the same bits" (
  format: Format,
  is_negative: Bool,
  scale: u16,
  bits: Size,
) {
  answer = Float {
    format,
    is_negative,
    scale: Int(scale) % format.special_scale(),
    fraction: bits % format.fraction_count(),
  }

  shown = text(answer)
  expect stored(shown, format: format) == answer

  size = number(shown).abs()
  (front, exponent) = shown.replace("−", "").cut('e')
  (whole, places) = front.cut('.')
  is_plain = size.is_zero() or not size.is_below(number("0.0001")) and size.is_below(number("1e16"))
  expect (exponent is none) == is_plain
  expect is_plain or whole.size == 1 and whole != "0"
  expect whole == "0" or not whole.starts_with("0")
  if places is some(digits) { expect digits.size > 0 and not digits.ends_with("0") }
}

test "printing hides the error only if it gives the true answer, and there's an error to hide" {
  expect hides_error(work_out(each("0.1 + 0.1", "-0.1 × 2", "1e23 × 1"), format: double))
  expect hides_error(work_out("0.1 + 0.2", format: byte))
  sum = each("0.1 + 0.2", "0.5 + 0.25", "1 ÷ 3", "0.1 − 0.1", "1 ÷ 0", "0 ÷ 0", "0.005 × 0.005")
  expect not hides_error(work_out(sum, format: lesson))
}

// An infinity's bits would be worth 256, if they were read as a number's.
expect not hides_error(work_out("16 × 16", format: lesson))

test "the printing alone differs only if the answer is right, and is printed as another number" {
  expect alone_differs(work_out(each("0.125 + 0.0625", "-0.125 − 0.0625", "0.126 + 0.0615")))
  sum = each("0.1 + 0.2", "0.5 + 0.25", "1 ÷ 3", "0.1 − 0.1", "1 ÷ 0", "0 ÷ 0", "16 × 16")
  expect not alone_differs(work_out(sum))
}
