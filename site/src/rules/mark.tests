import ./helpers { double, fraction, number, stored, work_out }

fn cut(answer: Str, wanted: Ratio) -> Text {
  (plain, marked) = against(stored(answer, format: double), wanted).cut()
  "{plain}|{marked}"
}

expect cut("0.30078125", number("0.3")) == "0.300|78125"
expect cut("-0.33349609375", fraction(-1, 3)) == "−0.333|49609375"
expect cut("0.09375", number("0.1")) == "0.09|375"
expect cut("0.75", number("0.75")) == "0.75|"
expect cut("0", number("0")) == "0|"
expect cut("16", number("17")) == "1|6"
expect cut("12.5", number("14")) == "1|2.5"
expect cut("12.5", number("12")) == "12.|5"

// An error of exactly a power of ten starts one place before any that's smaller.
expect cut("100", number("90")) == "1|00"
expect cut("100", number("90.001")) == "10|0"
expect cut("1", number("0.999")) == "1.00|0"
expect cut("1", number("0.9991")) == "1.000|0"
expect cut("0", number(each("0.9", "-0.9"))) == "0.|0"

// These errors start at the answer's first digit, or left of it.
expect cut("10", number("100")) == "|10"
expect cut("-1", number("1000")) == "−|1"
expect cut("0.5", number(each("-0.5", "300"))) == "|0.5"
expect cut("0", number(each("1", "-1", "20"))) == "|0"

expect of_answer(work_out(each("1 ÷ 0", "200 + 200", "300 − 300"))) is none
