import ./helpers { byte, double }
import ./notation
import ./number_line

fn doublings(scale_bits: Int, precision_bits: Int) -> Text {
  last_doublings(Format { scale_bits, precision_bits })
    .map(at => notation.text(at.value()))
    .join(" ")
}

expect doublings(4, 8) == "16 32 64 128"
expect doublings(3, 8) == "1 2 4 8"
expect doublings(2, 8) == "2"

expect notation.text(smallest(byte)) == "0.001953125" and notation.text(largest(byte)) == "16"
expect smallest(double).equals(Ratio.whole(1).scaled(2, -1074))
expect largest(double).equals(Ratio.whole(1).scaled(2, 971))

test "the gaps are those that are found by measuring between all of the ticks" {
  format = Format { scale_bits: each(2, 3, 4), precision_bits: each(1, 2, 3) }
  ticks = number_line.everything(format).ticks().filter(tick => not tick.is_negative)
  measured = List.filled_by(ticks.size - 1, i => ticks[i + 1].value().minus(ticks[i].value()))
  var doubled = List<Float>()
  for i in 1..measured.size {
    if measured[i].equals(measured[i - 1].scaled(2, 1)) { doubled.push(ticks[i]) }
  }

  expect last_doublings(format) == doubled[max(doubled.size - 4, 0)..]
  expect smallest(format).equals(measured[0])
    and largest(format).equals(measured[measured.size - 1])
}
