import ./helpers { byte, double, number, stored }
import ./notation

fn values(ticks: [Float]) -> Text { ticks.map(tick => notation.text(tick.value())).join(" ") }
fn near(exact: Str, wanted: Str) -> Line { close_up(number(exact), number(wanted), byte) }

expect values(near("16.5", "16.4").ticks()) == "15 16 18 20"
expect values(near("-20", "-20").ticks()) == "−22 −20 −18"
expect values(near("0", "0").ticks()) == "−0.001953125 0 0.001953125"
expect values(near("20", "23").ticks()) == "18 20 22 24 26"
expect values(near("20", "100").ticks()) == "18 20 22"
expect values(near("-1e9", "-1e9").ticks()) == "−240 −224 −208"
expect values(near("224", "224").widened(2).ticks()) == "176 192 208 224 240"
expect values(near("20", "20").widened(4).labeled_ticks(stored("20"))) == "13 20 30"
expect values(everything(byte).labeled_ticks(stored("300"))) == "−240 240"

test "positions are to scale, even where the gaps double" {
  line = near("16.5", "16.4")
  expect line.ticks().map(tick => line.stored_spot(tick).percent.to_fixed(1))
    == ["8.0", "24.8", "58.4", "92.0"]
  (from, to) = line.catchment(stored("16"))
  expect from.to_fixed(1) == "16.4" and to.to_fixed(1) == "41.6"
  expect line.spot(number("1e999")) == Spot { percent: 97.0, is_in_view: false }
  expect line.spot(number("-1e999")) == Spot { percent: 3.0, is_in_view: false }
  expect line.spot(number("0")) == Spot { percent: 3.0, is_in_view: false }
}

expect near("248", "248").catchment(stored("248")) == (78.0, 100.0)

test "a line over all the doubles is crowded" {
  line = around([number("-1e999"), number("1e999")], double)
  expect line == everything(double)
  expect line.count() == 18_437_736_874_454_810_623 and line.ticks().size == 2
}

test "a number is drawn in the catchment of the one it's stored as" (
  format: Format,
  digits: i32,
  twos: i8,
) {
  exact = Ratio.whole(digits).scaled(2, twos / 2)
  line = around([exact], format)
  (from, to) = line.catchment(round(exact, format).stored)
  expect from <= line.spot(exact).percent <= to
}
