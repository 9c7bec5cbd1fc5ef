// Finds a number's binary digits as a student would by hand, by doubling it again and again.
import ./ratio { Ratio }
import ./rounding { Rounding }

// Reaching the scale can take a thousand steps, so a long chain keeps only this many at each end.
const links_at_each_end = 3

// A number on the way to the scale, or a count of the ones that are left out.
pub type Link = number(Ratio) | skipped(Int)

pub data Step { key position: Int, before: Ratio, doubled: Ratio, digit: Int }

// The doubling at `again` starts from the same number as the one at `first`, so the digits repeat.
pub data Cycle { first: Int, again: Int }

// The number's size is `scaled` times 2 to the `exponent`. The steps end when the precision is
// full, or sooner if nothing is left over.
pub data Working {
  exponent: Int,
  chain: List<Link>,
  scaled: Ratio,
  steps: List<Step>,
  leftover: Ratio,
}

// Returns none for zero, and for a number that no scale is large enough for.
pub fn work(rounding: Rounding) -> Working? {
  size = rounding.exact.abs().in_lowest_terms()
  exponent = rounding.inner.exponent()
  scaled = size.scaled(2, -exponent).in_lowest_terms()
  if scaled.is_zero() or not scaled.is_below(Ratio.whole(2)) { return none }

  var leftover = split_digit(scaled).1, steps = List<Step>()
  for position in 1..=rounding.inner.format.precision_bits {
    if leftover.is_zero() { break }
    doubled = leftover.scaled(2, 1)
    (digit, rest) = split_digit(doubled)
    steps.push(Step { position, before: leftover, doubled, digit })
    leftover = rest
  }

  Working { exponent, chain: chain_to_scale(size, exponent), scaled, steps, leftover }
}

// Splits a number that's below 2 at its point.
fn split_digit(number: Ratio) -> (Int, Ratio) {
  one = Ratio.whole(1)
  if number.is_below(one) { (0, number) } else { (1, number.minus(one)) }
}

fn chain_to_scale(size: Ratio, exponent: Int) -> List<Link> {
  count = exponent.abs() + 1
  skipped = count - 2 * links_at_each_end
  if skipped <= 2 { return links(size, exponent, 0, count) }

  start = links(size, exponent, 0, links_at_each_end)
  start + [:skipped(skipped)] + links(size, exponent, count - links_at_each_end, count)
}

fn links(size: Ratio, exponent: Int, from: Int, to: Int) -> List<Link> {
  direction = if exponent < 0 { 1 } else { -1 }
  List.filled_by(to - from, i => Link.number(size.scaled(2, (from + i) * direction)))
}

// Doubling leaves the denominator alone, so `==` is enough here, and much quicker than `equals`.
pub fn Working.cycle(self) -> Cycle? {
  for i, step in @steps {
    if @steps[..i].first_where(it => it.before == step.before) is some(earlier) {
      return Cycle { first: earlier.position, again: step.position }
    }
  }

  none
}
