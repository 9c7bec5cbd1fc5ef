// Finds a number's binary digits as a student would by hand, by doubling it again and again.
import big
import ./float { Float, PrecisionBits }
import ./ratio { Ratio }
import ./rounding { Place, Rounding, is_placed, sizes_grow }

part proofs/doubling

// Reaching the scale can take a thousand links, so a long chain keeps only this many at each end.
const links_at_each_end = 3

// A number on the way to the scale, or a count of the ones that are left out.
pub type Link = number(Ratio) | skipped(Int)

pub data Doubling { key position: Int, before: Ratio, doubled: Ratio, digit: Int }

// The doubling at `again` starts from the same number as the one at `first`, so the digits repeat.
pub data Cycle { first: Int, again: Int }

// The number's size is `scaled` times 2 to the `exponent`. The doublings end when the precision is
// full, or sooner if nothing is left over.
pub data Working {
  exponent: Int,
  chain: List<Link>,
  scaled: Ratio,
  doublings: List<Doubling>,
  leftover: Ratio,
}

// Whether `number` is `size` times 2 to this power.
spec fn is_shifted(number: Ratio, size: Ratio, twos: Int) -> Bool {
  number.is_worth(
    size.top() * big.power(2, max(twos, 0)),
    size.bottom() * big.power(2, max(-twos, 0)),
  )
}

// A chain runs from `size` to its scaled form, by one doubling or halving at a time. If it leaves
// any numbers out, that's in one place, which says how many.
spec fn is_chain(chain: [Link], size: Ratio, exponent: Int) -> Bool {
  missing = exponent.abs() + 1 - chain.size
  (missing == 0 or chain.get(links_at_each_end) is some(:skipped(_)))
    and chain.last() is some(:number(_))
    and every i, link in chain {
      moves = if i < links_at_each_end { i } else { i + missing }
      match link {
        :number(number) => is_shifted(number, size, if exponent < 0 { moves } else { -moves })
        :skipped(count) => 0 < i == links_at_each_end and count == missing + 1
      }
    }
}

// Whether `number` has this digit before its point, and `rest` after it.
spec fn splits_into(number: Ratio, digit: Int, rest: Ratio) -> Bool {
  0 <= digit <= 1
    and 0 <= rest.top() < rest.bottom()
    and rest.bottom() == number.bottom()
    and number.top() == digit * rest.bottom() + rest.top()
}

// What's after the point once this many of the doublings have been done.
spec fn rest_after(count: Int, doublings: [Doubling], leftover: Ratio) -> Ratio {
  if 0 <= count < doublings.size { doublings[count].before } else { leftover }
}

// Each one doubles what the last one left, and takes off the digit that lands before the point.
spec fn are_doublings(doublings: [Doubling], leftover: Ratio) -> Bool {
  every i, doubling in doublings {
    doubling.position == i + 1
      and doubling.doubled.is_worth(2 * doubling.before.top(), doubling.before.bottom())
      and splits_into(doubling.doubled, doubling.digit, rest_after(i + 1, doublings, leftover))
  }
}

// The doublings' digits, read as a whole number in binary.
spec fn read_binary(doublings: [Doubling]) -> Int {
  last = doublings.last() else return 0
  2 * read_binary(doublings[..doublings.size - 1]) + last.digit
}

spec fn read_padded(doublings: [Doubling], precision: Int) -> Int {
  read_binary(doublings) * big.power(2, precision - doublings.size)
}

// Whether the number lies this share of the way from its inner neighbor to its outer one.
spec fn is_share_of_gap(share: Ratio, rounding: Rounding) -> Bool {
  start = rounding.inner.size() * rounding.exact.bottom()
  end = rounding.outer().size() * rounding.exact.bottom()
  share.is_worth(rounding.reach() - start, end - start)
}

spec fn place_of(share: Ratio) -> Place {
  if share.top() == 0 { return :on_inner }
  if 2 * share.top() == share.bottom() { return :halfway }
  if 2 * share.top() < share.bottom() { :before_halfway } else { :past_halfway }
}

// Returns none for zero, and for a number that no scale is large enough for.
pub fn work(rounding: Rounding) -> Working? {
  spec inner = rounding.inner
  spec too_large = inner.format.infinity().size() * rounding.exact.bottom()

  claim (result is none) == (rounding.reach() == 0 or rounding.reach() >= too_large)

  // Every line of the working is right, and follows from the one before.
  claim if result is some(working) {
    after_point = rest_after(0, working.doublings, working.leftover)
    working.exponent == inner.exponent()
      and is_chain(working.chain, rounding.exact.abs().in_lowest_terms(), working.exponent)
      and is_shifted(working.scaled, rounding.exact.abs(), -working.exponent)
      and splits_into(working.scaled, inner.leading_digit(), after_point)
      and are_doublings(working.doublings, working.leftover)
  }

  // `round` doesn't double, yet these digits, with zeros after them, are its inner neighbor's.
  claim if result is some(working) {
    unused = inner.format.precision_bits - working.doublings.size
    (unused == 0 or unused > 0 and working.leftover.top() == 0)
      and read_padded(working.doublings, inner.format.precision_bits) == inner.fraction
  }

  // What's left over leads to the decision that `round` took.
  claim if result is some(working) {
    is_share_of_gap(working.leftover, rounding) and place_of(working.leftover) == rounding.place
  }

  size = rounding.exact.abs().in_lowest_terms()
  exponent = rounding.inner.exponent()
  shifted = size.scaled(2, -exponent)
  scaled = shifted.in_lowest_terms()
  proof lowest_terms_keep_the_shift(rounding.exact.abs(), size, shifted, scaled, -exponent)
  proof when_it_can_be_scaled(rounding, scaled)
  if scaled.is_zero() or not scaled.is_below(Ratio.whole(2)) { return none }

  (leading_digit, start) = split_digit(scaled)
  (doublings, leftover) = double_repeatedly(start, rounding.inner.format.precision_bits)
  spec digits = read_padded(doublings, inner.format.precision_bits)
  proof doubling_agrees(rounding, scaled, leading_digit, start, digits, leftover)
  Working { exponent, chain: chain_to_scale(size, exponent), scaled, doublings, leftover }
}

// Returns the doublings, and what's left over after them.
fn double_repeatedly(start: Ratio, precision: PrecisionBits) -> (List<Doubling>, Ratio) {
  proved require 0 <= start.top() < start.bottom()
  claim are_doublings(result.0, result.1) and rest_after(0, result.0, result.1) == start
  claim result.0.size == precision or result.0.size < precision and result.1.top() == 0
  claim expands_to(start, precision, read_padded(result.0, precision), result.1)

  var leftover = start, doublings = List<Doubling>()
  for position in 1..=precision {
    invariant doublings.size == position - 1

    // The doublings so far follow from each other, and their digits are the start of the expansion.
    invariant are_doublings(doublings, leftover) and rest_after(0, doublings, leftover) == start
    invariant expands_to(start, doublings.size, read_binary(doublings), leftover)

    if leftover.is_zero() { break }
    doubled = leftover.scaled(2, 1)
    (digit, rest) = split_digit(doubled)
    doublings.push(Doubling { position, before: leftover, doubled, digit })
    leftover = rest
  }

  proof zeros_follow(start, doublings.size, precision, read_binary(doublings), leftover)
  (doublings, leftover)
}

// Splits a number that's below 2 at its point.
fn split_digit(number: Ratio) -> (Int, Ratio) {
  proved require 0 <= number.top() < 2 * number.bottom()
  claim splits_into(number, result.0, result.1)

  one = Ratio.whole(1)
  if number.is_below(one) { (0, number) } else { (1, number.minus(one)) }
}

fn chain_to_scale(size: Ratio, exponent: Int) -> List<Link> {
  claim is_chain(result, size, exponent)

  count = exponent.abs() + 1
  skipped = count - 2 * links_at_each_end
  if skipped <= 2 { return links(size, exponent, 0, count) }

  start = links(size, exponent, 0, links_at_each_end)
  start + [:skipped(skipped)] + links(size, exponent, count - links_at_each_end, count)
}

fn links(size: Ratio, exponent: Int, from: Int, to: Int) -> List<Link> {
  direction = if exponent < 0 { 1 } else { -1 }
  List.filled_by(to - from, i => Link.number(size.scaled(2, (from + i) * direction)))
}

// Doubling leaves the denominator alone, so `==` is enough here, and much quicker than `equals`.
pub fn Working.cycle(self) -> Cycle? {
  claim if are_doublings(@doublings, @leftover) and result is some(cycle) {
    1 <= cycle.first < cycle.again <= @doublings.size
      and @doublings[cycle.first - 1].before == @doublings[cycle.again - 1].before
  }

  for i, doubling in @doublings {
    if @doublings[..i].first_where(it => it.before == doubling.before) is some(earlier) {
      return Cycle { first: earlier.position, again: doubling.position }
    }
  }

  none
}
