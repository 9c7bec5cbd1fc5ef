part of quick_compare

spec fn doubled(number: Int, twos: Int) -> Int { number * big.power(2, max(twos, 0)) }

proof fn whole_parts_keep_order(a: Ratio, b: Ratio, twos: Int) {
  spec (p, q) = (doubled(a.top().abs(), twos), doubled(a.bottom(), -twos))
  spec (r, s) = (doubled(b.top().abs(), twos), doubled(b.bottom(), -twos))
  claim if p / q < r / s { a.top().abs() * b.bottom() < b.top().abs() * a.bottom() }

  quotients_keep_order(p, q, r, s)
}

proof fn quotients_keep_order(p: Int, q: Int, r: Int, s: Int) {
  require p >= 0, q > 0, r >= 0, s > 0
  claim if p / q < r / s { p * s < r * q }
}
