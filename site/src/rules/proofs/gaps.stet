part of gaps

proof fn gap_follows_scale(float: Float) {
  about gap_after(float)
  claim if float.is_finite() { gap_after(float) == big.power(2, max(float.scale, 1) - 1) }
}

proof fn last_scale_has_largest_gap(start: Float) {
  require start == Float { ..start.format.largest(), fraction: 0 }
  claim starts_gap(start, start.format) and gap_after(start) == big.power(2, start.scale - 1)
  claim every float: Float {
    if starts_gap(float, start.format) { gap_after(float) <= gap_after(start) }
  } by {
    big.power_of_two_is_monotonic(min(max(float.scale, 1), start.scale) - 1, start.scale - 1)
  }
}
