part of number_line

proof fn ranks_follow_values(a: Float, b: Float) {
  claim if a.format == b.format {
    (rank(a) < rank(b)) == (a.signed_size() < b.signed_size())
      and (rank(a) == rank(b)) == (a.signed_size() == b.signed_size())
  }

  if a.format == b.format {
    sizes_grow(a, b)
    sizes_grow(b, a)
  }
}

proof fn rank_reads_back(format: Format, place: Int) {
  require place.abs() <= rank(format.infinity())
  claim at_rank(format, place).format == format and rank(at_rank(format, place)) == place
}

proof fn finite_by_rank(float: Float) {
  claim rank(float.format.largest()) == rank(float.format.infinity()) - 1 >= 5
  claim float.is_finite() == (rank(float).abs() < rank(float.format.infinity()))
}

proof fn holds_by_rank(line: Line, float: Float) {
  about line.holds(float)
  claim line.holds(float)
    == (float.format == line.format
      and rank(float).abs() < rank(line.format.infinity())
      and line.low <= rank(float) <= line.high)

  finite_by_rank(float)
  rank_reads_back(line.format, line.low)
  rank_reads_back(line.format, line.high)
  ranks_follow_values(at_rank(line.format, line.low), float)
  ranks_follow_values(float, at_rank(line.format, line.high))
}

proof fn ends_are_outermost(line: Line, first: Float, last: Float) {
  require first == line.first(), last == line.last()
  claim if line.count() > 1 { first.signed_size() < last.signed_size() }
  claim every float: Float {
    if line.holds(float) {
      first.signed_size() <= float.signed_size() <= last.signed_size()
    }
  } by {
    ranks_follow_values(first, float)
    ranks_follow_values(float, last)
  }

  ranks_follow_values(first, last)
}

proof fn ranks_leave_no_gap(line: Line, ticks: [Float], start: Int) {
  require every i, tick in ticks { tick.format == line.format and rank(tick) == start + i }
  require every float: Float {
    if line.holds(float) { 0 <= rank(float) - start < ticks.size }
  }

  claim every float: Float {
    if line.holds(float) {
      any tick in ticks { tick.signed_size() == float.signed_size() }
    }
  } by {
    ranks_follow_values(ticks[rank(float) - start], float)
  }

  claim every i in 1..ticks.size { ticks[i - 1].signed_size() < ticks[i].signed_size() } by {
    ranks_follow_values(ticks[i - 1], ticks[i])
  }
}
