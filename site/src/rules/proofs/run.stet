part of run

proof fn place_tells_if_rounded(rounding: Rounding) {
  require rounding.is_correct(rounding.stored.format)
  claim (rounding.place == :on_inner) == is_unrounded(rounding)
}

proof fn step_is_placed(run: Run, step: Int) {
  require run.has_step(step)
  claim if run.outcome(step) is :rounded(rounding) {
    run.start(step).is_finite() and (rounding.place == :on_inner) == is_unrounded(rounding)
  }

  if run.outcome(step) is :rounded(rounding) { place_tells_if_rounded(rounding) }
}
