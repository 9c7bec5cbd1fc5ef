part of run

proof fn place_tells_if_rounded(made: Rounding) {
  require made.is_correct(made.stored.format)
  claim (made.place == :on_inner) == is_unrounded(made)
}

proof fn step_is_placed(run: Run, step: Int) {
  require run.has_step(step)
  claim if run.outcome(step) is :rounded(made) {
    run.start(step).is_finite() and (made.place == :on_inner) == is_unrounded(made)
  }

  if run.outcome(step) is :rounded(made) { place_tells_if_rounded(made) }
}
