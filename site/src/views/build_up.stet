// How the error of a run builds up, with the controls that choose a step.
import icons { Icon }
import page
import ../rules/run { Run }
import ./error_chart { ErrorChart }
import ./step_list { StepList }

// This many pixels are enough for an event's name and a few lines of digits.
const largest_usual_gap = 240.0

pub view BuildUp(run: Run, step: Int, on.choose: Int) {
  var gap = 0.0

  // The answer above this section has a different height at each step. So that the controls stay
  // under the pointer, a gap fills the room that it gives up, and scrolling makes up for the rest.
  action choose(chosen: Int) {
    queue if running

    before = top_of("#chart")
    on.choose(chosen)
    await next_draw()
    needed = @gap + before - top_of("#chart")
    @gap = max(if needed <= largest_usual_gap { needed } else { needed + top_of("html") }, 0.0)
    await next_draw()
    scroll_down(top_of("#chart") - before)
  }

  task close_gap {
    restart on run

    @gap = 0.0
  }

  <section id="build-up" style.--gap-above="{@gap.round_to(2)}px">
    <h2>"How the error builds up"</h2>
    <ErrorChart run={run} step={step} on.choose={choose(value)}>
      <Chooser times={run.times()} step={step} on.choose={choose(value)}/>
    </ErrorChart>
    <StepList run={run} step={step}/>
  </section>
}

fn top_of(selector: Str) -> F64 { page.rect(selector)?.y else 0.0 }

fn scroll_down(pixels: F64) {
  if pixels.abs() < 1.0 { return }
  Window.scroll("html", 0, (pixels - top_of("html")).round().to_int() else panic("it's a length"))
}

// A long run has more steps than the slider has pixels, so the buttons reach those in between.
view Chooser(times: Int, step: Int, on.choose: Int) {
  <div class="chooser">
    <input
      type="range"
      aria-label="Step"
      min="1"
      max={times}
      value={step}
      on.input={on.choose(value)}
    />
    <Nudge label="Previous step" to={step - 1} times={times} on.choose={on.choose(value)}>
      <Icon name={icons.chevron_left}/>
    </Nudge>
    <b>"Step {step.with_commas()}"</b>
    <Nudge label="Next step" to={step + 1} times={times} on.choose={on.choose(value)}>
      <Icon name={icons.chevron_right}/>
    </Nudge>
  </div>
}

// At an end of the run it isn't `disabled`, which would take the keyboard's focus away.
view Nudge(label: Str, to: Int, times: Int, children: view(), on.choose: Int) {
  is_in_run = 1 <= to <= times

  <button
    class="icon"
    aria-label={label}
    aria-disabled={not is_in_run}
    on.click={if is_in_run { on.choose(to) }}
  >
    children()
  </button>
}
