// Draws the total error at every step of a run.
import ../rules/chart { Chart }
import ../rules/ratio { Ratio }
import ../rules/run { Run }
import ../rules/shorten
import ./numbers { Exact }

// With more steps than this, the points are small enough to merge into a line.
const most_large_points = 40

pub view ErrorChart(run: Run, step: Int, children: view(), on.choose: Int) {
  live drawn = chart.of_run(run)
  left = chart.left_of(step, run).round_to(2)

  <figure id="chart">
    <div class="graph" role="img" aria-label="A chart of the total error at each step">
      <b>"Total error"</b>
      <div class="end highest">
        if @drawn.highest is some(error) { <EndLabel error={error}/> }
      </div>
      <div
        class="area"
        role="presentation"
        on.click={on.choose(chart.step_nearest(100.0 * event.x / event.width, run))}
      >
        <span class="zero-label" style.top="{@drawn.zero_top.round_to(2)}%">"0"</span>
        <svg>
          <Points drawn={@drawn} radius={if run.times() <= most_large_points { 3.5 } else { 1.5 }}/>
          <line class="picked-line" x1="{left}%" x2="{left}%" y1="0" y2="100%"/>
          if @drawn.points.first_where(point => point.step == step) is some(point) {
            <circle class="picked-point" cx="{left}%" cy="{point.top.round_to(2)}%" r="7"/>
          }
        </svg>
      </div>
      <div class="end lowest">
        if @drawn.lowest is some(error) { <EndLabel error={error}/> }
      </div>
      <div class="step-labels">
        for labeled in chart.labeled_steps(run) {
          <span style.left="{chart.left_of(labeled, run).round_to(2)}%">
            {labeled.with_commas()}
          </span>
        }
      </div>
      <b class="step-name">"Step"</b>
    </div>
    children()
    <figcaption>
      "Above the line at zero the computer's answer is too high, and below it too low. "
      "The upright line is at the chosen step."
      if @drawn.points.size < run.times() { " {why_no_points(run, @drawn.points.size + 1)}" }
    </figcaption>
  </figure>
}

view EndLabel(error: Ratio) {
  if shorten.about_if_long(error, :chart_axis) is some(rough_size) {
    {rough_size}
  } else {
    <Exact number={error} has_plus={true}/>
  }
}

view Points(drawn: Chart, radius: F64) {
  zero = drawn.zero_top.round_to(2)

  if drawn.highest is not none { <line class="end-line" x1="0" x2="100%" y1="0" y2="0"/> }
  if drawn.lowest is not none {
    <line class="end-line" x1="0" x2="100%" y1="100%" y2="100%"/>
  }
  <line class="zero-line" x1="0" x2="100%" y1="{zero}%" y2="{zero}%"/>
  for point in drawn.points {
    <circle class="point" cx="{point.left.round_to(2)}%" cy="{point.top.round_to(2)}%" r={radius}/>
  }
}

// Once a step has no point, no later one has. The chosen step may be before an overflow, which the
// top of the page then doesn't name, so this does.
fn why_no_points(run: Run, first: Int) -> Text {
  (from, to) = (first.with_commas(), run.times().with_commas())
  steps = if first == 1 {
    "No step has a point"
  } else if first == run.times() {
    "Step {to} has no point"
  } else {
    "Steps {from} to {to} have no point"
  }

  if run.true_answer(first) is none { return "{steps}, because there's no true answer to compare." }
  if run.answer(first).is_nan() { return "{steps}, because the computer's answer is NaN." }
  cause = if first == 1 { "" } else { ", after an overflow at step {from}" }
  "{steps}, because the computer's answer is infinite{cause}, and so is its error."
}
