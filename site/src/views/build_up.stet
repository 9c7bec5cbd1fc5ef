// How the error of a run builds up, from step to step.
import ../rules/run { Run }
import ./error_chart { ErrorChart }
import ./step_list { StepList }

pub view BuildUp(run: Run, step: Int) {
  <section id="build-up">
    <h2>"How the error builds up"</h2>
    <ErrorChart run={run} step={step}/>
    <StepList run={run} step={step}/>
  </section>
}
