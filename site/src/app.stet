import calls { CallError }
import ./rules/calculation { Calculation, Stage }
import ./rules/float { Format, PrecisionBits, ScaleBits }
import ./rules/operation { Operation }
import ./rules/run { Run }
import ./rules/typed
import ./views/answer { Answer }
import ./views/bit_controls { BitControls }
import ./views/examples { Examples }
import ./views/ledger { Ledger }
import ./views/neighbors { Neighbors }
import ./views/sizes { Sizes }
import ./views/storing { Storing }
import ./views/sum_controls { SumControls }

// These five parameters are kept in the address, so a calculation can be shared as a link.
view Calculator(
  edit a: Text = "0.1",
  edit op: Operation = :add,
  edit b: Text = "0.2",
  edit scale: ScaleBits = 4,
  edit precision: PrecisionBits = 8,
) at "/" {
  // This is kept here so that it lasts while a number is being retyped.
  var stage = Stage.first
  live format = Format { scale_bits: @scale, precision_bits: @precision }
  live run = try_run(@a, @op, @b, @format)

  <title>"What the Computer Stores"</title>
  <main>
    <header>
      <h1>"What the Computer Stores"</h1>
      <p>
        "A computer has only a few binary digits for each number, so it rounds. "
        "See where, and by exactly how much."
      </p>
      <Examples/>
    </header>
    <div class="controls">
      <SumControls first={edit @a} operation={edit @op} second={edit @b}/>
      <BitControls scale={edit @scale} precision={edit @precision}/>
    </div>
    <div class="results">
      if @run is some(run) {
        <Results run={run} step={run.times()} stage={edit @stage}/>
      } else {
        <p class="empty">"The answer appears here once both boxes hold a number."</p>
      }
    </div>
  </main>
}

view Results(run: Run, step: Int, edit stage: Stage) {
  live done = calculation.at_step(run, step)

  <Answer run={run} done={@done}/>
  <Breakdown done={@done}/>
  <Storing done={@done} stage={edit @stage}/>
  <Sizes run={run} step={step}/>
  <FinePrint/>
}

view Breakdown(done: Calculation) {
  <section>
    <h2>"Where the error comes from"</h2>
    if done.true_answer is some(wanted) and done.outcome is :rounded(step) {
      <Neighbors wanted={wanted} step={step} result_name={done.operation.result_name}/>
    } else {
      <p id="no-line">
        "The stored numbers have no exact {done.operation.result_name}, "
        "so there's nothing to put on a number line."
      </p>
    }
    <Ledger done={done}/>
  </section>
}

view FinePrint() {
  <footer class="muted">
    "Every number here is exact unless it says “about”. "
    "The computer's answer is highlighted from the decimal place of the total error's first "
    "nonzero digit, and gets extra zeros if it ends before that place. "
    "Digits with a line over them repeat forever, "
    "and a number whose digits take too long to repeat is written as a fraction. "
    "The bits follow IEEE 754, the standard behind the floats of Python, Java and JavaScript."
  </footer>
}

view Lost(error: CallError) at else {
  <title>"What the Computer Stores"</title>
  <div class="empty">
    <h1>{error.message}</h1>
    <a href="/">"Open the calculator"</a>
  </div>
}

// Returns none if a number is mistyped. Its own box says what's wrong with it.
fn try_run(first: Str, operation: Operation, second: Str, format: Format) -> Run? {
  Run(typed.parse(first), operation, typed.parse(second), format, 1) catch _ {
    return none
  }
}
