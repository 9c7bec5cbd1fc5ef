import calls { CallError }
import ./address { Choices, MendSlips }
import ./rules/calculation { Calculation, Stage }
import ./rules/float { Format, PrecisionBits, ScaleBits }
import ./rules/operation { Operation }
import ./rules/run { Run, Times, max_times }
import ./rules/times
import ./rules/typed
import ./views/answer { Answer }
import ./views/bit_controls { BitControls }
import ./views/build_up { BuildUp }
import ./views/examples { Examples }
import ./views/ledger { Ledger }
import ./views/link_notice { LinkNotice }
import ./views/neighbors { Neighbors }
import ./views/sizes { Sizes }
import ./views/storing { Storing }
import ./views/sum_controls { SumControls, TimesField }

// These parameters are kept in the address, so a calculation can be shared as a link.
view Calculator(
  edit a: Text = "0.1",
  edit op: Operation = :add,
  edit b: Text = "0.2",
  edit times: Text = "1",
  edit step: Int? = none,
  edit scale: ScaleBits = 4,
  edit precision: PrecisionBits = 8,
) at "/" {
  // This is kept here so that it lasts while a number is being retyped.
  var stage = Stage.first
  live format = Format { scale_bits: @scale, precision_bits: @precision }
  live most_times = most_times_for(@op, @b)
  live count = times.parse(@times, @most_times)
  live run = try_run(@a, @op, @b, @format, @count)
  live choices = Choices { first: @a, operation: @op, second: @b, times: @times, format: @format }

  <title>"What the Computer Stores"</title>
  <MendSlips choices={@choices}/>
  <main>
    <header>
      <h1>"What the Computer Stores"</h1>
      <p>
        "A computer has only a few binary digits for each number, so it rounds. "
        "See where, and by exactly how much."
      </p>
      <Examples/>
    </header>
    <div class="controls">
      <SumControls first={edit @a} operation={edit @op} second={edit @b}>
        <TimesField
          text={edit @times}
          most={@most_times}
          is_refused={@count is none}
          on.set={@step = none}
        />
      </SumControls>
      <BitControls scale={edit @scale} precision={edit @precision}/>
    </div>
    <div class="results">
      <LinkNotice format={@format}/>
      if @run is some(run) {
        <Results
          run={run}
          step={run.step_or_last(@step)}
          stage={edit @stage}
          on.choose={@step = value}
        />
      } else if @count is none {
        <p class="empty">"The answer appears here once Times holds a number that's allowed."</p>
      } else {
        <p class="empty">"The answer appears here once both boxes hold a number."</p>
      }
    </div>
  </main>
}

view Results(run: Run, step: Int, edit stage: Stage, on.choose: Int) {
  live done = calculation.at_step(run, step)

  <Answer run={run} done={@done}/>
  if run.times() > 1 {
    <BuildUp run={run} step={step} on.choose={on.choose(value)}/>
  }
  <Breakdown done={@done}/>
  <Storing done={@done} stage={edit @stage}/>
  <Sizes run={run} step={step}/>
  <FinePrint/>
}

view Breakdown(done: Calculation) {
  <section>
    <h2>"Where the error comes from"</h2>
    if done.true_answer is some(wanted) and done.outcome is :rounded(rounding) {
      <Neighbors wanted={wanted} rounding={rounding} result_name={done.operation.result_name}/>
    } else {
      <p id="no-line">
        "The stored numbers have no exact {done.operation.result_name}, "
        "so there's nothing to put on a number line."
      </p>
    }
    <Ledger done={done}/>
  </section>
}

view FinePrint() {
  <footer class="muted">
    "Every number here is exact unless it says “about”, or is what a program prints. "
    "That's the decimal with the fewest digits that these bits would store as the computer's answer. "
    "The computer's answer is highlighted from the decimal place of the total error's first "
    "nonzero digit, and gets extra zeros if it ends before that place. "
    "Digits with a line over them repeat forever, "
    "and a number whose digits take too long to repeat is written as a fraction. "
    "The bits follow IEEE 754, the standard behind the floats of Python, Java and JavaScript."
  </footer>
}

view Lost(error: CallError) at else {
  <title>"What the Computer Stores"</title>
  <div class="empty">
    <h1>{error.message}</h1>
    <a href="/">"Open the calculator"</a>
  </div>
}

// Returns none if a number is mistyped. Its own box says what's wrong with it.
fn try_run(first: Str, operation: Operation, second: Str, format: Format, count: Times?) -> Run? {
  Run(typed.parse(first), operation, typed.parse(second), format, try count) catch _ { return none }
}

// A mistyped second number has no digits to count.
fn most_times_for(operation: Operation, second: Str) -> Times {
  times.most_allowed(operation, typed.parse(second).value) catch _ { max_times }
}
