// The computer's answer, beside the true one.
import ../rules/calculation { Calculation }
import ../rules/float { Float }
import ../rules/mark
import ../rules/notation
import ../rules/printing
import ../rules/ratio { Ratio }
import ../rules/room { Room }
import ../rules/run { Run }
import ../rules/verdict { Verdict }
import ./events { Events }
import ./numbers { Exact, Printed, Stored }

pub view Answer(run: Run, done: Calculation) {
  live parts = mark.of_answer(done)?.cut()
  live is_long = @parts is some((plain, marked)) and not Room.headline.fits(plain + marked)
    or done.true_answer is some(wanted) and not Room.headline.fits(notation.text(wanted))

  <section id="answer" aria-label="The answer">
    if run.times() > 1 {
      <h2 id="which-step">"Step {done.step.with_commas()} of {run.times().with_commas()}"</h2>
    }
    <dl class="named-values" class.long={@is_long}>
      <dt>"The true answer"</dt>
      <dd id="true-answer"><TrueAnswer wanted={done.true_answer}/></dd>
      <dt>"The computer's"</dt>
      <dd id="stored-answer"><MarkedAnswer answer={done.answer()} parts={@parts}/></dd>
      <dt>"A program prints"</dt>
      <dd id="printed-answer"><Printed float={done.answer()}/></dd>
    </dl>
    <Events run={run} step={done.step}/>
    if verdict.judge(done) is some(found) { <Comment found={found} is_repeated={run.times() > 1}/> }
    if printing.hides_error(done) {
      <p id="hidden-error">
        "Printing hides the error: a program prints the shortest decimal that's stored as the "
        "computer's answer, and here that's the true answer."
      </p>
    }
    if printing.alone_differs(done) {
      <p id="only-printing">
        "Only the printing differs: a program prints the shortest decimal that's stored as the "
        "computer's answer, and here that's a nearby number."
      </p>
    }
  </section>
}

pub view TrueAnswer(wanted: Ratio?) {
  if wanted is some(number) { <Exact number={number} has_hint={true}/> } else { "There is none" }
}

pub view MarkedAnswer(answer: Float, parts: (Text, Text)?) {
  if parts is some((plain, marked)) {
    <span class="exact">
      {plain}
      if not marked.is_empty() {
        <mark title="Highlighted from the decimal place of the total error's first nonzero digit">
          {marked}
        </mark>
      }
    </span>
    <numbers.Hint number={answer.value()} digits={notation.write(answer.value()).digits}/>
  } else {
    <Stored float={answer} has_hint={true}/>
  }
}

view Comment(found: Verdict, is_repeated: Bool) {
  right = "The computer's answer is exactly right"

  <p id="verdict">
    match found {
      :right
        if is_repeated => "{right}. Everything fits in these bits: both numbers, and every step so far."
      :lucky if is_repeated => "{right}, although there was rounding on the way."
      :right => "{right}. Both numbers and the answer fit in these bits."
      :lucky => "{right}, although an input had to be rounded. Its error didn't reach the answer."
      :nearest => "The computer's answer isn't exact, but these bits can't get any nearer."
      :missed(best) => {
        "Stored directly, the true answer would become " <Stored float={best} has_hint={true}/>
        ". So a program that compares the computer's answer with that number finds that they "
        "aren't equal."
      }
    }
  </p>
}
