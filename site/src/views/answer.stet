// The computer's answer, beside the true one.
import ../rules/calculation { Calculation }
import ./numbers { Exact, Stored }

pub view Answer(done: Calculation) {
  <section id="answer" aria-label="The answer">
    <dl>
      <dt>"The true answer"</dt>
      <dd id="true-answer">
        if done.true_answer is some(wanted) {
          <Exact number={wanted} has_hint={true}/>
        } else {
          "There is none"
        }
      </dd>
      <dt>"The computer's"</dt>
      <dd id="stored-answer"><Stored float={done.answer()} has_hint={true}/></dd>
    </dl>
  </section>
}
