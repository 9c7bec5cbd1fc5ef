// Goes from the true answer to the computer's, one error at a time.
import ../rules/calculation { Calculation }
import ../rules/errors { Error }
import ./numbers { Exact, Stored }

pub view Ledger(done: Calculation) {
  live found = errors.split(done)
  name = done.operation.result_name
  (input_note, exact_note) = if done.step == 1 {
    ("from rounding those two numbers", "of the numbers as they're stored")
  } else {
    (
      "from rounding those two numbers, and includes what earlier steps left",
      "of the answer before and the stored second number",
    )
  }

  <dl id="ledger">
    <Row title="True answer" note="of the numbers as you typed them">
      if done.true_answer is some(wanted) {
        <Exact number={wanted} has_hint_if_fraction={true}/>
      } else {
        "There is none"
      }
    </Row>
    <Row title="Input error" note={input_note} class="error input-error">
      <Amount error={@found.input}/>
    </Row>
    <Row title="Exact {name}" note={exact_note}>
      <div class="sum">
        <Stored float={done.start}/>
        " {done.operation.symbol} "
        <Stored float={done.second.stored}/>
        if done.outcome is :rounded(_) { " =" }
      </div>
      if done.outcome is :rounded(rounding) {
        <Exact number={rounding.exact} has_hint_if_fraction={true}/>
      } else {
        "There is none"
      }
    </Row>
    <Row title="Operation's error" note="from rounding that {name}" class="error operation-error">
      <Amount error={@found.operation}/>
    </Row>
    <Row title="Computer's answer" note="as it's stored"><Stored float={done.answer()}/></Row>
    <Row title="Total error" note="the two errors together" class="total">
      <Amount error={@found.total}/>
    </Row>
  </dl>
}

view Row(title: Str, note: Str, children: view(), ...div) {
  <div class="named-values" ...>
    <dt>{title} " " <small>{note}</small></dt>
    <dd>children()</dd>
  </div>
}

pub view Amount(error: Error) {
  match error {
    :exact(size) => <Exact number={size} has_hint={true} has_plus={true}/>
    :infinite => "Infinite"
    :unmeasurable => "Can't be measured"
  }
}
