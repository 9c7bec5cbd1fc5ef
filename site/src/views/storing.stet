// Explains how each of the three numbers gets into its bits, in numbered parts.
import widgets/tabs
import ../rules/calculation { Calculation, Stage }
import ../rules/doubling
import ../rules/notation
import ../rules/rounding { Rounding }
import ./decision { Decide }
import ./digits { FindDigits, FindScale }
import ./events
import ./packing { Packed, Worth }

pub view Storing(done: Calculation, edit stage: Stage) {
  <section>
    <h2>"How each number is stored"</h2>
    <tabs.Tabs
      id="stages"
      aria-label="Number to follow"
      items={Stage.all}
      selected={@stage}
      on.select={@stage = value}
    >
      view label(choice) {
        <span class="stage">{events.stage_name(choice, done)}</span>
      }
    </tabs.Tabs>
    <tabs.Panel id="stages">
      <ol id="explanation">
        if done.rounding_at(@stage) is some(rounding) {
          <Explanation rounding={rounding}/>
        } else {
          <Part title="Store a special pattern">
            <p>"There's no exact {done.operation.result_name} to round."</p>
            <Packed float={done.answer()}/>
          </Part>
        }
      </ol>
    </tabs.Panel>
  </section>
}

view Explanation(rounding: Rounding) {
  live found = doubling.work(rounding)

  if @found is some(working) {
    <Part title="Find the scale"><FindScale rounding={rounding} working={working}/></Part>
    <Part title="Double to get the digits">
      <FindDigits rounding={rounding} working={working}/>
    </Part>
    <Part title="Round"><Decide rounding={rounding} leftover={working.leftover}/></Part>
  } else if rounding.overflowed() {
    largest = notation.power(2, rounding.stored.format.max_exponent())
    <Part title="Run out of scale">
      <p>
        "The largest scale that these bits have is {largest}. This number needs more, so it overflows."
      </p>
    </Part>
  }
  <Part title="Store the bits">
    if rounding.stored.is_finite() and rounding.stored.leading_digit() == 1 {
      <p>
        "The digit before the point is 1, so it isn't stored. "
        "The scale's power has {rounding.stored.format.max_exponent()} added to it, "
        "so that it needs no minus sign."
      </p>
    }
    <Packed float={rounding.stored}/>
    <Worth rounding={rounding}/>
  </Part>
}

view Part(title: Str, children: view()) {
  <li><h3>{title}</h3> children()</li>
}
