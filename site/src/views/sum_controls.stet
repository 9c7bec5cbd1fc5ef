// The two numbers, the operation between them, and how many times it's done.
import ../rules/operation { Operation }
import ../rules/run { Times, max_times }
import ../rules/times
import ../rules/typed { Mistake }

pub view SumControls(
  edit first: Text,
  edit operation: Operation,
  edit second: Text,
  children: view(),
) {
  <section class="stack">
    <NumberField id="first" label="First number" text={edit @first}/>
    <div class="segmented" role="group" aria-label="Operation">
      for choice in Operation.all {
        <button
          aria-label={choice.label}
          aria-pressed={choice == @operation}
          on.click={@operation = choice}
        >
          {choice.symbol}
        </button>
      }
    </div>
    <NumberField id="second" label="Second number" text={edit @second}/>
    children()
  </section>
}

// It's a text field, since a browser's number field would round what's typed to a double.
view NumberField(id: Literal, label: Str, edit text: Text) {
  live mistake = mistake_in(@text)

  <div class="number-field">
    <label>
      {label}
      <input
        value={edit @text}
        autocomplete="off"
        spellcheck="false"
        aria-invalid={@mistake is not none}
        aria-describedby="{id}-advice"
      />
    </label>
    <p id="{id}-advice" class="advice" aria-live="polite">{@mistake?.advice else ""}</p>
  </div>
}

fn mistake_in(text: Str) -> Mistake? {
  _ = typed.parse(text) catch mistake { return mistake }
  none
}

pub view TimesField(edit text: Text, most: Times, is_refused: Bool, on.set) {
  <div class="times-field">
    <label>
      "Times"
      <input
        value={edit @text}
        on.input={on.set()}
        inputmode="numeric"
        autocomplete="off"
        aria-invalid={is_refused}
        aria-describedby="times-advice"
      />
    </label>
    <p id="times-advice" class="advice" aria-live="polite">
      if is_refused { {times_advice(most)} }
    </p>
  </div>
}

fn times_advice(most: Times) -> Text {
  advice = "Type a whole number from 1 to {most.with_commas()}."
  if most == max_times { return advice }
  "{advice} For × and ÷, Times multiplied by the second number's digits can be "
    + "{times.max_added_digits.with_commas()} at most."
}
