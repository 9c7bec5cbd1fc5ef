// The two numbers, and the operation between them.
import ../rules/operation { Operation }
import ../rules/typed { Mistake }

pub view SumControls(edit first: Text, edit operation: Operation, edit second: Text) {
  <section class="stack">
    <NumberField id="first" label="First number" text={edit @first}/>
    <div class="segmented" role="group" aria-label="Operation">
      for choice in Operation.all {
        <button
          aria-label={choice.label}
          aria-pressed={choice == @operation}
          on.click={@operation = choice}
        >
          {choice.symbol}
        </button>
      }
    </div>
    <NumberField id="second" label="Second number" text={edit @second}/>
  </section>
}

// It's a text field, since a browser's number field would round what's typed to a double.
view NumberField(id: Literal, label: Str, edit text: Text) {
  live mistake = mistake_in(@text)

  <div class="number-field">
    <label>
      {label}
      <input
        value={edit @text}
        autocomplete="off"
        spellcheck="false"
        aria-invalid={@mistake is not none}
        aria-describedby="{id}-advice"
      />
    </label>
    <p id="{id}-advice" class="advice" aria-live="polite">{@mistake?.advice else ""}</p>
  </div>
}

fn mistake_in(text: Str) -> Mistake? {
  _ = typed.parse(text) catch mistake { return mistake }
  none
}
