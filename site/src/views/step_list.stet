// The two answers at the chosen step and at those around it.
import fields
import extra/data_table
import ../rules/calculation
import ../rules/mark
import ../rules/ratio { Ratio }
import ../rules/run { Run }
import ../rules/shorten
import ./answer { MarkedAnswer, TrueAnswer }

data Row { step: Int }
Row is fields.Fields

const columns = [
  data_table.column("number", "Step", sortable: false, has_data: false),
  data_table.column("true", "True answer", sortable: false, has_data: false),
  data_table.column("stored", "Computer's answer", sortable: false, has_data: false),
]

pub view StepList(run: Run, step: Int) {
  live rows = run.steps_around(step).map(listed => Row { step: listed })
  live table = data_table.table(@rows, row => "{row.step}", columns)

  <div id="step-list">
    <data_table.Table
      table={@table}
      label="The steps around the chosen one"
      class="figures"
      cards={false}
    >
      view cell(row, field) {
        match field {
          "true" => <ListedTrueAnswer wanted={run.true_answer(row.step)}/>
          "stored" => <StoredAnswer run={run} step={row.step}/>
          else => <b aria-current={if row.step == step { "step" }}>
            {row.step.with_commas()}
          </b>
        }
      }
    </data_table.Table>
  </div>
}

view ListedTrueAnswer(wanted: Ratio?) {
  live shortened = if wanted is some(number) { shorten.for_list(number) } else { none }

  if @shortened is some(digits) {
    "about " <span class="rounded">{digits}</span>
  } else {
    <TrueAnswer wanted={wanted}/>
  }
}

view StoredAnswer(run: Run, step: Int) {
  live parts = mark.of_answer(calculation.at_step(run, step))?.cut()

  <MarkedAnswer answer={run.answer(step)} parts={@parts}/>
}
