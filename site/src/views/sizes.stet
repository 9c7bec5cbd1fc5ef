// The same calculation in each of the common sizes, to show what more bits buy.
import fields
import extra/data_table
import ../rules/calculation
import ../rules/errors
import ../rules/naming
import ../rules/presets { Preset }
import ../rules/run { Run }
import ./events
import ./ledger { Amount }
import ./numbers { Printed, Stored }

data Row { size: Preset }
Row is fields.Fields

const columns = [
  data_table.column("size", "Size", sortable: false),
  data_table.column("answer", "Computer's answer", sortable: false, has_data: false),
  data_table.column("printed", "A program prints", sortable: false, has_data: false),
  data_table.column("error", "Total error", sortable: false, has_data: false),
]

pub view Sizes(run: Run, step: Int) {
  live runs = Preset.all.map(size => run.redone_in(size.format()))
  live redone = @runs.map(other => calculation.at_step(other, step))
  live table = data_table.table(Preset.all.map(size => Row { size }), row => row.size.name, columns)

  <section id="sizes">
    <h2>"Would more bits help?"</h2>
    <data_table.Table table={@table} label="The same calculation in each size" class="figures">
      view cell(row, field) {
        match field {
          "answer" => <Outcome run={@runs[Int(row.size)]} step={step}/>
          "printed" => <Printed float={@redone[Int(row.size)].answer()}/>
          "error" => <Amount error={errors.split(@redone[Int(row.size)]).total}/>
          else => {
            <b>{row.size.label}</b> " "
            <small class="muted">"{row.size.format().total_bits()} bits"</small>
          }
        }
      }
    </data_table.Table>
  </section>
}

view Outcome(run: Run, step: Int) {
  <Stored float={run.answer(step)}/>
  for name in Set.of(naming.up_to(run, step).map(named => events.title(named, run))) {
    " " <span class="badge warning">{name}</span>
  }
}
