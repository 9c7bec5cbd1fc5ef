// The same calculation in each of the common sizes, to show what more bits buy.
import fields
import extra/data_table
import ../rules/calculation { Calculation }
import ../rules/errors
import ../rules/presets { Preset }
import ../rules/run { Run }
import ./events
import ./ledger { Amount }
import ./numbers { Stored }

data Row { size: Preset }
Row is fields.Fields

const columns = [
  data_table.column("size", "Size", sortable: false),
  data_table.column("answer", "Computer's answer", sortable: false, has_data: false),
  data_table.column("error", "Total error", sortable: false, has_data: false),
]

pub view Sizes(run: Run, step: Int) {
  live runs = Preset.all.map(size => run.redone_in(size.format()))
  live redone = @runs.map(other => calculation.at_step(other, step))
  live table = data_table.table(Preset.all.map(size => Row { size }), row => row.size.name, columns)

  <section id="sizes">
    <h2>"Would more bits help?"</h2>
    <data_table.Table table={@table} label="The same calculation in each size" class="figures">
      view cell(row, field) {
        other = @redone[Int(row.size)]
        match field {
          "answer" => <Outcome done={other}/>
          "error" => <Amount error={errors.split(other).total}/>
          else => {
            <b>{row.size.label}</b> " "
            <small class="muted">"{row.size.format().total_bits()} bits"</small>
          }
        }
      }
    </data_table.Table>
  </section>
}

view Outcome(done: Calculation) {
  <Stored float={done.answer()}/>
  for name in Set.of(done.events().map(happening => "{events.name(happening)}")) {
    " " <span class="badge warning">{name}</span>
  }
}
