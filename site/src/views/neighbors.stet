// The storable numbers around the answer, on a line that zooms and in a table.
import fields
import extra/data_table
import extra/zoomable/buttons
import ../rules/float { Float, Format }
import ../rules/gaps
import ../rules/number_line { Line }
import ../rules/ratio { Ratio }
import ../rules/rounding { Rounding }
import ../rules/shorten
import ./numbers { Bits, Stored }
import ./plot { Plot }

// How many more ticks each level of zoom shows on each side. One more level shows them all.
const extra_ticks = [0, 2, 6, 14, 30, 62]

pub view Neighbors(wanted: Ratio, rounding: Rounding, result_name: Str) {
  var asked_level = 0
  live format = rounding.stored.format
  live lines = zoom_levels(number_line.close_up(rounding.exact, wanted, @format), @format)

  // Choosing fewer bits can leave fewer levels than were asked for.
  live level = min(@asked_level, @lines.size - 1)
  live line = @lines[@level]
  live overview = number_line.around([wanted, rounding.exact], @format)

  // The buttons send 2 to zoom in, a half to zoom out, and 0 to show everything.
  fn zoom(factor: F64) {
    asked = if factor == 0.0 {
      extra_ticks.size
    } else if factor < 1.0 {
      @level + 1
    } else {
      @level - 1
    }

    @asked_level = asked.clamp(0, extra_ticks.size)
  }

  <Figure
    id="close-up"
    title="around the computer's answer"
    line={@line}
    wanted={wanted}
    rounding={rounding}
    result_name={result_name}
  >
    if rounding.is_tie() {
      <p id="tie">
        "The exact {result_name} is a tie, just halfway between two storable numbers, "
        "so the computer's answer is the even one of the two, whose last bit is 0."
      </p>
    }
    <div class="zoom">
      <buttons.Buttons
        can_zoom_in={@level > 0}
        can_zoom_out={@level < @lines.size - 1}
        on.zoom={zoom(value)}
      />
    </div>
  </Figure>
  if not @line.spot(wanted).is_in_view and @overview.spot(wanted).is_in_view {
    <p>"The input error is too large to fit above, so here it is from farther away."</p>
    <Figure
      id="overview"
      title="as far as the true answer"
      line={@overview}
      wanted={wanted}
      rounding={rounding}
      result_name={result_name}
    />
  }
}

// With only a few bits, the line takes in every number before the last level.
fn zoom_levels(close_up: Line, format: Format) -> List<Line> {
  whole = number_line.everything(format)
  extra_ticks.map(extra => close_up.widened(extra)).filter(line => line != whole) + [whole]
}

view Figure(
  title: Str,
  line: Line,
  wanted: Ratio,
  rounding: Rounding,
  result_name: Str,
  children: view(),
  ...figure,
) {
  <figure ...>
    <Plot
      line={line}
      wanted={wanted}
      rounding={rounding}
      result_name={result_name}
      aria-label="A number line {title}"
    />
    <div class="caption">
      <p><Caption line={line} format={rounding.stored.format}/></p> children()
    </div>
    <Key line={line} answer={rounding.stored} label="Storable numbers {title}"/>
  </figure>
}

view Caption(line: Line, format: Format) {
  count = "{line.count()}".with_commas()

  if line.is_crowded() {
    "The gray band holds {count} storable numbers, too many to draw one by one."
    if not line.gap_marks().is_empty() {
      places = line.gap_marks()
        .filter(mark => not mark.is_negative)
        .map(mark => "±{shorten.for_gap_mark(mark)}")
      " The green marks ({places.join(", ")}) are the places farthest from zero where the gap "
      "between neighbors doubles. The smallest gap is {shorten.for_gap(gaps.smallest(format))}, "
      "and the largest is {shorten.for_gap(gaps.largest(format))}."
    }
  } else {
    "Only these {count} ticks can be stored here. "
    "Anything inside the blue stretch rounds to the computer's answer."
  }
}

data Row { letter: Text, index: Int }
Row is fields.Fields

const columns = [
  data_table.column("letter", "Tick", sortable: false),
  data_table.column("value", "Exact value", sortable: false, has_data: false),
  data_table.column("bits", "Its bits", sortable: false, has_data: false),
]

// Gives each lettered tick its value, which is often too long to go on the line.
view Key(line: Line, answer: Float, label: Str) {
  live ticks = line.labeled_ticks(answer)
  live rows = List.filled_by(@ticks.size, index => Row { letter: plot.letter(index), index })
  live table = data_table.table(@rows, row => row.letter, columns)

  <data_table.Table table={@table} label={label} class="figures" cards={false}>
    view cell(row, field) {
      tick = @ticks[row.index]
      match field {
        "value" => <span class.chosen={number_line.is_same(tick, answer)}>
          <Stored float={tick}/>
        </span>
        "bits" => <Bits float={tick}/>
        else => <b>{row.letter}</b>
      }
    }
  </data_table.Table>
}
