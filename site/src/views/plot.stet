// Draws one number line, with the three answers above it and an arrow for each error.
import ../rules/float { Float }
import ../rules/number_line { Line, Spot }
import ../rules/ratio { Ratio }
import ../rules/room { Room }
import ../rules/rounding { Rounding }
import ./numbers

// The ticks' values are only written under them if the labels are this many percent apart.
const room_for_tick_value = 13.0

pub view Plot(line: Line, wanted: Ratio, rounding: Rounding, result_name: Str, ...div) {
  (true_at, exact_at) = (line.spot(wanted), line.spot(rounding.exact))
  stored_at = line.stored_spot(rounding.stored)
  (from, to) = line.catchment(rounding.stored)

  <div class="plot" role="img" ...>
    <div
      class="catchment"
      style.left="{from.round_to(2)}%"
      style.width="{(to - from).round_to(2)}%"
    ></div>
    <Axis line={line} answer={rounding.stored}/>
    <Pin spot={true_at} name="true answer" class="true"/>
    <Pin spot={exact_at} name="exact {result_name}" class="unrounded"/>
    <Pin
      spot={stored_at}
      name={if rounding.overflowed() { "infinity" } else { "computer's answer" }}
      class="stored"
    />
    <Arrow
      from={true_at}
      to={exact_at}
      name="input error"
      is_zero={wanted.equals(rounding.exact)}
      class="input-error"
    />
    <Arrow
      from={exact_at}
      to={stored_at}
      name="operation's error"
      is_zero={rounding.place == :on_inner}
      class="operation-error"
    />
  </div>
}

view Axis(line: Line, answer: Float) {
  labeled = line.labeled_ticks(answer)
  places = labeled.map(tick => line.stored_spot(tick).percent)
  has_values =
    labeled.all(tick => Room.under_tick.fits(numbers.stored_text(tick))) and are_well_apart(places)

  // Any more of the axis would have storable numbers on it that get no tick.
  <div
    class="axis"
    class.crowded={line.is_crowded()}
    style.inset-inline="{number_line.margin}%"
  ></div>
  for i, tick in line.ticks() key i {
    <div class="tick" style.left="{line.stored_spot(tick).percent.round_to(2)}%"></div>
  }
  for i, mark in line.gap_marks() key i {
    <div class="gap-mark scale" style.left="{line.stored_spot(mark).percent.round_to(2)}%"></div>
  }
  for i, tick in labeled key i {
    <div
      class="tick-label"
      class.chosen={number_line.is_same(tick, answer)}
      style.left="{places[i].round_to(2)}%"
    >
      <b>{letter(i)}</b>
      if has_values { <span>{numbers.stored_text(tick)}</span> }
    </div>
  }
}

fn are_well_apart(places: [F64]) -> Bool {
  for i in 1..places.size {
    if places[i] - places[i - 1] < room_for_tick_value { return false }
  }

  true
}

pub fn letter(index: Int) -> Text { "{Char(u8('A' + index))}" }

view Pin(spot: Spot, name: Str, ...div) {
  <div class="pin" class.away={not spot.is_in_view} style.left="{spot.percent.round_to(2)}%" ...>
    // Sliding the label by its own position keeps it inside the plot at both ends.
    <span style.translate="{(-spot.percent).round_to(2)}%">
      if spot.is_in_view { {name} } else if spot.percent < 50.0 { "← {name}" } else { "{name} →" }
    </span>
  </div>
}

view Arrow(from: Spot, to: Spot, name: Str, is_zero: Bool, ...div) {
  (left, right) = (min(from.percent, to.percent), max(from.percent, to.percent))

  // The percentage of a phone's line that the label needs. The one for a zero is the longest.
  room = if is_zero { 49.0 } else { 35.0 }

  <div
    class="arrow"
    class.leftward={to.percent < from.percent}
    class.headless={right - left < 1.0}
    style.left="{left.round_to(2)}%"
    style.width="{(right - left).round_to(2)}%"
    style.--room-before="{left.round_to(2)}cqw"
    style.--room-after="{(100.0 - right).round_to(2)}cqw"
    ...
  >
    <span
      class={if right < 100.0 - room { "after" } else if left > room { "before" } else { "over" }}
    >
      if is_zero { "{name}: 0" } else { {name} }
    </span>
  </div>
}
