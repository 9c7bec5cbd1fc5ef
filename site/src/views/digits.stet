// The first two parts of storing a number, which find its scale and then its digits.
import ../rules/doubling { Working }
import ../rules/notation
import ../rules/rounding { Rounding }
import ./numbers { Exact }

const doublings_shown_at_first = 16

pub view FindScale(rounding: Rounding, working: Working) {
  <p>
    if rounding.exact.is_negative() { "The minus sign gets a bit of its own, so set it aside. " }
    {instruction(working.exponent, is_too_small: rounding.inner.leading_digit() == 0)}
  </p>
  <p id="chain">
    for i, link in working.chain key i {
      if i > 0 {
        <small>
          if working.exponent < 0 { "×2 →" } else { "÷2 →" }
        </small>
      }
      match link {
        :number(number) => <span class="stop"><Exact number={number} has_hint={true}/></span>
        :skipped(count) => <small>"({count} more)"</small>
      }
    }
  </p>
  <p id="scaled">
    "So it's "
    <Exact number={working.scaled}/>
    " × "
    <b class="scale">{notation.power(2, working.exponent)}</b> "."
  </p>
}

fn instruction(exponent: Int, is_too_small: Bool = false) -> Text {
  if is_too_small {
    "The number is still below 1 at the lowest scale that these bits have, "
      + "so it gets fewer useful digits than usual."
  } else if exponent < 0 {
    "Double the number until it reaches 1. That takes {(-exponent).with_noun("doubling", "doublings")}."
  } else if exponent > 0 {
    "Halve the number until it's below 2. That takes {exponent.with_noun("halving", "halvings")}."
  } else {
    "The number is already at least 1 and below 2, which is where it has to be."
  }
}

pub view FindDigits(rounding: Rounding, working: Working) {
  var shows_all = false
  live cycle = working.cycle()
  count = working.doublings.size

  if count > 0 {
    <p>
      "Double what's after the point. The 0 or 1 that lands before the point is the next "
      "binary digit, and the rest is doubled again."
    </p>
    <ol id="doublings">
      for doubling in working.doublings
          if @shows_all or doubling.position <= doublings_shown_at_first {
        <li
          class.twin={@cycle is some(cycle) and [cycle.first, cycle.again].has(doubling.position)}
        >
          <small>"#{doubling.position}"</small>
          <div>
            <div class="muted"><Exact number={doubling.before}/> " × 2"</div>
            <div>"= " <Exact number={doubling.doubled} has_hint={true}/></div>
          </div>
          <b class="precision">{doubling.digit}</b>
        </li>
      }
    </ol>
  }
  if count > doublings_shown_at_first {
    <button class="small" aria-expanded={@shows_all} on.click={@shows_all = not @shows_all}>
      if @shows_all {
        "Show only the first {doublings_shown_at_first}"
      } else {
        "Show all {count} doublings"
      }
    </button>
  }
  <p id="ending">{ending(working, rounding.inner.format.precision_bits)}</p>
}

fn ending(working: Working, precision: Int) -> Text {
  if working.leftover.is_zero() {
    return "Nothing is left after the point, so any further digits are 0."
  }

  room = "there's only room for {precision.with_noun("digit", "digits")}."
  cycle = working.cycle() else return "Something is still left over, but {room}"
  "Doubling #{cycle.again} is the same as #{cycle.first}, so the digits repeat forever. But {room}"
}
