// The third part of storing a number, which chooses between its two neighbors.
import ../rules/float { Float }
import ../rules/notation
import ../rules/ratio { Ratio }
import ../rules/rounding { Place, Rounding }
import ./numbers { Exact }

table reason(place: Place, is_inner_even: Bool) -> Str {
  :on_inner       | _     => "The number fits exactly, so there's nothing to round."
  :before_halfway | _     => "That's less than half, so round down."
  :past_halfway   | _     => "That's more than half, so round up."
  :halfway        | true  => "That's a tie, so round down to the even neighbor, whose last bit is 0."
  :halfway        | false => "That's a tie, so round up to the even neighbor, whose last bit is 0."
}

pub view Decide(rounding: Rounding, leftover: Ratio) {
  is_exact = rounding.place == :on_inner

  <p id="decision">
    if not is_exact {
      "The doubling left " <Exact number={leftover} has_hint={true}/>
      " over, which is how far the number lies from one storable neighbor to the next. "
    }
    <strong>{reason(rounding.place, rounding.inner.is_even())}</strong>
  </p>
  if not is_exact {
    <div id="gauge" aria-hidden="true">
      <span class="half">"halfway"</span>
      <span class="needle" style.left="{(100.0 * leftover.to_float()).round_to(1)}%"></span>
    </div>
    <div id="candidates">
      <Candidate title="Down" float={rounding.inner} stored={rounding.stored}/>
      <Candidate title="Up" float={rounding.outer()} stored={rounding.stored}/>
    </div>
  }
}

// The sign is still set aside in this part.
view Candidate(title: Str, float: Float, stored: Float) {
  <div class="candidate" class.chosen={float == stored}>
    <small>
      {title} if float == stored { " · chosen" }
    </small>
    <div class="binary">
      <small>"binary "</small>
      "{float.leading_digit()}." <span class="precision">{float.precision_bits()}</span>
      " × " <span class="scale">{notation.power(2, float.exponent())}</span>
    </div>
    <div>
      "= " <Exact number={float.value().abs()}/>
      if float.is_infinite() { ", which is past the largest scale and overflows" }
    </div>
  </div>
}
