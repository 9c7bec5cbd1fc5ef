// Says which of a link's settings aren't allowed, and so have been replaced by the usual ones.
import ../address { Setting }
import ../rules/float { Format }
import ../rules/operation { Operation }

pub view LinkNotice(format: Format) {
  if not address.slips.is_empty() {
    <div id="link-notice" class="alert warning" role="status">
      <div class="stack">
        for slip in address.slips {
          <p>
            <strong>"This link's {slip.label} isn't allowed."</strong> " {advice(slip, format)}"
          </p>
        }
      </div>
    </div>
  }
}

fn advice(setting: Setting, used: Format) -> Text {
  match setting {
    :operation => "It has to be {operation_names()}, so the numbers were added."
    :scale => bits_advice(float.min_scale_bits, float.max_scale_bits, used.scale_bits)
    :precision => {
      bits_advice(float.min_precision_bits, float.max_precision_bits, used.precision_bits)
    }
  }
}

fn operation_names() -> Text {
  names = Operation.all.map(operation => operation.name)
  "{names[..names.size - 1].join(", ")} or {names[names.size - 1]}"
}

fn bits_advice(least: Int, most: Int, used: Int) -> Text {
  "It has to be from {least} to {most} bits, so {used} are used."
}
