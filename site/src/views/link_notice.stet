// Says which of a link's settings aren't allowed, and so have been replaced by the usual ones.
import router
import ../rules/float { Format, PrecisionBits, ScaleBits }
import ../rules/operation { Operation }

pub table Setting | parameter: Str | label: Str {
  operation       | "op"           | "operation"
  scale           | "scale"        | "scale"
  precision       | "precision"    | "precision"
}

// The settings that the address gives a value that isn't allowed.
pub live slips = Setting.all.filter(
  setting => router.query(setting.parameter) is some(asked) and not is_allowed(setting, asked)
)

fn is_allowed(setting: Setting, asked: Str) -> Bool {
  match setting {
    :operation => Operation.from_name(asked) is not none
    :scale => asked.to_int() is some(bits) and ScaleBits.of(bits) is not none
    :precision => asked.to_int() is some(bits) and PrecisionBits.of(bits) is not none
  }
}

// Draw this only while there are slips. `boxes` is what's typed for the two numbers and for Times.
pub view LinkNotice(boxes: (Text, Text, Text), operation: Operation, format: Format) {
  live calculation = (boxes, operation, format)
  var linked = @calculation

  // A change by the controls, and not by another link, makes the calculation the student's own. The
  // address would keep the slips in the settings that weren't touched, so they're written over.
  task mend_address {
    run while @calculation != @linked and router.arrival == :replaced

    (scale, precision) = (format.scale_bits, format.precision_bits)
    router.replace(
      router.with_current_query("/?op={operation.name}&scale={scale}&precision={precision}")
    )
  }

  <div id="link-notice" class="alert warning" role="status">
    <div class="stack">
      for slip in @slips {
        <p><strong>"This link's {slip.label} isn't allowed."</strong> " {advice(slip, format)}"</p>
      }
    </div>
  </div>
}

fn advice(setting: Setting, used: Format) -> Text {
  match setting {
    :operation => "It has to be add, subtract, multiply or divide, so the numbers were added."
    :scale => bits_advice(float.min_scale_bits, float.max_scale_bits, used.scale_bits)
    :precision => {
      bits_advice(float.min_precision_bits, float.max_precision_bits, used.precision_bits)
    }
  }
}

fn bits_advice(least: Int, most: Int, used: Int) -> Text {
  "It has to be from {least} to {most} bits, so {used} are used."
}
