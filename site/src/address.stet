// Finds the slips in a link, and mends them. Otherwise the address only changes when a link is
// followed, or along with the parameters of `Calculator` in app.stet.
import router
import ./rules/float { Format, PrecisionBits, ScaleBits }
import ./rules/operation { Operation }

pub table Setting | parameter: Str | label: Str {
  operation       | "op"           | "operation"
  scale           | "scale"        | "scale"
  precision       | "precision"    | "precision"
}

// The settings that the address gives a value that isn't allowed.
pub live slips = Setting.all.filter(
  setting => router.query(setting.parameter) is some(asked) and not is_allowed(setting, asked)
)

fn is_allowed(setting: Setting, asked: Str) -> Bool {
  match setting {
    :operation => Operation.from_name(asked) is not none
    :scale => asked.to_int() is some(bits) and ScaleBits.of(bits) is not none
    :precision => asked.to_int() is some(bits) and PrecisionBits.of(bits) is not none
  }
}

// All that the controls set. The two numbers and Times are as they're typed.
pub data Choices { first: Text, operation: Operation, second: Text, times: Text, format: Format }

// A change by the controls, and not by another link, makes the calculation the student's own. The
// address would keep the slips in the settings that weren't touched, so this writes over them. It
// draws nothing.
pub view MendSlips(choices: Choices) {
  if not @slips.is_empty() { <MendOnChange choices={choices}/> }
}

// This appears along with the slips, so the choices that it starts with are the link's.
view MendOnChange(choices: Choices) {
  var linked = choices

  task mend {
    run while choices != @linked and router.arrival == :replaced

    Choices { operation, format, .. } = choices
    (scale, precision) = (format.scale_bits, format.precision_bits)
    router.replace(
      router.with_current_query("/?op={operation.name}&scale={scale}&precision={precision}")
    )
  }
}
