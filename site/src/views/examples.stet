// Calculations worth trying. Each is a link, so Back returns to what was there before.
import ../rules/operation { Operation }
import ../rules/presets { Preset }

table Example  | title: Str           | a: Str     | op: Operation | b: Str    | times: Int | size: Preset {
  tenths       | "0.1 + 0.2"          | "0.1"      | :add          | "0.2"     | 1          | :lesson
  real_size    | "The same in Python" | "0.1"      | :add          | "0.2"     | 1          | :double
  exact        | "No error at all"    | "0.5"      | :add          | "0.25"    | 1          | :lesson
  third        | "A third"            | "1"        | :divide       | "3"       | 1          | :lesson
  absorbed     | "A lost 1"           | "16777216" | :add          | "1"       | 1          | :single
  cancellation | "Nearly equal"       | "1.01"     | :subtract     | "1"       | 1          | :lesson
  overflow     | "Too big"            | "16"       | :multiply     | "16"      | 1          | :lesson
  underflow    | "Too small"          | "0.005"    | :multiply     | "0.005"   | 1          | :lesson
  hidden_zero  | "A hidden zero"      | "1"        | :divide       | "0.00001" | 1          | :lesson
  ten_tenths   | "Ten tenths"         | "0"        | :add          | "0.1"     | 10         | :double
  stuck        | "Stuck"              | "0"        | :add          | "0.1"     | 1000       | :lesson
}

pub view Examples() {
  <nav aria-label="Examples">
    <span>"Try"</span>
    for one in Example.all {
      (scale, precision) = (one.size.scale_bits, one.size.precision_bits)
      <a href="/?a={one.a}&op={one.op.name}&b={one.b}&times={one.times}&scale={scale}&precision={precision}">
        {one.title}
      </a>
    }
  </nav>
}
