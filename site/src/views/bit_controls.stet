// Chooses how many binary digits go to the scale and to the precision.
import ../rules/float { Format, PrecisionBits, ScaleBits }
import ../rules/presets { Preset }
import ../rules/shorten

pub view BitControls(edit scale: ScaleBits, edit precision: PrecisionBits) {
  live format = Format { scale_bits: @scale, precision_bits: @precision }
  live smallest = shorten.for_sentence(@format.smallest().value())
  live largest = shorten.for_sentence(@format.largest().value())

  <section class="stack">
    <label class="scale">
      <span>"Scale" <b>{@scale.with_noun("bit", "bits")}</b></span>
      <input
        type="range"
        aria-label="Scale"
        min={float.min_scale_bits}
        max={float.max_scale_bits}
        value={edit @scale}
      />
      <small>"From " <span>{@smallest}</span> " to " <span>{@largest}</span></small>
    </label>
    <label class="precision">
      <span>"Precision" <b>{@precision.with_noun("bit", "bits")}</b></span>
      <input
        type="range"
        aria-label="Precision"
        min={float.min_precision_bits}
        max={float.max_precision_bits}
        value={edit @precision}
      />
      <small>"Gets from 1 to 2 in {@format.fraction_count().with_commas()} steps"</small>
    </label>
    <p class="total">"With 1 for the sign, that's {@format.total_bits()} bits."</p>
    <div class="presets" role="group" aria-label="Common sizes">
      for preset in Preset.all {
        <button
          aria-label={preset.label}
          aria-pressed={preset.format() == @format}
          on.click={(@scale, @precision) = (preset.scale_bits, preset.precision_bits)}
        >
          <b>{preset.format().total_bits()}</b>
          {preset.label}
        </button>
      }
    </div>
  </section>
}
