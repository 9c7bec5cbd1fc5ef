// Formats that can be chosen with one click. The last three are IEEE 754's.
import ./float { Format, PrecisionBits, ScaleBits }

pub table Preset | label: Str | scale_bits: ScaleBits | precision_bits: PrecisionBits {
  byte           | "Byte"     | 4                     | 3
  lesson         | "Lesson"   | 4                     | 8
  half           | "Half"     | 5                     | 10
  single         | "Float"    | 8                     | 23
  double         | "Double"   | 11                    | 52
}

pub fn Preset.format(self) -> Format {
  Format { scale_bits: @scale_bits, precision_bits: @precision_bits }
}
