// The numbers that a computer can store. They're laid out as in IEEE 754, with any number of bits.
import big { Integer, Nat }
import ./ratio { Ratio }

pub const min_scale_bits = 2
pub const max_scale_bits = 11
pub const min_precision_bits = 1
pub const max_precision_bits = 52

pub type ScaleBits = Int where min_scale_bits <= it <= max_scale_bits
pub type PrecisionBits = Int where min_precision_bits <= it <= max_precision_bits

// The precision counts the digits after the point. The one before it isn't stored.
pub data Format { scale_bits: ScaleBits, precision_bits: PrecisionBits }

pub fn Format.total_bits(self) -> Int { 1 + @scale_bits + @precision_bits }

// This is also the bias, which is added to an exponent to store it.
pub fn Format.max_exponent(self) -> Int { (1 << (@scale_bits - 1)) - 1 }
pub fn Format.min_exponent(self) -> Int { 1 - @max_exponent() }

// A scale of all ones is kept for infinity and NaN.
pub fn Format.special_scale(self) -> Int { (1 << @scale_bits) - 1 }
pub fn Format.fraction_count(self) -> Int { 1 << @precision_bits }

// The smallest positive number is 1 halved this many times. It's called a *unit* here, since every
// number that can be stored is a whole number of them.
pub fn Format.unit_halvings(self) -> Size { @precision_bits - @min_exponent() }

// A pattern of bits, with its three fields as they're stored.
pub data Float { format: Format, is_negative: Bool, scale: Int, fraction: Int }
  where 0 <= scale <= format.special_scale() and 0 <= fraction < format.fraction_count()

pub fn Format.zero(self, is_negative: Bool = false) -> Float {
  Float { format: self, is_negative, scale: 0, fraction: 0 }
}

pub fn Format.smallest(self) -> Float { Float { ..@zero(), fraction: 1 } }

pub fn Format.largest(self) -> Float {
  Float { ..@zero(), scale: @special_scale() - 1, fraction: @fraction_count() - 1 }
}

pub fn Format.infinity(self, is_negative: Bool = false) -> Float {
  Float { format: self, is_negative, scale: @special_scale(), fraction: 0 }
}

pub fn Format.nan(self) -> Float { Float { ..@infinity(), fraction: @fraction_count() / 2 } }

pub fn Float.is_finite(self) -> Bool { @scale < @format.special_scale() }
pub fn Float.is_infinite(self) -> Bool { not @is_finite() and @fraction == 0 }
pub fn Float.is_nan(self) -> Bool { not @is_finite() and @fraction != 0 }
pub fn Float.is_zero(self) -> Bool { @scale == 0 and @fraction == 0 }
pub fn Float.is_even(self) -> Bool { @fraction % 2 == 0 }

// The lowest two scales have the same exponent, and differ in the digit before the point.
pub fn Float.exponent(self) -> Int { max(@scale, 1) - @format.max_exponent() }
pub fn Float.leading_digit(self) -> Int { min(@scale, 1) }

// The size of the number in units. Infinity counts as the number that would follow the largest.
pub spec fn Float.size(self) -> Int {
  if @scale == 0 { return @fraction }
  (@format.fraction_count() + @fraction) * big.power(2, @scale - 1)
}

pub spec fn Float.signed_size(self) -> Int {
  if @is_negative { -@size() } else { @size() }
}

pub fn Float.units(self) -> Nat {
  claim result.value() == @size()

  digits = @leading_digit() * @format.fraction_count() + @fraction
  Nat.from_u64(u64(digits)).shl(@exponent() - @format.min_exponent())
}

// The exact value. For infinity, that's where the number after the largest would be.
pub fn Float.value(self) -> Ratio {
  claim result.top() == @signed_size() and result.bottom() == big.power(2, @format.unit_halvings())

  units = Integer.from_sign_and_magnitude(@is_negative, @units())
  Ratio(units, Nat.from_u64(1).shl(@format.unit_halvings()))
}

// The page spells a number out as in 1.101 × 2⁻⁴, and that's worth just what its value is.
pub proof fn digits_and_exponent_give_the_value(float: Float) {
  spec per_scale = big.power(2, float.format.precision_bits)
  spec digits = float.leading_digit() * per_scale + float.fraction
  spec up = big.power(2, max(float.exponent(), 0))
  spec down = big.power(2, max(-float.exponent(), 0))
  claim float.size() * (per_scale * down)
    == digits * up * big.power(2, float.format.unit_halvings())

  spec gap_twos = max(float.scale, 1) - 1
  big.power_of_two_is_shift(float.format.precision_bits)
  big.exponents_add(2, float.format.precision_bits, gap_twos)
  big.exponents_add(2, float.format.precision_bits + gap_twos, max(-float.exponent(), 0))
  big.exponents_add(2, float.format.unit_halvings(), max(float.exponent(), 0))
  prove float.size() == digits * big.power(2, gap_twos)
  prove per_scale * big.power(2, gap_twos) * down == big.power(2, float.format.unit_halvings()) * up
}

// The next number away from zero. After the largest, that's infinity.
pub fn Float.next(self) -> Float {
  require @is_finite()

  if @fraction + 1 < @format.fraction_count() { return Float { ..self, fraction: @fraction + 1 } }
  Float { ..self, scale: @scale + 1, fraction: 0 }
}

// The next number toward zero, or zero itself.
pub spec fn Float.previous(self) -> Float {
  if @fraction > 0 { return Float { ..self, fraction: @fraction - 1 } }
  if @scale == 0 { return self }
  Float { ..self, scale: @scale - 1, fraction: @format.fraction_count() - 1 }
}

pub fn Float.sign_bit(self) -> Text {
  if @is_negative { "1" } else { "0" }
}

pub fn Float.scale_bits(self) -> Text { binary(@scale, @format.scale_bits) }
pub fn Float.precision_bits(self) -> Text { binary(@fraction, @format.precision_bits) }

fn binary(field: Int, width: Int) -> Text {
  Integer.from_int(field).to_radix(2).pad_start(width, fill: '0')
}
