// The units that the program measures in, and the numbers that a studio's file may hold.

pub type Microns = Int
pub type WholeMm = Int

pub const microns_per_mm = 1000

// A percentage's `units` are hundredths of a percent, so this many make a whole.
pub const whole = 10_000

pub type Percent = Decimal(2)

// These have microns and microliters as their `units`.
pub type ExactMm = Decimal(3)
pub type ExactMl = Decimal(3)

pub type Name = Text where is_name(it), "can't be blank or have control characters"

fn is_name(text: Str) -> Bool {
  not text.is_blank() and not text.chars.any(c => c.is_unsafe_to_print())
}

// Rounds to the nearest millimeter, and a half upward.
pub fn nearest_mm(length: Microns) -> WholeMm {
  claim -500 < result * 1000 - length <= 500

  (length + microns_per_mm / 2).floor_div(microns_per_mm)
}

// Writes a number as the master would in the studio's file, with no zeros at the end.
pub fn figure<D: Decimal>(number: D) -> Text { number.text().without_trailing_zeros() }

expect figure(ExactMl.units(300_000)) == "300" and figure(Percent.units(290)) == "2.9"

// Writes microliters as milliliters, to a tenth.
pub fn milliliters(microliters: Int) -> Text {
  (F64(microliters) / 1000.0).to_fixed(1).without_trailing_zeros()
}

expect milliliters(300_004) == "300" and milliliters(59_460) == "59.5"

test nearest_mm {
  0      => 0
  12_499 => 12
  12_500 => 13
}

expect is_name("강진 청자토") and not is_name(" ") and not is_name("two\nlines")
