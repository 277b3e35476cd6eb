// The highest figure that the vet will accept for a calf.
import big { Nat, power }
import ./fraction { Fraction, write_percent }

// In hundredths of a percent.
pub data Ceiling { hundredths: Size } where hundredths <= 10_000

// Reads a percentage from 0 to 100, with two decimals at most.
pub fn Ceiling.read(written: Str) -> Ceiling? {
  number = (written.trim().strip_suffix("%") else written).trim()
  (whole, after_point) = number.cut('.')
  decimals = after_point else ""
  if number is "" | "." or decimals.size > 2 { return none }

  hundredths = try "{whole}{decimals.pad_end(2, fill: '0')}".parse_digits(10)
  if hundredths > 10_000 { none } else { Ceiling { hundredths } }
}

pub fn Ceiling.allows(self, figure: Fraction) -> Bool {
  // It's the exact fraction that's compared, and not the rounded percentage.
  claim result == (figure.numerator.value() * 10_000 <= @hundredths * power(2, figure.halvings))

  most = Nat.from_u64(u64(@hundredths)).shl(figure.halvings)
  figure.numerator.mul(Nat.from_u64(10_000)).compare(most) <= 0
}

pub fn Ceiling.percent(self) -> Text { write_percent(@hundredths) }
