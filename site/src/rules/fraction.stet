// Exact fractions. A gene is passed on with a chance of one half, so every figure in a pedigree is
// a whole number over a power of two.
import big { Nat, power }

pub type Fraction { pub readonly numerator: Nat, pub readonly halvings: Size }
  // It's in lowest terms, so two fractions with the same value are equal.
  claim @halvings == 0 or @numerator.value() % 2 == 1

// The fraction times 2^bits, which is a whole number once there are as many bits as halvings.
// Claims compare fractions by this.
pub spec fn Fraction.scaled(self, bits: Int) -> Int {
  @numerator.value() * power(2, bits - @halvings)
}

// Each further bit doubles the scaled value.
proof fn rescales(fraction: Fraction, from: Size) {
  require from >= fraction.halvings
  claim every bits: Size {
    if bits >= from {
      fraction.scaled(bits) == fraction.scaled(from) * power(2, bits - from)
    }
  } by {
    big.exponents_add(2, from - fraction.halvings, bits - from)
  }
}

pub fn Fraction.zero() -> Fraction {
  claim result.halvings == 0 and result.numerator.value() == 0

  Fraction { numerator: Nat.zero(), halvings: 0 }
}

pub fn Fraction.one() -> Fraction {
  claim result.halvings == 0 and result.numerator.value() == 1

  Fraction { numerator: Nat.from_u64(1), halvings: 0 }
}

// Returns numerator / 2^halvings.
pub fn Fraction.new(take numerator: Nat, halvings: Size) -> Fraction {
  claim result.halvings <= halvings
  claim every bits: Size {
    if bits >= halvings {
      result.scaled(bits) == numerator.value() * power(2, bits - halvings)
    }
  }

  var top = numerator, left = halvings
  while left > 0 and not top.is_odd() {
    top = top.shr(1)
    left -= 1
  }

  Fraction { numerator: top, halvings: left }
}

pub fn Fraction.is_zero(self) -> Bool { @numerator.is_zero() }

pub fn Fraction.plus(self, other: Fraction) -> Fraction {
  claim result.halvings <= max(@halvings, other.halvings)
  claim every bits: Size {
    if bits >= max(@halvings, other.halvings) {
      result.scaled(bits) == @scaled(bits) + other.scaled(bits)
    }
  }

  halvings = max(@halvings, other.halvings)
  proof rescales(self, halvings)
  proof rescales(other, halvings)
  Fraction(@numerator_over(halvings).add(other.numerator_over(halvings)), halvings)
}

pub fn Fraction.halved(self, times: Size = 1) -> Fraction {
  claim result.halvings <= @halvings + times
  claim every bits: Size {
    if bits >= @halvings + times { result.scaled(bits) == @scaled(bits - times) }
  }

  Fraction(@numerator, @halvings + times)
}

pub fn Fraction.times(self, other: Fraction) -> Fraction {
  claim result.halvings <= @halvings + other.halvings
  claim every bits: Size, other_bits: Size {
    if other_bits >= other.halvings and bits - other_bits >= @halvings {
      result.scaled(bits) == @scaled(bits - other_bits) * other.scaled(other_bits)
    }
  } by {
    big.exponents_add(2, bits - other_bits - @halvings, other_bits - other.halvings)
  }

  Fraction(@numerator.mul(other.numerator), @halvings + other.halvings)
}

// One minus this chance.
pub fn Fraction.complement(self) -> Fraction {
  Fraction(@denominator().checked_sub(@numerator) else panic("a chance is at most 1"), @halvings)
}

pub fn Fraction.is_less_than(self, other: Fraction) -> Bool {
  halvings = max(@halvings, other.halvings)
  @numerator_over(halvings).compare(other.numerator_over(halvings)) < 0
}

// The numerator that this fraction has when it's written over 2^halvings.
pub fn Fraction.numerator_over(self, halvings: Size) -> Nat {
  require halvings >= @halvings
  claim result.value() == @scaled(halvings)

  @numerator.shl(halvings - @halvings)
}

pub fn Fraction.denominator(self) -> Nat { Nat.from_u64(1).shl(@halvings) }

// Writes it as "3/32", or as a whole number if it is one.
pub fn Fraction.text(self) -> Text {
  if @halvings == 0 { "{@numerator}" } else { "{@numerator}/{@denominator()}" }
}

// Roughly how much of `whole` this is, for the size of something that's drawn.
pub fn Fraction.part_of(self, whole: Fraction) -> F64 {
  halvings = max(@halvings, whole.halvings)
  @numerator_over(halvings)
      .to_integer()
      .divide_to_float(whole.numerator_over(halvings).to_integer())
    else panic("a part has a whole that isn't zero")
}

// Writes it as a percentage, to two decimal places at most. Rounding never turns something into
// nothing, or nearly all into all. An average is no Fraction, so it's written from its total.
pub fn Fraction.percent(self, divided_by: Size = 1) -> Text {
  require divided_by > 0

  undivided = @numerator.mul(Nat.from_u64(20_000)).shr(@halvings).to_integer().to_int()
    else panic("a chance is small")
  doubled = undivided / divided_by
  hundredths = (doubled + 1) / 2
  if hundredths == 0 and not @is_zero() { return "<0.01%" }
  if hundredths == 10_000 and doubled < 20_000 { return ">99.99%" }
  write_percent(hundredths)
}

pub fn write_percent(hundredths: Int) -> Text {
  (whole, decimals) = (hundredths / 100, hundredths % 100)
  if decimals == 0 { return "{whole}%" }
  if decimals % 10 == 0 { "{whole}.{decimals / 10}%" } else { "{whole}.{decimals.zero_pad(2)}%" }
}
