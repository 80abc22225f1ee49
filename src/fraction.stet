// Exact fractions. A gene is passed on as by the toss of a coin, so every chance in a pedigree has
// a power of two as its denominator.
import big { Nat, power }

// The number `numerator / 2^halvings`.
pub type Fraction { pub readonly numerator: Nat, pub readonly halvings: Size }
  // It's in lowest terms, so `==` compares values.
  claim @halvings == 0 or @numerator.value() % 2 == 1

// How many of the 2^tosses outcomes of tossing a coin this fraction stands for. That's a whole
// number if `tosses` is at least `halvings`, which lets claims speak of fractions exactly.
pub spec fn Fraction.outcomes(self, tosses: Int) -> Int {
  @numerator.value() * power(2, tosses - @halvings)
}

pub fn Fraction.zero() -> Fraction {
  claim result.halvings == 0 and result.numerator.value() == 0

  Fraction { numerator: Nat.zero(), halvings: 0 }
}

pub fn Fraction.one() -> Fraction {
  claim result.halvings == 0 and result.numerator.value() == 1

  Fraction { numerator: Nat.from_u64(1), halvings: 0 }
}

// Returns `numerator / 2^halvings`.
pub fn Fraction.new(take numerator: Nat, halvings: Size) -> Fraction {
  claim result.halvings <= halvings
  claim result.outcomes(halvings) == (old numerator).value()

  var top = numerator, left = halvings
  while left > 0 and not top.is_odd() {
    // Halving both the numerator and the denominator keeps the value.
    invariant top.value() * power(2, halvings - left) == (old numerator).value()

    top = top.shr(1)
    left -= 1
  }

  Fraction { numerator: top, halvings: left }
}

pub fn Fraction.is_zero(self) -> Bool {
  claim result == (@numerator.value() == 0)

  @numerator.is_zero()
}

// Returns the numerator that this fraction has over the denominator 2^halvings.
pub fn Fraction.numerator_over(self, halvings: Size) -> Nat {
  require halvings >= @halvings
  claim result.value() == @outcomes(halvings)

  @numerator.shl(halvings - @halvings)
}

pub fn Fraction.plus(self, other: Fraction) -> Fraction {
  claim result.halvings <= max(@halvings, other.halvings)
  claim every tosses: Int {
    if tosses >= max(@halvings, other.halvings) {
      result.outcomes(tosses) == @outcomes(tosses) + other.outcomes(tosses)
    }
  }

  halvings = max(@halvings, other.halvings)
  sum = Fraction(@numerator_over(halvings).add(other.numerator_over(halvings)), halvings)
  prove every tosses: Int {
    if tosses >= halvings {
      sum.outcomes(tosses) == @outcomes(tosses) + other.outcomes(tosses)
    }
  } by {
    more_tosses(self, halvings, tosses)
    more_tosses(other, halvings, tosses)
    more_tosses(sum, halvings, tosses)
  }

  sum
}

pub fn Fraction.half(self) -> Fraction {
  claim result.halvings <= @halvings + 1
  claim every tosses: Int {
    if tosses > @halvings { result.outcomes(tosses) == @outcomes(tosses - 1) }
  }

  Fraction(@numerator, @halvings + 1)
}

pub fn Fraction.times(self, other: Fraction) -> Fraction {
  claim result.halvings <= @halvings + other.halvings
  claim every tosses: Int {
    if tosses >= @halvings + other.halvings {
      result.outcomes(tosses) * power(2, tosses) == @outcomes(tosses) * other.outcomes(tosses)
    }
  } by {
    product_of_outcomes(self, other, result, tosses)
  }

  Fraction(@numerator.mul(other.numerator), @halvings + other.halvings)
}

pub fn Fraction.is_above(self, other: Fraction) -> Bool {
  claim every tosses: Int {
    if tosses >= max(@halvings, other.halvings) {
      result == (@outcomes(tosses) > other.outcomes(tosses))
    }
  } by {
    more_tosses(self, max(@halvings, other.halvings), tosses)
    more_tosses(other, max(@halvings, other.halvings), tosses)
  }

  halvings = max(@halvings, other.halvings)
  @numerator_over(halvings).compare(other.numerator_over(halvings)) > 0
}

// Each further toss doubles the outcomes.
pub proof fn more_tosses(fraction: Fraction, few: Int, many: Int) {
  require fraction.halvings <= few <= many
  claim fraction.outcomes(many) == fraction.outcomes(few) * power(2, many - few)

  big.exponents_add(2, few - fraction.halvings, many - few)
}

// A chance is at most 1, however many tosses it's counted in.
pub proof fn stays_a_chance(fraction: Fraction, few: Int, many: Int) {
  require fraction.halvings <= few <= many, fraction.outcomes(many) <= power(2, many)
  claim 0 <= fraction.outcomes(few) <= power(2, few)

  more_tosses(fraction, few, many)
  big.exponents_add(2, few, many - few)
}

proof fn product_of_outcomes(a: Fraction, b: Fraction, product: Fraction, tosses: Int) {
  require product.halvings <= a.halvings + b.halvings <= tosses
  require product.outcomes(a.halvings + b.halvings) == a.numerator.value() * b.numerator.value()
  claim product.outcomes(tosses) * power(2, tosses) == a.outcomes(tosses) * b.outcomes(tosses)

  more_tosses(product, a.halvings + b.halvings, tosses)
  big.exponents_add(2, tosses - a.halvings - b.halvings, tosses)
  big.exponents_add(2, tosses - a.halvings, tosses - b.halvings)
}

// Written as "3/16", or as "0" or "1".
pub Fraction is Shown {
  fn text(self) -> Text {
    if @halvings == 0 { return @numerator.decimal() }
    "{@numerator}/{Nat.from_u64(1).shl(@halvings)}"
  }
}

// Returns this as a percentage of `whole`, which isn't zero, to two places. What's rounded never
// passes for all or for nothing.
pub fn Fraction.percent_of(self, whole: Fraction) -> Text {
  if @is_zero() { return "0%" }
  if self == whole { return "100%" }
  hundredths = @hundredths_of_a_percent(whole)
  match hundredths {
    0 => "<0.01%"
    10_000 => ">99.99%"
    else => "{Percent.units(hundredths).text().without_trailing_zeros()}%"
  }
}

fn Fraction.hundredths_of_a_percent(self, whole: Fraction) -> Int {
  // It's the nearest whole number, and a half is rounded up.
  spec part = @outcomes(max(@halvings, whole.halvings))
  spec all = whole.outcomes(max(@halvings, whole.halvings))
  claim (2 * result - 1) * all <= 2 * 10_000 * part < (2 * result + 1) * all

  halvings = max(@halvings, whole.halvings)
  scaled = @numerator_over(halvings).to_integer().mul_int(10_000)
  scaled.div_rounded(whole.numerator_over(halvings).to_integer(), :half_up)?.to_int()
    else panic("the whole isn't zero, and this is a part of it")
}

pub fn Fraction.percent(self) -> Text { @percent_of(Fraction.one()) }

// Returns roughly this divided by `whole`, for the sizes of things in a picture.
pub fn Fraction.ratio_to(self, whole: Fraction) -> F64 {
  halvings = max(@halvings, whole.halvings)
  @numerator_over(halvings)
      .to_integer()
      .divide_to_float(whole.numerator_over(halvings).to_integer())
    else panic("the whole isn't zero, and this is a part of it")
}

type Percent = Decimal(2)
