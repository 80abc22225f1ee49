// The highest coefficient that the fancier will accept.
import big { Nat, power }
import system
import ./fraction { Fraction }

// The number `numerator / denominator`, so that it's compared exactly.
pub type Limit { numerator: Nat, denominator: Nat }

// Reads a percentage such as "12.5" or "12.5%". Returns none unless it's from 0 to 100.
pub fn Limit.read(written: Str) -> Limit? {
  (whole, after_point) = (written.strip_suffix("%") else written).cut('.')
  places = after_point else ""
  numerator = try Nat.parse_decimal(whole + places, system.no_limit)
  denominator = Nat.from_u64(10).pow(places.size + 2)
  if numerator.compare(denominator) > 0 { return none }
  Limit { numerator, denominator }
}

// Says that a chance of this many outcomes, out of 2^tosses, isn't above the limit.
pub spec fn Limit.admits(self, outcomes: Int, tosses: Int) -> Bool {
  outcomes * @denominator.value() <= @numerator.value() * power(2, tosses)
}

pub fn Limit.allows(self, coefficient: Fraction) -> Bool {
  claim every tosses: Int {
    if tosses >= coefficient.halvings { result == @admits(coefficient.outcomes(tosses), tosses) }
  } by {
    big.exponents_add(2, coefficient.halvings, tosses - coefficient.halvings)
  }

  coefficient.numerator.mul(@denominator).compare(@numerator.shl(coefficient.halvings)) <= 0
}
