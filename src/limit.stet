// The highest coefficient that the fancier will accept.
import big { Nat }
import system
import ./fraction { Fraction }

// The number `numerator / denominator`, so that it's compared exactly.
pub type Limit { numerator: Nat, denominator: Nat }

// Reads a percentage such as "12.5" or "12.5%". Returns none unless it's from 0 to 100.
pub fn Limit.read(written: Str) -> Limit? {
  (whole, after_point) = (written.strip_suffix("%") else written).cut('.')
  places = after_point else ""
  numerator = try Nat.parse_decimal(whole + places, system.no_limit)
  denominator = Nat.from_u64(10).pow(places.size + 2)
  if numerator.compare(denominator) > 0 { return none }
  Limit { numerator, denominator }
}

pub fn Limit.allows(self, coefficient: Fraction) -> Bool {
  coefficient.numerator.mul(@denominator).compare(@numerator.shl(coefficient.halvings)) <= 0
}
