// Chooses the best pairs, by turning the fancier's three aims into one number for each pair.
import big { Integer }
import ./fraction { Fraction }
import ./matching { Gains, best_matching }
import ./pedigree { Id }

// The hens that one cock may have, in stock order, each with the pair's coefficient.
pub type Offers = Map<Id, Fraction>

// Returns each cock's hen. It makes the most pairs, then the lowest total, and then gives the
// earliest hen to the first cock, to the second, and so on.
pub fn best_pairs(cocks: [Offers], bird_count: Size) -> List<Id?> {
  scale = Scale.of(cocks)
  var rows = List<Gains>()
  for at, offers in cocks { rows.push(scale.gains(at, offers)) }
  best_matching(rows, bird_count)
}

// Makes each aim outweigh all that the later ones can add up to.
// - Coefficients are counted in units of 1/2^halvings, and another pair is worth more than any
//   total.
// - Ties are broken by a number that has a digit for each cock, which is higher for an earlier hen
//   and 0 for none. Cock `at` has the place value `places[at + 1]`, and a unit has `places[0]`.
data Scale { halvings: Size, pair_worth: Integer, places: List<Integer> }

fn Scale.of(cocks: [Offers]) -> Scale {
  var halvings: Size = 0, places = List.filled(cocks.size + 1, Integer.from_int(1))
  for at, offers in reverse cocks {
    for _, coefficient in offers { halvings = max(halvings, coefficient.halvings) }
    places[at] = places[at + 1].mul_int(offers.size + 1)
  }

  Scale { halvings, pair_worth: Integer.from_int(cocks.size + 1).shl(halvings), places }
}

fn Scale.gains(self, at: Size, offers: Offers) -> Gains {
  var gains = Map<Id, Integer>()
  for hen, coefficient in offers {
    worth = @pair_worth.sub(coefficient.numerator_over(@halvings).to_integer())
    digit = offers.size - gains.size
    gains[hen] = worth.mul(@places[0]).add(@places[at + 1].mul_int(digit))
  }

  gains
}
