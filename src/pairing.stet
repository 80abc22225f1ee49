// Chooses the best pairs, by turning the fancier's three aims into one number for each pair.
part proofs/pairing

import big { Integer, power }
import ./fraction { Fraction, more_tosses, stays_a_chance }
import ./matching { Gains, best_matching, gain_from, is_matching, total_gain }
import ./pedigree { Id }

// The hens that one cock may have, in stock order, each with the pair's coefficient.
pub type Offers = Map<Id, Fraction>

// Says that each coefficient is at most 1, and is a whole number of the outcomes of these tosses.
pub spec fn are_chances(cocks: [Offers], tosses: Int) -> Bool {
  tosses >= 0 and every offers in cocks {
    every _, chance in offers {
      chance.halvings <= tosses and chance.outcomes(tosses) <= power(2, tosses)
    }
  }
}

// How many of the first `count` have a hen.
pub spec fn pair_count(hens: [Id?], count: Int) -> Int {
  claim 0 <= result <= max(count, 0)

  if count <= 0 or count > hens.size { return 0 }
  pair_count(hens, count - 1) + if hens[count - 1] is none { 0 } else { 1 }
}

pub spec fn cost_of(offers: Offers, choice: Id?, tosses: Int) -> Int {
  hen = choice else return 0
  coefficient = offers.get(hen) else return 0
  coefficient.outcomes(tosses)
}

// The total of the first `count` cocks' coefficients, as outcomes of that many tosses.
pub spec fn total_cost(cocks: [Offers], hens: [Id?], count: Int, tosses: Int) -> Int {
  decreases count

  if count <= 0 or count > min(cocks.size, hens.size) { return 0 }
  total_cost(cocks, hens, count - 1, tosses) + cost_of(cocks[count - 1], hens[count - 1], tosses)
}

// Says that `rival` has more pairs, or as many with a lower total.
pub spec fn beats(cocks: [Offers], rival: [Id?], hens: [Id?], tosses: Int) -> Bool {
  all = cocks.size
  pair_count(rival, all) > pair_count(hens, all)
    or (pair_count(rival, all) == pair_count(hens, all)
      and total_cost(cocks, rival, all, tosses) < total_cost(cocks, hens, all, tosses))
}

// Returns each cock's hen. It makes the most pairs, then the lowest total, and then gives the
// earliest hen to the first cock, to the second, and so on.
pub fn best_pairs(cocks: [Offers], bird_count: Size) -> List<Id?> {
  claim is_matching(cocks, result)
  claim every tosses: Int {
    every rival: List<Id?> {
      if are_chances(cocks, tosses) and is_matching(cocks, rival) {
        not beats(cocks, rival, result, tosses)
      }
    }
  }

  scale = Scale.of(cocks)
  var rows = List<Gains>()
  for at, offers in cocks { rows.push(scale.gains(at, offers)) }

  hens = best_matching(rows, bird_count)
  prove every tosses: Int {
    every rival: List<Id?> {
      if are_chances(cocks, tosses) and is_matching(cocks, rival) {
        not beats(cocks, rival, hens, tosses)
      }
    }
  } by {
    same_matchings(scale, cocks, rows, rival)
    more_gain_is_better(scale, cocks, rows, hens, rival, tosses)
  }

  hens
}

// Makes each aim outweigh all that the later ones can add up to.
// - Coefficients are counted in units of 1/2^halvings, and another pair is worth more than any
//   total.
// - Ties are broken by a number that has a digit for each cock, which is higher for an earlier hen
//   and 0 for none. Cock `at` has the place value `places[at + 1]`, and a unit has `places[0]`.
data Scale { halvings: Size, pair_worth: Integer, places: List<Integer> }

fn Scale.of(cocks: [Offers]) -> Scale {
  claim result.fits(cocks)
  claim every tosses: Int {
    if are_chances(cocks, tosses) { result.halvings <= tosses }
  }

  var halvings: Size = 0, places = List.filled(cocks.size + 1, Integer.from_int(1))
  for at, offers in reverse cocks {
    invariant places.size == cocks.size + 1 and places[cocks.size].value() == 1
    invariant every place in places { place.value() >= 1 }
    invariant every done in at..cocks.size {
      places[done].value() == places[done + 1].value() * (cocks[done].size + 1)
    }

    halvings = max(halvings, most_halvings(offers))
    places[at] = places[at + 1].mul_int(offers.size + 1)
  }

  Scale { halvings, pair_worth: Integer.from_int(cocks.size + 1).shl(halvings), places }
}

fn most_halvings(offers: Offers) -> Size {
  claim every _, coefficient in offers { coefficient.halvings <= result }
  claim result == 0 or any _, coefficient in offers { coefficient.halvings == result }

  var most: Size = 0
  for _, coefficient in offers { most = max(most, coefficient.halvings) }
  most
}

fn Scale.gains(self, at: Size, offers: Offers) -> Gains {
  proved require at + 1 < @places.size and @places[at + 1].value() >= 1
  proved require @places[at].value() == @places[at + 1].value() * (offers.size + 1)
  claim @gives(at, offers, result)

  var gains = Map<Id, Integer>()
  for hen, coefficient in offers {
    invariant gains.size + _rest.size() == offers.size
    invariant every id: Id { gains.has(id) == (offers.has(id) and not _rest.has(id)) }
    invariant every id, gain in gains { @is_gain(at, offers[id], gain.value()) }

    gains[hen] = @gain(at, coefficient, offers.size - gains.size)
  }

  gains
}

fn Scale.gain(self, at: Size, coefficient: Fraction, digit: Int) -> Integer {
  proved require at + 1 < @places.size
  proved require 0
    <= digit * @places[at + 1].value()
    <= @places[at].value() - @places[at + 1].value()
  claim @is_gain(at, coefficient, result.value())

  worth = @pair_worth.sub(coefficient.numerator_over(@halvings).to_integer())
  worth.mul(@places[0]).add(@places[at + 1].mul_int(digit))
}
