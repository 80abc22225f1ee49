// The season's pairs, and the birds that are left over.
import ./fraction { Fraction }
import ./kinship { Kinships }
import ./limit { Limit }
import ./mates { Mating }
import ./pairing { Offers, best_pairs }
import ./pedigree { Id, Pedigree }
import ./stock { Stock }

// Both are in stock order, and a pair goes by its cock.
pub data Plan { matings: List<Mating>, spare: List<Id> }

pub fn Plan.of(pedigree: Pedigree, stock: Stock, limit: Limit) -> Plan {
  var kinships = Kinships(pedigree), offers = List<Offers>()
  for bird in stock.birds { offers.push(offers_to(bird, edit kinships, stock, limit)) }

  var matings = List<Mating>()
  for at, choice in best_pairs(offers, pedigree.birds.size) {
    if choice is some(hen) {
      matings.push(Mating { cock: stock.birds[at], hen, coefficient: offers[at][hen] })
    }
  }

  Plan { matings, spare: stock.birds.filter(bird => not matings.any(mating => mating.has(bird))) }
}

// Returns the hens that this bird may have, which are none unless it's a cock. A kept hen is
// offered to her own cock alone, so a plan with the most pairs has every kept pair.
fn offers_to(bird: Id, edit kinships: Kinships, stock: Stock, limit: Limit) -> Offers {
  var offers = Map<Id, Fraction>()
  if stock.kept.get(bird) is some(couple) {
    if couple.cock == bird {
      offers[couple.hen] = Mating.of(edit kinships, bird, couple.hen).coefficient
    }
  } else if kinships.pedigree.birds[bird].sex == :cock {
    for hen in stock.birds {
      if kinships.pedigree.birds[hen].sex != :hen or stock.kept.has(hen) { continue }
      coefficient = Mating.of(edit kinships, bird, hen).coefficient
      if limit.allows(coefficient) { offers[hen] = coefficient }
    }
  }

  offers
}
