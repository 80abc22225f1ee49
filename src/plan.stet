// The season's pairs, and the birds that are left over.
part proofs/plan

import ./fraction { Fraction }
import ./kinship { Kinships }
import ./limit { Limit }
import ./matching { is_matching }
import ./mates { Mating, chance_for, is_coefficient, suit, tosses_for }
import ./pairing { Offers, are_chances, beats, best_pairs, pair_count, total_cost }
import ./pedigree { Id, Pedigree }
import ./stock { Couple, Stock }

// Both are in stock order, and a pair goes by its cock.
pub data Plan { matings: List<Mating>, spare: List<Id> }

// Says that these are a kept pair, or else two stock birds that suit and that neither is kept.
pub spec fn may_pair(pedigree: Pedigree, stock: Stock, limit: Limit, cock: Id, hen: Id) -> Bool {
  if stock.kept.has(cock) or stock.kept.has(hen) {
    stock.kept.get(cock) is some(couple) and couple.cock == cock and couple.hen == hen
  } else {
    stock.birds.has(cock) and stock.birds.has(hen) and suit(pedigree, limit, cock, hen)
  }
}

// Says that each of these pairs may be made, and that no cock or hen is in two of them.
pub spec fn is_allowed(pedigree: Pedigree, stock: Stock, limit: Limit, couples: [Couple]) -> Bool {
  (every couple in couples { may_pair(pedigree, stock, limit, couple.cock, couple.hen) })
    and couples.all_distinct(couple => couple.cock)
    and couples.all_distinct(couple => couple.hen)
}

// Says that `rival` has more pairs, or as many with a lower total.
pub spec fn is_better(pedigree: Pedigree, rival: [Couple], matings: [Mating]) -> Bool {
  rival.size > matings.size
    or (rival.size == matings.size
      and rival.sum(couple => chance_for(pedigree, couple.cock, couple.hen))
        < matings.sum(mating => mating.coefficient.outcomes(tosses_for(pedigree))))
}

pub fn Plan.of(pedigree: Pedigree, stock: Stock, limit: Limit) -> Plan {
  claim every mating in result.matings {
    may_pair(pedigree, stock, limit, mating.cock, mating.hen)
      and is_coefficient(pedigree, mating.cock, mating.hen, mating.coefficient)
  }

  claim every rival: List<Couple> {
    if is_allowed(pedigree, stock, limit, rival) { not is_better(pedigree, rival, result.matings) }
  }

  // No kept pair is split up.
  claim every _, couple in stock.kept {
    any mating in result.matings { mating.cock == couple.cock and mating.hen == couple.hen }
  }

  // No bird is in two pairs, or is paired with itself.
  claim every at, mating in result.matings {
    mating.cock != mating.hen and every earlier in 0..at {
      result.matings[earlier].leaves_out(mating.cock)
        and result.matings[earlier].leaves_out(mating.hen)
    }
  }

  // No bird is forgotten.
  claim every bird: Id {
    result.spare.has(bird)
      == (stock.birds.has(bird) and every mating in result.matings { mating.leaves_out(bird) })
  }

  var kinships = Kinships(pedigree), offers = List<Offers>()
  for at, bird in stock.birds {
    invariant kinships.pedigree == pedigree and offers.size == at

    offers.push(offers_to(bird, edit kinships, stock, limit))
  }

  hens = best_pairs(offers, pedigree.birds.size)
  matings = matings_of(stock.birds, offers, hens)
  proof offers_are_chances(pedigree, stock, limit, offers)
  prove every rival: List<Couple> {
    if is_allowed(pedigree, stock, limit, rival) { not is_better(pedigree, rival, matings) }
  } by {
    rival_is_a_matching(pedigree, stock, limit, offers, rival)

    // So it's one of the choices that `best_pairs` has ruled out.
    prove not beats(offers, hens_in(stock.birds, rival), hens, tosses_for(pedigree))
  }

  prove every at, bird in stock.birds {
    if stock.kept.get(bird) is some(couple) and couple.cock == bird { hens[at] == couple.hen }
  } by {
    kept_pair_stays(pedigree, stock, limit, offers, hens, at)
  }

  Plan { matings, spare: stock.birds.filter(bird => not matings.any(mating => mating.has(bird))) }
}

fn matings_of(birds: [Id], offers: [Offers], hens: [Id?]) -> List<Mating> {
  proved require birds.size == offers.size
    and birds.all_distinct(bird => bird)
    and is_matching(offers, hens)
  claim are_matings(birds, offers, hens, birds.size, result)

  var matings = List<Mating>()
  for at, choice in hens {
    invariant are_matings(birds, offers, hens, at, matings)

    if choice is some(hen) {
      matings.push(Mating { cock: birds[at], hen, coefficient: offers[at][hen] })
    }
  }

  matings
}

// Returns the hens that this bird may have, which are none unless it's a cock. A kept hen is
// offered to her own cock alone, so a plan with the most pairs has every kept pair.
fn offers_to(bird: Id, edit kinships: Kinships, stock: Stock, limit: Limit) -> Offers {
  proved require stock.birds.has(bird)
  claim kinships.pedigree == old kinships.pedigree
  claim are_offers_to(kinships.pedigree, stock, limit, bird, result)

  var offers = Map<Id, Fraction>()
  if stock.kept.get(bird) is some(couple) {
    if couple.cock == bird {
      offers[couple.hen] = Mating.of(edit kinships, bird, couple.hen).coefficient
    }
  } else if kinships.pedigree.birds[bird].sex == :cock {
    for at, hen in stock.birds {
      invariant kinships.pedigree == old kinships.pedigree
      invariant every id, coefficient in offers {
        may_pair(kinships.pedigree, stock, limit, bird, id)
          and is_coefficient(kinships.pedigree, bird, id, coefficient)
      }

      invariant every id in stock.birds[..at] {
        if may_pair(kinships.pedigree, stock, limit, bird, id) { offers.has(id) }
      }

      if kinships.pedigree.birds[hen].sex != :hen or stock.kept.has(hen) { continue }
      coefficient = Mating.of(edit kinships, bird, hen).coefficient
      if limit.allows(coefficient) { offers[hen] = coefficient }
    }
  }

  offers
}
