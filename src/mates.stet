// A pair's coefficient, and one bird's mates in order of theirs.
import ./fraction { Fraction }
import ./kinship { Kinships, is_kinship, same_copy_outcomes }
import ./limit { Limit }
import ./pedigree { Id, Parents, Pedigree, has_sex }
import ./stock { Stock }
import ./subject { BadChoice }

// The coefficient is that of their chicks.
pub data Mating { cock: Id, hen: Id, coefficient: Fraction }

pub fn Mating.has(self, bird: Id) -> Bool { @cock == bird or @hen == bird }

pub spec fn Mating.leaves_out(self, bird: Id) -> Bool { @cock != bird and @hen != bird }

pub spec fn Mating.is_of(self, one: Id, other: Id) -> Bool {
  (@cock == one and @hen == other) or (@cock == other and @hen == one)
}

// This many tosses are enough for any pair in the pedigree, so claims count each chance in them.
pub spec fn tosses_for(pedigree: Pedigree) -> Int { 2 * pedigree.birds.size }

pub spec fn chance_for(pedigree: Pedigree, cock: Id, hen: Id) -> Int {
  same_copy_outcomes(pedigree, cock, hen, tosses_for(pedigree))
}

// Says that this is the pair's coefficient, by the definition that a fan's is proved against.
pub spec fn is_coefficient(pedigree: Pedigree, cock: Id, hen: Id, coefficient: Fraction) -> Bool {
  max(cock, hen) < pedigree.birds.size and is_kinship(pedigree, cock, hen, coefficient)
}

// Says that the records make these a cock and a hen, and that they aren't above the limit.
pub spec fn suit(pedigree: Pedigree, limit: Limit, cock: Id, hen: Id) -> Bool {
  has_sex(pedigree.birds, cock, :cock)
    and has_sex(pedigree.birds, hen, :hen)
    and limit.admits(chance_for(pedigree, cock, hen), tosses_for(pedigree))
}

pub fn Mating.of(edit kinships: Kinships, cock: Id, hen: Id) -> Mating {
  claim kinships.pedigree == old kinships.pedigree
  claim result.cock == cock and result.hen == hen
  claim is_coefficient(kinships.pedigree, cock, hen, result.coefficient)

  Mating { cock, hen, coefficient: kinships.inbreeding(Parents { father: cock, mother: hen }) }
}

// Pairs the bird with each stock bird of the other sex that the limit allows, lowest coefficient
// first.
pub fn rank_mates(pedigree: Pedigree, stock: Stock, bird: Id, limit: Limit) -> List<Mating> {
  claim fails == (pedigree.birds.get(bird)?.sex is none)
  claim if succeeds {
    every mating in result {
      is_coefficient(pedigree, mating.cock, mating.hen, mating.coefficient)
        and suit(pedigree, limit, mating.cock, mating.hen)
        and any mate in stock.birds { mating.is_of(bird, mate) }
    }
  }

  // No stock bird that suits it is left out.
  claim if succeeds {
    every mate in stock.birds {
      if suit(pedigree, limit, bird, mate) or suit(pedigree, limit, mate, bird) {
        any mating in result { mating.is_of(bird, mate) }
      }
    }
  }

  sex = pedigree.birds[bird].sex else fail BadChoice.unsexed(pedigree.birds[bird].ring)
  var kinships = Kinships(pedigree), matings = List<Mating>()
  for at, mate in stock.birds {
    invariant every other in stock.birds[..at] {
      if suit(pedigree, limit, bird, other) or suit(pedigree, limit, other, bird) {
        any mating in matings { mating.is_of(bird, other) }
      }
    }

    (cock, hen) = match (sex, pedigree.birds[mate].sex) {
      (:cock, some(:hen)) => (bird, mate)
      (:hen, some(:cock)) => (mate, bird)
      else => continue
    }

    mating = Mating.of(edit kinships, cock, hen)
    if limit.allows(mating.coefficient) { matings.push(mating) }
  }

  // The sort is stable, so ties stay in stock order.
  matings.sort_with((a, b) => b.coefficient.is_above(a.coefficient))
  matings
}
