// A pair's coefficient, and one bird's mates in order of theirs.
import ./fraction { Fraction }
import ./kinship { Kinships }
import ./limit { Limit }
import ./pedigree { Id, Parents, Pedigree }
import ./stock { Stock }
import ./subject { BadChoice }

// The coefficient is that of their chicks.
pub data Mating { cock: Id, hen: Id, coefficient: Fraction }

pub fn Mating.has(self, bird: Id) -> Bool { @cock == bird or @hen == bird }

pub fn Mating.of(edit kinships: Kinships, cock: Id, hen: Id) -> Mating {
  Mating { cock, hen, coefficient: kinships.inbreeding(Parents { father: cock, mother: hen }) }
}

// Pairs the bird with each stock bird of the other sex that the limit allows, lowest coefficient
// first.
pub fn rank_mates(pedigree: Pedigree, stock: Stock, bird: Id, limit: Limit) -> List<Mating> {
  sex = pedigree.birds[bird].sex else fail BadChoice.unsexed(pedigree.birds[bird].ring)
  var kinships = Kinships(pedigree), matings = List<Mating>()
  for mate in stock.birds {
    (cock, hen) = match (sex, pedigree.birds[mate].sex) {
      (:cock, some(:hen)) => (bird, mate)
      (:hen, some(:cock)) => (mate, bird)
      else => continue
    }

    mating = Mating.of(edit kinships, cock, hen)
    if limit.allows(mating.coefficient) { matings.push(mating) }
  }

  // The sort is stable, so ties stay in stock order.
  matings.sort_with((a, b) => b.coefficient.is_above(a.coefficient))
  matings
}
