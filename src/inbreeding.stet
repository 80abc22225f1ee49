// The inbreeding coefficient, and how much of it each ancestor contributes.
import ./fraction { Fraction }
import ./kinship { Kinships, Pair, is_kinship }
import ./pedigree { Id, Parents, Pedigree }

pub data Contribution { ancestor: Id, amount: Fraction }

// The largest contribution comes first, and an ancestor that contributes nothing is left out.
pub data Inbreeding { coefficient: Fraction, contributions: List<Contribution> }

// Returns the inbreeding of a chick of these parents.
pub fn Inbreeding.of(pedigree: Pedigree, parents: Parents) -> Inbreeding {
  require parents.come_before(pedigree.birds.size)
  claim is_kinship(pedigree, parents.father, parents.mother, result.coefficient)
  claim total(result.contributions) == result.coefficient

  var kinships = Kinships(pedigree), contributions = List<Contribution>()
  coefficient = kinships.inbreeding(parents)
  for ancestor, chance_of_meeting in first_meetings(pedigree, parents) {
    // Two copies from one bird are the same copy half the time, and otherwise only if it's inbred.
    own_inbreeding = kinships.inbreeding(pedigree.birds[ancestor].parents)
    amount = chance_of_meeting.times(Fraction.one().plus(own_inbreeding).half())
    contributions.push(Contribution { ancestor, amount })
  }

  contributions.sort_with((a, b) => a.amount.is_above(b.amount))
  if total(contributions) != coefficient { panic("the contributions add up to the coefficient") }

  Inbreeding { coefficient, contributions }
}

pub fn total(contributions: [Contribution]) -> Fraction {
  var sum = Fraction.zero()
  for contribution in contributions { sum = sum.plus(contribution.amount) }
  sum
}

// Traces a copy of a gene back from each parent, and returns, for each ancestor, the chance that
// it's the first bird that both pass through. The copy in the younger bird always moves next, so
// the two can't pass each other unnoticed.
fn first_meetings(pedigree: Pedigree, parents: Parents) -> Map<Id, Fraction> {
  var meetings = Map<Id, Fraction>()
  var reached = List.filled(pedigree.birds.size, Map<Id, Fraction>())
  add_chance(edit reached, Pair.of(parents.father, parents.mother), Fraction.one())
  for younger, bird in reverse pedigree.birds {
    for older, chance in replace(edit reached[younger], Map()) {
      if older == younger {
        meetings[younger] = chance
      } else {
        add_chance(edit reached, Pair.of(bird.parents.father, older), chance.half())
        add_chance(edit reached, Pair.of(bird.parents.mother, older), chance.half())
      }
    }
  }

  meetings
}

// `reached[younger][older]` is the chance that the two copies are ever in that pair of birds.
fn add_chance(edit reached: [Map<Id, Fraction>], birds: Pair?, chance: Fraction) {
  pair = birds else return
  edit sum = reached[pair.younger].get_or_insert(pair.older, Fraction.zero())
  sum = sum.plus(chance)
}
