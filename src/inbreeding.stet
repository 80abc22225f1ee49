// The inbreeding coefficient, and how much of it each ancestor contributes.
import ./fraction { Fraction }
import ./kinship { Kinships, is_kinship }
import ./meetings { first_meetings }
import ./pedigree { Id, Parents, Pedigree }

pub data Contribution { ancestor: Id, amount: Fraction }

// The largest contribution comes first, and an ancestor that contributes nothing is left out.
pub data Inbreeding { coefficient: Fraction, contributions: List<Contribution> }

// Returns the inbreeding of a chick of these parents.
pub fn Inbreeding.of(pedigree: Pedigree, parents: Parents) -> Inbreeding {
  require parents.come_before(pedigree.birds.size)
  claim is_kinship(pedigree, parents.father, parents.mother, result.coefficient)
  claim total(result.contributions) == result.coefficient

  var kinships = Kinships(pedigree), contributions = List<Contribution>()
  coefficient = kinships.inbreeding(parents)
  for ancestor, chance_of_meeting in reverse first_meetings(pedigree, parents) {
    if chance_of_meeting.is_zero() { continue }

    // Two copies from one bird are the same copy half the time, and otherwise only if it's inbred.
    own_inbreeding = kinships.inbreeding(pedigree.birds[ancestor].parents)
    amount = chance_of_meeting.times(Fraction.one().plus(own_inbreeding).half())
    contributions.push(Contribution { ancestor, amount })
  }

  contributions.sort_with((a, b) => a.amount.is_above(b.amount))
  if total(contributions) != coefficient { panic("the contributions add up to the coefficient") }

  Inbreeding { coefficient, contributions }
}

pub fn total(contributions: [Contribution]) -> Fraction {
  var sum = Fraction.zero()
  for contribution in contributions { sum = sum.plus(contribution.amount) }
  sum
}
