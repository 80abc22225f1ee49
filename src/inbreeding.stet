// The inbreeding coefficient, and how much of it each ancestor contributes.
import big { power }
import ./contribution { contributions_add_up, is_contribution, outcomes_through }
import ./fraction { Fraction }
import ./kinship { Kinships, enough_tosses, is_kinship }
import ./meetings { first_meetings, is_meeting }
import ./pedigree { Id, Parents, Pedigree }

pub data Contribution { ancestor: Id, amount: Fraction }

// The largest contribution comes first, and an ancestor that contributes nothing is left out.
pub data Inbreeding { coefficient: Fraction, contributions: List<Contribution> }

// Says that each amount is right, and that every ancestor that contributes is listed just once.
pub spec fn are_contributions(
  pedigree: Pedigree,
  parents: Parents,
  listed: [Contribution],
) -> Bool {
  (every part in listed {
    is_contribution(pedigree, parents, part.ancestor, part.amount)
  })
    and listed.all_distinct(part => part.ancestor)
    and every ancestor in 0..pedigree.birds.size {
      is_contribution(pedigree, parents, ancestor, Fraction.zero())
        or any part in listed { part.ancestor == ancestor }
    }
}

// Returns the inbreeding of a chick of these parents.
pub fn Inbreeding.of(pedigree: Pedigree, parents: Parents) -> Inbreeding {
  require parents.come_before(pedigree.birds.size)
  spec tosses = enough_tosses(parents.father, parents.mother)
  claim is_kinship(pedigree, parents.father, parents.mother, result.coefficient)
  claim are_contributions(pedigree, parents, result.contributions)

  // They add up to exactly the coefficient.
  claim result.contributions.sum(part => part.amount.outcomes(tosses))
    == result.coefficient.outcomes(tosses)

  var kinships = Kinships(pedigree), contributions = List<Contribution>()
  coefficient = kinships.inbreeding(parents)
  meetings = first_meetings(pedigree, parents)
  for ancestor, chance_of_meeting in reverse meetings {
    invariant kinships.pedigree == pedigree
    invariant every part in contributions {
      part.ancestor >= ancestor and is_contribution(pedigree, parents, part.ancestor, part.amount)
    }

    invariant contributions.all_distinct(part => part.ancestor)
    invariant every done in ancestor..meetings.size {
      is_contribution(pedigree, parents, done, Fraction.zero())
        or any part in contributions { part.ancestor == done }
    }

    invariant contributions.sum(part => part.amount.outcomes(tosses))
      == range_list(ancestor, meetings.size)
        .sum(done => outcomes_through(pedigree, parents.father, parents.mother, done, tosses))

    if chance_of_meeting.is_zero() {
      proof no_meeting_adds_nothing(pedigree, parents, ancestor, chance_of_meeting)
      continue
    }

    amount = contribution_of(edit kinships, ancestor, chance_of_meeting, proof_only(parents))
    contributions.push(Contribution { ancestor, amount })
  }

  proof contributions_add_up(pedigree, parents.father, parents.mother, tosses)
  contributions.sort_with((a, b) => a.amount.is_above(b.amount))
  Inbreeding { coefficient, contributions }
}

// Returns what an ancestor contributes, given the chance that the lines first meet in it.
fn contribution_of(
  edit kinships: Kinships,
  ancestor: Id,
  chance_of_meeting: Fraction,
  parents: ProofOnly<Parents>,
) -> Fraction {
  proved require ancestor < kinships.pedigree.birds.size
    and chance_of_meeting.numerator.value() != 0
  proved require is_meeting(kinships.pedigree, parents, ancestor, chance_of_meeting)
  claim kinships.pedigree == old kinships.pedigree
  claim is_contribution(kinships.pedigree, parents, ancestor, result)

  // Two copies from one bird are the same copy half the time, and otherwise only if it's inbred.
  own_inbreeding = kinships.inbreeding(kinships.pedigree.birds[ancestor].parents)
  same_copy = Fraction.one().plus(own_inbreeding).half()
  spec tosses = enough_tosses(parents.father, parents.mother)
  prove same_copy.halvings <= 2 * ancestor + 1
  prove same_copy.outcomes(tosses)
    == outcomes_through(kinships.pedigree, ancestor, ancestor, ancestor, tosses)
  amount = chance_of_meeting.times(same_copy)
  prove amount.outcomes(tosses) * power(2, tosses)
    == chance_of_meeting.outcomes(tosses) * same_copy.outcomes(tosses)
  amount
}

proof fn no_meeting_adds_nothing(
  pedigree: Pedigree,
  parents: Parents,
  ancestor: Id,
  chance: Fraction,
) {
  require is_meeting(pedigree, parents, ancestor, chance), chance.numerator.value() == 0
  claim outcomes_through(
    pedigree,
    parents.father,
    parents.mother,
    ancestor,
    enough_tosses(parents.father, parents.mother),
  ) == 0
}
