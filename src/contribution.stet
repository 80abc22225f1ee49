// What it means for an ancestor to contribute to the coefficient. Only proofs use this module.
import ./fraction { Fraction }
import ./kinship { enough_tosses, is_in_line, same_copy_outcomes }
import ./pedigree { Id, Parents, Pedigree }

// Of the outcomes in which two copies of a gene turn out to be the same, this counts those in which
// `ancestor` is the first bird that both are traced back to.
pub spec fn outcomes_through(
  pedigree: Pedigree,
  one: Id?,
  other: Id?,
  ancestor: Int,
  tosses: Int,
) -> Int {
  claim result >= 0 and (result == 0 or ancestor < pedigree.birds.size)
  decreases tosses

  a = one else return 0
  b = other else return 0
  if tosses <= 0 or max(a, b) >= pedigree.birds.size { return 0 }
  if a == b {
    return if a == ancestor { same_copy_outcomes(pedigree, a, a, tosses) } else { 0 }
  }

  parents = pedigree.birds[max(a, b)].parents
  outcomes_through(pedigree, parents.father, min(a, b), ancestor, tosses - 1)
    + outcomes_through(pedigree, parents.mother, min(a, b), ancestor, tosses - 1)
}

// Says that `amount` is exactly what this ancestor contributes to a chick of these parents.
pub spec fn is_contribution(
  pedigree: Pedigree,
  parents: Parents,
  ancestor: Id,
  amount: Fraction,
) -> Bool {
  enough = enough_tosses(parents.father, parents.mother)
  amount.halvings <= enough
    and amount.outcomes(enough)
      == outcomes_through(pedigree, parents.father, parents.mother, ancestor, enough)
}

// Each outcome that counts toward the coefficient is credited to just one ancestor.
pub proof fn contributions_add_up(pedigree: Pedigree, one: Id?, other: Id?, tosses: Int) {
  claim range_list(0, pedigree.birds.size)
      .sum(ancestor => outcomes_through(pedigree, one, other, ancestor, tosses))
    == same_copy_outcomes(pedigree, one, other, tosses)
  decreases tosses

  if one is some(a) and other is some(b) and tosses > 0 and max(a, b) < pedigree.birds.size {
    parents = pedigree.birds[max(a, b)].parents
    if a == b {
      sum_differs_at(
        range_list(0, pedigree.birds.size),
        a,
        ancestor => outcomes_through(pedigree, one, other, ancestor, tosses),
        _ => 0,
      )
    } else {
      contributions_add_up(pedigree, parents.father, min(a, b), tosses - 1)
      contributions_add_up(pedigree, parents.mother, min(a, b), tosses - 1)
      prove every ancestor in 0..pedigree.birds.size {
        outcomes_through(pedigree, one, other, ancestor, tosses)
          == outcomes_through(pedigree, parents.father, min(a, b), ancestor, tosses - 1)
            + outcomes_through(pedigree, parents.mother, min(a, b), ancestor, tosses - 1)
      }
    }
  }
}

// A bird is never blamed unless it's on record behind both the father and the mother.
pub proof fn only_common_ancestors_contribute(
  pedigree: Pedigree,
  one: Id?,
  other: Id?,
  ancestor: Id,
  tosses: Int,
) {
  claim if outcomes_through(pedigree, one, other, ancestor, tosses) > 0 {
    is_in_line(pedigree, one, ancestor) and is_in_line(pedigree, other, ancestor)
  }

  decreases tosses

  if one is some(a) and other is some(b) and tosses > 0 and max(a, b) < pedigree.birds.size {
    parents = pedigree.birds[max(a, b)].parents
    only_common_ancestors_contribute(pedigree, parents.father, min(a, b), ancestor, tosses - 1)
    only_common_ancestors_contribute(pedigree, parents.mother, min(a, b), ancestor, tosses - 1)
  }
}

// Once there are enough tosses, another changes no chance, as it just doubles the outcomes.
pub proof fn another_toss(pedigree: Pedigree, one: Id?, other: Id?, ancestor: Int, tosses: Int) {
  require tosses >= enough_tosses(one, other)
  claim same_copy_outcomes(pedigree, one, other, tosses + 1)
    == 2 * same_copy_outcomes(pedigree, one, other, tosses)
  claim outcomes_through(pedigree, one, other, ancestor, tosses + 1)
    == 2 * outcomes_through(pedigree, one, other, ancestor, tosses)
  decreases tosses

  if one is some(a) and other is some(b) and max(a, b) < pedigree.birds.size {
    parents = pedigree.birds[max(a, b)].parents
    if a == b {
      another_toss(pedigree, parents.father, parents.mother, ancestor, tosses - 1)
    } else {
      another_toss(pedigree, parents.father, min(a, b), ancestor, tosses - 1)
      another_toss(pedigree, parents.mother, min(a, b), ancestor, tosses - 1)
    }
  }
}
