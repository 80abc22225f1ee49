// Where the father's and the mother's lines of descent first meet.
part proofs/meetings

import big { power }
import ./contribution { another_toss, outcomes_through }
import ./fraction { Fraction }
import ./kinship { Pair, enough_tosses }
import ./pedigree { Id, Parents, Pedigree }

// Says that an ancestor contributes `chance` times what it would if both copies began in it.
pub spec fn is_meeting(
  pedigree: Pedigree,
  parents: Parents,
  ancestor: Id,
  chance: Fraction,
) -> Bool {
  tosses = enough_tosses(parents.father, parents.mother)
  (chance.numerator.value() == 0 or chance.halvings + 2 * ancestor < tosses)
    and chance.outcomes(tosses) * outcomes_through(pedigree, ancestor, ancestor, ancestor, tosses)
      == power(2, tosses)
        * outcomes_through(pedigree, parents.father, parents.mother, ancestor, tosses)
}

// Traces a copy of a gene back from each parent, and returns, for each bird, the chance that
// it's the first that both pass through. The copy in the younger bird always moves next, so
// the two can't pass each other unnoticed.
pub fn first_meetings(pedigree: Pedigree, parents: Parents) -> List<Fraction> {
  require parents.come_before(pedigree.birds.size)
  claim result.size == pedigree.birds.size
  claim every ancestor, chance in result { is_meeting(pedigree, parents, ancestor, chance) }

  spec tosses = enough_tosses(parents.father, parents.mother)
  spec trial = Trial { pedigree, tosses }
  var meetings = List.filled(pedigree.birds.size, Fraction.zero())
  var reached = Reached(pedigree.birds.size, proof_only(trial))
  reached.add(parents.father, parents.mother, Fraction.one())
  for younger in reverse 0..pedigree.birds.size {
    invariant reached.trial == trial and reached.is_empty_from(younger)
    invariant every ancestor, chance in meetings {
      chance.numerator.value() == 0
        or (ancestor >= younger and trial.fits(ancestor, ancestor, chance))
    }

    invariant every ancestor, chance in meetings {
      reached.worth(ancestor) + trial.worth(ancestor, ancestor, ancestor, chance)
        == power(2, tosses)
          * outcomes_through(pedigree, parents.father, parents.mother, ancestor, tosses)
    }

    meetings[younger] = reached.move_on(younger, pedigree.birds[younger].parents)
  }

  proof nothing_is_left(reached)
  meetings
}

// `chances[younger][older]` is the chance that the two copies are ever in that pair of birds.
type Reached { chances: List<Map<Id, Fraction>>, trial: ProofOnly<Trial> }
  claim @chances.size == @trial.pedigree.birds.size
  claim every younger, row in @chances { @trial.all_fit(younger, row) }

fn Reached.new(bird_count: Size, trial: ProofOnly<Trial>) -> Reached {
  proved require bird_count == trial.pedigree.birds.size
  claim result.trial == trial and every ancestor: Id { result.worth(ancestor) == 0 }

  Reached { chances: List.filled(bird_count, Map<Id, Fraction>()), trial }
}

// Moves each copy that has reached this bird on to its parents, unless the other copy is there too.
// Returns the chance of that.
fn Reached.move_on(edit self, younger: Id, parents: Parents) -> Fraction {
  proved require younger < @chances.size and parents == @trial.pedigree.birds[younger].parents
  proved require @is_empty_from(younger + 1)
  claim @trial == old @trial and @is_empty_from(younger)
  claim result.numerator.value() == 0 or @trial.fits(younger, younger, result)
  claim every ancestor: Id {
    @worth(ancestor) + @trial.worth(ancestor, younger, younger, result)
      == (old self).worth(ancestor)
  }

  var met = Fraction.zero()
  row = @take_row(younger)
  for older, chance in row {
    invariant @trial == old @trial and @is_empty_from(younger)
    invariant met.numerator.value() == 0 or @trial.fits(younger, younger, met)
    invariant every ancestor: Id {
      @worth(ancestor)
          + @trial.worth(ancestor, younger, younger, met)
          + @trial.worth_of_row(ancestor, younger, _rest.entry_list())
        == (old self).worth(ancestor)
    }

    if older == younger {
      spec before = met
      met = met.plus(chance)
      proof worths_add(@trial, younger, younger, before, chance, met)
    } else {
      half = chance.half()
      proof a_toss_keeps_the_worth(@trial, younger, older, chance, half)
      @add(parents.father, older, half)
      @add(parents.mother, older, half)
    }
  }

  met
}

fn Reached.take_row(edit self, younger: Id) -> Map<Id, Fraction> {
  proved require younger < @chances.size and @is_empty_from(younger + 1)
  claim @trial == old @trial and @is_empty_from(younger) and @trial.all_fit(younger, result)
  claim every ancestor: Id {
    @worth(ancestor) + @trial.worth_of_row(ancestor, younger, result.entry_list())
      == (old self).worth(ancestor)
  }

  row = replace(edit @chances[younger], Map())
  proof one_row_changes(old self, self, younger)
  row
}

fn Reached.add(edit self, one: Id?, other: Id?, chance: Fraction) {
  proved require if one is some(a) and other is some(b) {
    max(a, b) < @chances.size and @trial.fits(a, b, chance)
  }

  claim @trial == old @trial
  claim every from: Size {
    if (old self).is_empty_from(from)
        and (Parents { father: one, mother: other }).come_before(from) {
      @is_empty_from(from)
    }
  }

  claim every ancestor: Id {
    @worth(ancestor) == (old self).worth(ancestor) + @trial.worth(ancestor, one, other, chance)
  }

  pair = Pair.of(one, other) else return
  edit sum = @chances[pair.younger].get_or_insert(pair.older, Fraction.zero())
  spec before = sum
  sum = sum.plus(chance)
  proof worths_add(old @trial, pair.younger, pair.older, before, chance, sum)
  proof one_row_changes(old self, self, pair.younger)
}
