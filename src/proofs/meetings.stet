// Why `first_meetings` is right. A chance of being in some pair of birds is *worth*, to an
// ancestor, that chance times what the ancestor would contribute from there. Moving a copy back by
// a coin toss keeps the total worth, and in the end all of it has come to the ancestor itself.
part of meetings

// Every chance is counted in outcomes of the same number of tosses.
data Trial { pedigree: Pedigree, tosses: Int }

// Says that the tosses are enough to reach this pair with this chance, and then to finish.
spec fn Trial.fits(self, one: Int, other: Int, chance: Fraction) -> Bool {
  chance.halvings + one + other < @tosses
}

spec fn Trial.all_fit(self, younger: Int, row: Map<Id, Fraction>) -> Bool {
  every older, chance in row { older <= younger and @fits(younger, older, chance) }
}

spec fn Trial.worth(self, ancestor: Id, one: Id?, other: Id?, chance: Fraction) -> Int {
  chance.outcomes(@tosses) * outcomes_through(@pedigree, one, other, ancestor, @tosses)
}

spec fn Trial.worth_of_row(self, ancestor: Id, younger: Id, row: [MapEntry<Id, Fraction>]) -> Int {
  row.sum(entry => @worth(ancestor, younger, entry.key, entry.value))
}

spec fn Reached.worth(self, ancestor: Id) -> Int {
  range_list(0, @chances.size).sum(younger => @worth_at(ancestor, younger))
}

spec fn Reached.worth_at(self, ancestor: Id, younger: Int) -> Int {
  if 0 <= younger < @chances.size {
    @trial.worth_of_row(ancestor, younger, @chances[younger].entry_list())
  } else {
    0
  }
}

spec fn Reached.is_empty_from(self, from: Int) -> Bool {
  every younger, row in @chances { younger < from or row.is_empty() }
}

proof fn nothing_is_left(reached: Reached) {
  require reached.is_empty_from(0)
  claim every ancestor: Id { reached.worth(ancestor) == 0 }
}

proof fn one_row_changes(before: Reached, after: Reached, younger: Id) {
  require before.trial == after.trial, younger < before.chances.size
  require every other in 0..before.chances.size {
    other == younger or identical(before.chances[other], after.chances[other])
  }

  claim every ancestor: Id {
    after.worth(ancestor) - after.worth_at(ancestor, younger)
      == before.worth(ancestor) - before.worth_at(ancestor, younger)
  } by {
    sum_differs_at(
      range_list(0, before.chances.size),
      younger,
      at => after.worth_at(ancestor, at),
      at => before.worth_at(ancestor, at),
    )
  }
}

proof fn worths_add(trial: Trial, one: Id, other: Id, a: Fraction, b: Fraction, sum: Fraction) {
  require sum.outcomes(trial.tosses) == a.outcomes(trial.tosses) + b.outcomes(trial.tosses)
  claim every ancestor: Id {
    trial.worth(ancestor, one, other, sum)
      == trial.worth(ancestor, one, other, a) + trial.worth(ancestor, one, other, b)
  }
}

proof fn a_toss_keeps_the_worth(
  trial: Trial,
  younger: Id,
  older: Id,
  chance: Fraction,
  half: Fraction,
) {
  require older < younger < trial.pedigree.birds.size, trial.fits(younger, older, chance)
  require half.outcomes(trial.tosses) == chance.outcomes(trial.tosses - 1)
  claim every ancestor: Id {
    trial.worth(ancestor, younger, older, chance)
      == trial.worth(ancestor, trial.pedigree.birds[younger].parents.father, older, half)
        + trial.worth(ancestor, trial.pedigree.birds[younger].parents.mother, older, half)
  } by {
    another_toss(trial.pedigree, younger, older, ancestor, trial.tosses)
    prove chance.outcomes(trial.tosses) == 2 * half.outcomes(trial.tosses)
  }
}
