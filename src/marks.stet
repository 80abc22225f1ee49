// The ancestors that get a number and a color, which tie the fan to its legend.
import big { Nat }
import ./fan { Fan }
import ./fraction { Fraction }
import ./inbreeding { Contribution, Inbreeding }
import ./palette
import ./pedigree { Id }

// `appearances` counts the ancestor's wedges, and is 0 if it's beyond the outer ring.
pub data Mark { number: Size, amount: Fraction, appearances: Size }

// The contributors that got no mark, and what they add up to.
pub data Rest { count: Size, amount: Fraction }

// The marks are in order of their numbers.
pub data Marks { by_ancestor: Map<Id, Mark>, rest: Rest }

// What the marks and the rest add up to, as outcomes of that many tosses.
pub spec fn Marks.outcomes(self, tosses: Int) -> Int {
  @by_ancestor.entry_list().sum(entry => entry.value.amount.outcomes(tosses))
    + @rest.amount.outcomes(tosses)
}

// The rest only gets a row if it counts someone, so otherwise it has to be 0.
pub spec fn Marks.add_up_to(self, total: Fraction, tosses: Int) -> Bool {
  (@rest.count > 0 or @rest.amount.numerator.value() == 0)
    and @rest.amount.halvings <= tosses
    and @outcomes(tosses) == total.outcomes(tosses)
}

// Says that this amount is the one that's listed for an ancestor, or is 0 if none is.
pub spec fn is_amount_of(listed: [Contribution], ancestor: Id, amount: Fraction) -> Bool {
  (any part in listed { part.ancestor == ancestor and part.amount == amount })
    or (amount.numerator.value() == 0 and every part in listed { part.ancestor != ancestor })
}

// Marks each bird in the fan that contributes or is repeated, largest contribution first. An
// ancestor beyond the outer ring is marked too if it accounts for 1% of the coefficient or more.
pub fn Marks.of(fan: Fan, inbreeding: Inbreeding) -> Marks {
  proved require inbreeding.contributions.all_distinct(part => part.ancestor)
  claim every id, mark in result.by_ancestor {
    is_amount_of(inbreeding.contributions, id, mark.amount)
  }

  claim every id, mark in result.by_ancestor {
    mark.appearances == fan.wedges.count(wedge => wedge.bird == id)
  }

  // Each bird in the fan that contributes or is repeated has a mark.
  claim every wedge in fan.wedges {
    if wedge.bird is some(id) and any part in inbreeding.contributions { part.ancestor == id } {
      result.by_ancestor.has(id)
    }
  }

  claim every id: Id {
    if fan.wedges.count(wedge => wedge.bird == id) > 1 { result.by_ancestor.has(id) }
  }

  // No contribution is lost, or counted twice.
  claim result.rest.count > 0 or result.rest.amount.numerator.value() == 0
  claim every tosses: Int {
    if tosses >= 0 and every part in inbreeding.contributions { part.amount.halvings <= tosses } {
      result.rest.amount.halvings <= tosses
        and result.outcomes(tosses)
          == inbreeding.contributions.sum(part => part.amount.outcomes(tosses))
    }
  }

  var appearances = Map<Id, Int>()
  for at, wedge in fan.wedges {
    invariant every id: Id {
      (appearances.get(id) else 0) == fan.wedges[..at].count(other => other.bird == id)
    }

    if wedge.bird is some(id) { appearances.increment(id) }
  }

  var marks = Marks { by_ancestor: Map(), rest: Rest { count: 0, amount: Fraction.zero() } }
  for at, contribution in inbreeding.contributions {
    invariant marks.rest.count > 0 or marks.rest.amount.numerator.value() == 0
    invariant every id, mark in marks.by_ancestor {
      mark.appearances == (appearances.get(id) else 0) and any done in 0..at {
        inbreeding.contributions[done].ancestor == id
          and inbreeding.contributions[done].amount == mark.amount
      }
    }

    invariant every done in 0..at {
      marks.by_ancestor.has(inbreeding.contributions[done].ancestor)
        or (appearances.get(inbreeding.contributions[done].ancestor) else 0) == 0
    }

    invariant every tosses: Int {
      if tosses >= 0 and every part in inbreeding.contributions { part.amount.halvings <= tosses } {
        marks.rest.amount.halvings <= tosses
          and marks.outcomes(tosses)
            == inbreeding.contributions[..at].sum(part => part.amount.outcomes(tosses))
      }
    }

    count = appearances.get(contribution.ancestor) else 0
    hundredfold = contribution.amount.times(Fraction(Nat.from_u64(100), 0))
    if count == 0 and inbreeding.coefficient.is_above(hundredfold) {
      marks.rest.count += 1
      marks.rest.amount = marks.rest.amount.plus(contribution.amount)
    } else {
      marks.add(contribution.ancestor, contribution.amount, count)
    }
  }

  for id, count in appearances {
    if count > 1 and not marks.by_ancestor.has(id) { marks.add(id, Fraction.zero(), count) }
  }

  marks
}

fn Marks.add(edit self, ancestor: Id, amount: Fraction, appearances: Size) {
  @by_ancestor[ancestor] = Mark { number: @by_ancestor.size + 1, amount, appearances }
}

pub fn Mark.color(self) -> palette.Color {
  if @amount.is_zero() { palette.harmless } else { palette.contributor(@number) }
}
