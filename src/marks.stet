// The ancestors that get a number and a color, which tie the fan to its legend.
import big { Nat }
import ./fan { Fan }
import ./fraction { Fraction }
import ./inbreeding { Inbreeding }
import ./palette
import ./pedigree { Id }

// `appearances` counts the ancestor's wedges, and is 0 if it's beyond the outer ring.
pub data Mark { number: Size, amount: Fraction, appearances: Size }

// The contributors that got no mark, and what they add up to.
pub data Rest { count: Size, amount: Fraction }

// The marks are in order of their numbers.
pub data Marks { by_ancestor: Map<Id, Mark>, rest: Rest }

// Marks each bird in the fan that contributes or is repeated, largest contribution first. An
// ancestor beyond the outer ring is marked too if it accounts for 1% of the coefficient or more.
pub fn Marks.of(fan: Fan, inbreeding: Inbreeding) -> Marks {
  var appearances = Map<Id, Int>()
  for wedge in fan.wedges {
    if wedge.bird is some(id) { appearances.increment(id) }
  }

  var marks = Marks { by_ancestor: Map(), rest: Rest { count: 0, amount: Fraction.zero() } }
  for contribution in inbreeding.contributions {
    count = appearances.get(contribution.ancestor) else 0
    hundredfold = contribution.amount.times(Fraction(Nat.from_u64(100), 0))
    if count == 0 and inbreeding.coefficient.is_above(hundredfold) {
      marks.rest.count += 1
      marks.rest.amount = marks.rest.amount.plus(contribution.amount)
    } else {
      marks.add(contribution.ancestor, contribution.amount, count)
    }
  }

  for id, count in appearances {
    if count > 1 and not marks.by_ancestor.has(id) { marks.add(id, Fraction.zero(), count) }
  }

  marks
}

fn Marks.add(edit self, ancestor: Id, amount: Fraction, appearances: Size) {
  @by_ancestor[ancestor] = Mark { number: @by_ancestor.size + 1, amount, appearances }
}

pub fn Mark.color(self) -> palette.Color {
  if @amount.is_zero() { palette.harmless } else { palette.contributor(@number) }
}
