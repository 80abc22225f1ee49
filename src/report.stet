// Writes a plan or a ranking as lines of text.
import big { Nat }
import ./fraction { Fraction }
import ./mates { Mating }
import ./pedigree { Bird, Id, Pedigree }
import ./plan { Plan }
import ./stock { Stock }

// "Known" looks this far back from the chick, starting with the pair.
const generations = 5
const places = 62

pub fn plan_text(pedigree: Pedigree, stock: Stock, plan: Plan) -> Text {
  var text = "", total = Fraction.zero()
  for mating in plan.matings {
    if stock.kept.has(mating.cock) { text.add("kept ") }
    text.add(pair_line(pedigree, mating))
    total = total.plus(mating.coefficient)
  }

  for id in plan.spare {
    bird = pedigree.birds[id]
    text.add("spare {bird.sex?.name else "unsexed"}: {label(bird)}\n")
  }

  if not plan.matings.is_empty() {
    text.add("average: {total.percent_of(Fraction(Nat.from_u64(u64(plan.matings.size)), 0))}\n")
  }

  text
}

pub fn ranking_text(pedigree: Pedigree, matings: [Mating]) -> Text {
  if matings.is_empty() { return "no mate\n" }
  matings.map(mating => pair_line(pedigree, mating)).join("")
}

fn pair_line(pedigree: Pedigree, mating: Mating) -> Text {
  Mating { cock, hen, coefficient } = mating
  pair = "{label(pedigree.birds[cock])} x {label(pedigree.birds[hen])}"
  known = known_places(pedigree, cock, generations) + known_places(pedigree, hen, generations)
  "{pair}: {coefficient.percent()}, {known} of {places} known, exactly {coefficient}\n"
}

fn label(bird: Bird) -> Text {
  if bird.name.is_empty() { bird.ring } else { "{bird.ring} ({bird.name})" }
}

// Counts the places that hold a known bird, in this many generations starting with `bird`.
fn known_places(pedigree: Pedigree, bird: Id?, depth: Size) -> Size {
  id = bird else return 0
  if depth == 0 { return 0 }
  parents = pedigree.birds[id].parents
  1
    + known_places(pedigree, parents.father, depth - 1)
    + known_places(pedigree, parents.mother, depth - 1)
}
