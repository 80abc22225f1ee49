import ./lofts { Hatch, bred, pedigree_of, sibling_line, youngest_pair }

fn listed(pedigree: Pedigree, father: Id, mother: Id) -> Text {
  contributions = Inbreeding.of(pedigree, Parents { father, mother }).contributions
  contributions.map(part => "{part.ancestor}: {part.amount}").join(", ")
}

test "a brother and sister's parents contribute equally, and strangers' not at all" {
  expect listed(sibling_line(1), 2, 3) == "1: 1/8, 0: 1/8"
  expect listed(sibling_line(1), 0, 1) == ""
}

test "an inbred ancestor contributes more, and those only behind him nothing" {
  // Bird 4 is the chick of a brother and sister, and is paired with his daughter.
  pedigree = pedigree_of([(none, none), (none, none), (0, 1), (0, 1), (2, 3), (4, none)])
  expect listed(pedigree, 4, 5) == "4: 5/16"
}

// Every line of descent that leads from this bird back to an ancestor, or just to itself.
fn lines_from(pedigree: Pedigree, bird: Id?) -> List<List<Id>> {
  id = bird else return []
  parents = pedigree.birds[id].parents
  var lines: List<List<Id>> = [[id]]
  for line in lines_from(pedigree, parents.father) + lines_from(pedigree, parents.mother) {
    lines.push([id] + line)
  }

  lines
}

// Wright's formula: each pair of lines that share only their last bird adds (1 + F) / 2^n, where n
// is the number of birds in them and F is that last bird's own coefficient.
fn by_wrights_paths(pedigree: Pedigree, parents: Parents) -> Map<Id, Fraction> {
  var amounts = Map<Id, Fraction>()
  for left in lines_from(pedigree, parents.father) {
    for right in lines_from(pedigree, parents.mother) {
      ancestor = left[left.size - 1]
      if right.last() != ancestor or left.count(id => right.has(id)) != 1 { continue }
      var amount = Fraction.one()
      for _, own in by_wrights_paths(pedigree, pedigree.birds[ancestor].parents) {
        amount = amount.plus(own)
      }

      for _ in 1..(left.size + right.size) { amount = amount.half() }
      amounts[ancestor] = amount.plus(amounts.get(ancestor) else Fraction.zero())
    }
  }

  amounts
}

test "the contributions are Wright's, largest first" (hatches: List<Hatch>) {
  pedigree = bred(hatches, 14)
  parents = youngest_pair(pedigree)
  found = Inbreeding.of(pedigree, parents).contributions
  expect Map.of(found, part => (part.ancestor, part.amount)) == by_wrights_paths(pedigree, parents)
  for at in 1..found.size { expect not found[at].amount.is_above(found[at - 1].amount) }
}
