import ./lofts { Hatch, bred, pedigree_of, sibling_line, youngest_pair }
import ./pedigree { Parents, Pedigree }

fn marks_of(pedigree: Pedigree, parents: Parents, generations: Size) -> Marks {
  Marks.of(Fan.spread(pedigree, parents, generations), Inbreeding.of(pedigree, parents))
}

test "a bird that's repeated on one side only is marked, after those that contribute" {
  pedigree = pedigree_of([(none, none), (none, none), (0, 1), (0, 1), (2, 3), (4, none)])
  marks = marks_of(pedigree, Parents { father: 4, mother: 5 }, 6).by_ancestor
  expect marks.map((id, mark) => "{mark.number}. bird {id}: {mark.amount}")
    == ["1. bird 4: 5/16", "2. bird 0: 0", "3. bird 1: 0"]
}

test "beyond the outer ring, only small contributions go unmarked" {
  pedigree = sibling_line(8)
  marks = marks_of(pedigree, youngest_pair(pedigree), 1)
  expect marks.by_ancestor.size == 10 and marks.rest.count == 6
}

test "the marks and the rest add up to the coefficient" (hatches: List<Hatch>) {
  pedigree = bred(hatches, 30)
  marks = marks_of(pedigree, youngest_pair(pedigree), each(1, 6))
  var total = marks.rest.amount
  for _, mark in marks.by_ancestor { total = total.plus(mark.amount) }
  expect total == Inbreeding.of(pedigree, youngest_pair(pedigree)).coefficient
}
