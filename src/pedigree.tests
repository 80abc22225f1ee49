import ./lofts { Hatch, bred, youngest_pair }

fn is_behind(pedigree: Pedigree, parents: Parents, ancestor: Id) -> Bool {
  [parents.father, parents.mother].any(parent => {
    parent is some(id)
      and (id == ancestor or is_behind(pedigree, pedigree.birds[id].parents, ancestor))
  })
}

// The warning about a mistyped ring looks at just these birds.
test "the ancestors are the birds that some line leads back to" (hatches: List<Hatch>) {
  pedigree = bred(hatches, 12)
  parents = youngest_pair(pedigree)
  all = List.filled_by(pedigree.birds.size, id => Size(id))
  expect pedigree.ancestors(parents.known())
    == all.filter(id => is_behind(pedigree, parents, id)).reversed()
}
