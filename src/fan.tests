import ./lofts { Hatch, bred, pedigree_of, sibling_line, youngest_pair }

// Writes each ring's birds, with a repeat in parentheses and an unknown parent as "?".
fn rings(pedigree: Pedigree, father: Id?, mother: Id?, generations: Generation = 9) -> Text {
  wedges = Fan.spread(pedigree, Parents { father, mother }, generations).wedges
  var written = ""
  for at, wedge in wedges {
    if at > 0 {
      written.add(if wedge.generation > wedges[at - 1].generation { " | " } else { " " })
    }

    written.add(match (wedge.bird, wedge.branch) {
      (none, _) => "?"
      (some(id), :repeat(_)) => "({id})"
      (some(id), _) => "{id}"
    })
  }

  written
}

test "of two equally close appearances, the one at the father's end is expanded" {
  expect rings(sibling_line(2), 4, 5) == "4 5 | 2 3 (2) (3) | 0 1 (0) (1)"
}

test "a closer appearance on the mother's side wins" {
  // A son is paired with his mother, bird 3.
  pedigree = pedigree_of([(none, none), (none, none), (none, none), (0, 1), (2, 3)])
  expect rings(pedigree, 4, 3) == "4 3 | 2 (3) 0 1"
}

test "unknown parents keep their sides, and aren't repeats" {
  expect rings(pedigree_of([(none, none), (0, none), (0, none)]), 1, 2) == "1 2 | 0 ? (0) ?"
  expect rings(pedigree_of([]), none, none) == "? ?"
}

test "the fan stops at the outer ring, and repeats there are still linked" {
  expect rings(sibling_line(2), 4, 5, 2) == "4 5 | 2 3 (2) (3)"
}

test "collapsing keeps a deep fan small" {
  pedigree = sibling_line(100)
  expect Fan.spread(pedigree, youngest_pair(pedigree), 999).wedges.size == 402
}

test "each ancestor is first shown in the ring where a full fan first has it" (
  hatches: List<Hatch>,
) {
  pedigree = bred(hatches, 20)
  parents = youngest_pair(pedigree)
  var closest = Map<Id, Int>(), ring: List<Id?> = [parents.father, parents.mother]
  for generation in 1..=5 {
    var next = List<Id?>()
    for bird in ring {
      id = bird else continue
      if not closest.has(id) { closest[id] = generation }
      next.append([pedigree.birds[id].parents.father, pedigree.birds[id].parents.mother])
    }

    ring = next
  }

  var shown = Map<Id, Int>()
  for wedge in Fan.spread(pedigree, parents, 5).wedges {
    if wedge.bird is some(id) and wedge.branch is not :repeat(_) { shown[id] = wedge.generation }
  }

  expect shown == closest
}
