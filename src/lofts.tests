// Pedigrees for the other tests to use.
import ./chart { Chart }
import ./pedigree { Bird, Id, Parents, Pedigree }
import ./subject { Subject }

// Makes a pedigree from each bird's father and mother. Bird 0 has the ring "R1", and so on.
pub fn pedigree_of(rows: [(Id?, Id?)]) -> Pedigree {
  var pedigree = Pedigree()
  for id, (father, mother) in rows {
    _ = pedigree.add(Bird { ring: "R{id + 1}", parents: Parents { father, mother } })
  }

  pedigree
}

// A cock and a hen, and then generations in which a brother is paired with his sister.
pub fn sibling_line(generations: Size) -> Pedigree {
  var rows: List<(Id?, Id?)> = [(none, none), (none, none)]
  for generation in 0..generations {
    for _ in 0..2 { rows.push((2 * generation, 2 * generation + 1)) }
  }

  pedigree_of(rows)
}

// The last cock and the last hen, in a pedigree that has them by turns.
pub fn youngest_pair(pedigree: Pedigree) -> Parents {
  last = pedigree.birds.size - 1
  Parents { father: last - last % 2, mother: last - (last + 1) % 2 }
}

// A parent is one of the four latest birds of its sex, so that relatives are paired often.
pub type Choice = latest | second | third | fourth | unknown
pub data Hatch { father: Choice, mother: Choice }

// Makes a pedigree of a cock, a hen and at most `max_young` more birds. Cocks have the even ids.
pub fn bred(hatches: [Hatch], max_young: Size) -> Pedigree {
  var rows: List<(Id?, Id?)> = [(none, none), (none, none)]
  for hatch in hatches.first_items(max_young) {
    rows.push((chosen(hatch.father, 0, rows.size), chosen(hatch.mother, 1, rows.size)))
  }

  pedigree_of(rows)
}

// The chart of the youngest pair in such a pedigree.
pub fn bred_chart(hatches: [Hatch], generations: Size) -> Chart {
  pedigree = bred(hatches, 24)
  pair = youngest_pair(pedigree)
  subject = Subject.pairing(pair.father else panic("known"), pair.mother else panic("known"))
  Chart(pedigree, subject, generations)
}

fn chosen(choice: Choice, first_id: Id, bird_count: Size) -> Id? {
  if choice is :unknown { return none }
  candidates = (bird_count - first_id + 1) / 2
  first_id + 2 * (candidates - 1 - Int(choice) % candidates)
}
