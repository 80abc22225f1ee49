// The terms of the claims about the records.
part of records

pub spec fn has_key(birds: [Bird], id: Id, key: BirdKey) -> Bool {
  id < birds.size and key_in(birds[id].ring) == key
}

// Says that `id` is the bird whose ring is written here, or is none if that stands for unknown.
pub spec fn Records.is_ring_of(self, written: Str, id: Id?) -> Bool {
  key = key_in(written) else return id is none
  id is some(known) and has_key(@pedigree.birds, known, key)
}

// Says that this row's bird is on record, with the father and the mother that the row gives,
// by ring or by name.
pub spec fn Records.keeps(self, rows: [Row], row: Row) -> Bool {
  id = @find(row.ring) else return false
  bird = @pedigree.birds.get(id) else return false
  is_own(bird, row)
    and @is_ring_of(ring_meant(rows, row.father), bird.parents.father)
    and @is_ring_of(ring_meant(rows, row.mother), bird.parents.mother)
    and has_sex(@pedigree.birds, bird.parents.father, :cock)
    and has_sex(@pedigree.birds, bird.parents.mother, :hen)
}

// Says that every row is kept, and that a bird with no row has been given no parents.
pub spec fn Records.are_true_to(self, rows: [Row]) -> Bool {
  (every row in rows { @keeps(rows, row) }) and every bird in @pedigree.birds {
    if bird.has_row {
      any row in rows { row.ring == bird.ring }
    } else {
      bird.parents.father is none and bird.parents.mother is none
    }
  }
}
