// The terms of the claims about the register.
part of register

// Says that the bird has this row's ring and name, and its sex if the row gives one.
pub spec fn is_own(bird: Bird, row: Row) -> Bool {
  bird.has_row
    and bird.ring == row.ring
    and bird.name == row.name
    and if sex_in(row.sex) is some(sex) { bird.sex == sex } else { true }
}

// Says that neither of this row's parents is a ditto mark or a shared name.
pub spec fn has_clear_parents(rows: [Row], row: Row) -> Bool {
  not (Cell.read(row.father).may_be_ditto() or Cell.read(row.mother).may_be_ditto())
    and not (is_shared(rows, row.father) or is_shared(rows, row.mother))
}

// Says that an entry's parent is the one whose ring is written, and has that sex, or else that both
// are unknown.
pub spec fn is_link(entries: [Entry], written: Str, position: Size?, sex: Sex) -> Bool {
  key = key_in(written) else return position is none
  position is some(at)
    and at < entries.size
    and entries[at].key == key
    and entries[at].bird.sex == sex
}

pub spec fn is_linked(entries: [Entry], entry: Entry, rows: [Row], row: Row) -> Bool {
  is_link(entries, ring_meant(rows, row.father), entry.father, :cock)
    and is_link(entries, ring_meant(rows, row.mother), entry.mother, :hen)
}

pub spec fn is_rowless(entry: Entry) -> Bool {
  not entry.bird.has_row and entry.father is none and entry.mother is none
}
