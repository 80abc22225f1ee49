// The terms and lemmas that follow a row through the register and into the pedigree.
part of records

// Says that an entry's parent is the one whose ring is written, and has that sex, or else that both
// are unknown.
spec fn is_link(entries: [Entry], written: Str, position: Size?, sex: Sex) -> Bool {
  key = key_in(written) else return position is none
  position is some(at)
    and at < entries.size
    and entries[at].key == key
    and entries[at].bird.sex == sex
}

spec fn is_linked(entries: [Entry], entry: Entry, rows: [Row], row: Row) -> Bool {
  is_link(entries, ring_meant(rows, row.father), entry.father, :cock)
    and is_link(entries, ring_meant(rows, row.mother), entry.mother, :hen)
}

spec fn is_rowless(entry: Entry) -> Bool {
  not entry.bird.has_row and entry.father is none and entry.mother is none
}

// Says that an entry has become a bird, and its parents' positions have become their ids.
spec fn is_placed(entries: [Entry], entry: Entry, birds: [Bird], ids: Map<BirdKey, Id>) -> Bool {
  id = ids.get(entry.key) else return false
  bird = birds.get(id) else return false
  bird == Bird { ..entry.bird, parents: bird.parents }
    and is_id_of(entries, entry.father, ids, bird.parents.father)
    and is_id_of(entries, entry.mother, ids, bird.parents.mother)
}

spec fn is_id_of(entries: [Entry], position: Size?, ids: Map<BirdKey, Id>, id: Id?) -> Bool {
  at = position else return id is none
  at < entries.size and id is not none and ids.get(entries[at].key) == id
}

proof fn row_is_kept(entries: [Entry], records: Records, rows: [Row], row: Row, at: Size) {
  require every entry in entries {
    is_placed(entries, entry, records.pedigree.birds, records.ids)
  }

  require at < entries.size, key_in(row.ring) == entries[at].key
  require is_own(entries[at].bird, row), is_linked(entries, entries[at], rows, row)
  claim records.keeps(rows, row)

  if entries[at].father is some(father) {
    // The father's entry has become a bird too, with the same ring and sex.
    prove is_placed(entries, entries[father], records.pedigree.birds, records.ids)
  }

  if entries[at].mother is some(mother) {
    // So has the mother's.
    prove is_placed(entries, entries[mother], records.pedigree.birds, records.ids)
  }
}
