// The terms and lemmas that follow an entry from the register into the pedigree.
part of records

// Says that an entry has become a bird, and its parents' positions have become their ids.
spec fn is_placed(entries: [Entry], entry: Entry, birds: [Bird], ids: Map<BirdKey, Id>) -> Bool {
  id = ids.get(entry.key) else return false
  bird = birds.get(id) else return false
  bird == Bird { ..entry.bird, parents: bird.parents }
    and is_id_of(entries, entry.father, ids, bird.parents.father)
    and is_id_of(entries, entry.mother, ids, bird.parents.mother)
}

spec fn is_id_of(entries: [Entry], position: Size?, ids: Map<BirdKey, Id>, id: Id?) -> Bool {
  at = position else return id is none
  at < entries.size and id is not none and ids.get(entries[at].key) == id
}

proof fn row_is_kept(entries: [Entry], records: Records, rows: [Row], row: Row, at: Size) {
  require every entry in entries {
    is_placed(entries, entry, records.pedigree.birds, records.ids)
  }

  require at < entries.size, key_in(row.ring) == entries[at].key
  require is_own(entries[at].bird, row), is_linked(entries, entries[at], rows, row)
  claim records.keeps(rows, row)

  if entries[at].father is some(father) {
    // The father's entry has become a bird too, with the same ring and sex.
    prove is_placed(entries, entries[father], records.pedigree.birds, records.ids)
  }

  if entries[at].mother is some(mother) {
    // So has the mother's.
    prove is_placed(entries, entries[mother], records.pedigree.birds, records.ids)
  }
}
