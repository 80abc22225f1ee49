// Makes a pedigree from the rows of a fancier's records, and refuses those that can't be true.
part terms/records, proofs/records

import ./bird_key { BirdKey }
import ./cell { key_in }
import ./lost_parents { LostParent, find_lost_parents, has_lost_parents_of }
import ./names { NameBook, ring_meant }
import ./pedigree { Bird, Id, Parents, Pedigree, has_sex }
import ./register {
  Entry, Register, has_clear_parents, is_linked, is_own, link_parents, refuse_ditto,
}
import ./rows { Row, read_rows }
import ./sexes { has_sex_from }

pub type Records {
  pub readonly pedigree: Pedigree,
  ids: Map<BirdKey, Id>,
  pub readonly name_book: NameBook,
  pub readonly lost_parents: List<LostParent>,
}
  // A ring leads to just one bird, and no bird has a ring that stands for unknown.
  claim every key, id in @ids { has_key(@pedigree.birds, id, key) }
  claim every id, bird in @pedigree.birds { key_in(bird.ring) is some(key) and @ids.get(key) == id }

pub fn Records.read(text: Str) -> Records {
  claim if succeeds {
    read_rows(text) returns rows
      and result.are_true_to(rows)
      and result.name_book.rows == rows
      and (every row in rows {
        has_clear_parents(rows, row) and has_lost_parents_of(result.lost_parents, rows, row)
      })
      and every bird in result.pedigree.birds { has_sex_from(rows, bird) }
  }

  rows = read_rows(text) catch refusal {
    // A parent that still looks like ditto gets a refusal of its own.
    if refusal.garbled_row is some(row) {
      for parent in [row.father, row.mother] { refuse_ditto(parent, row) }
    }

    fail refusal
  }

  Records.of(rows)
}

fn Records.of(rows: [Row]) -> Records {
  claim if succeeds { result.are_true_to(rows) and result.name_book.rows == rows }
  claim if succeeds {
    every bird in result.pedigree.birds { has_sex_from(rows, bird) }
  }

  claim if succeeds {
    every row in rows {
      has_clear_parents(rows, row) and has_lost_parents_of(result.lost_parents, rows, row)
    }
  }

  // A ring that has two rows is refused, even if they agree.
  claim if succeeds { rows.all_distinct(row => key_in(row.ring)) }

  name_book = NameBook.of(rows)
  register = link_parents(rows, name_book)
  lost_parents = find_lost_parents(rows, name_book)
  records = Records.in_order(register, register.oldest_first(), name_book, lost_parents)
  prove every entry in register.entries {
    is_placed(register.entries, entry, records.pedigree.birds, records.ids)
  }

  prove every at, row in rows { records.keeps(rows, row) } by {
    row_is_kept(register.entries, records, rows, row, at)
  }

  records
}

// Gives each entry its id, which is its place in `order`.
fn Records.in_order(
  register: Register,
  order: [Size],
  take name_book: NameBook,
  take lost_parents: List<LostParent>,
) -> Records {
  proved require order.all_distinct(position => position)
  claim every position in order {
    position < register.entries.size
      and is_placed(register.entries, register.entries[position], result.pedigree.birds, result.ids)
  }

  claim result.pedigree.birds.size == order.size and result.lost_parents == old lost_parents
  claim result.name_book.rows == (old name_book).rows
  claim every id, position in order { result.ids.get(register.entries[position].key) == id }

  entries = register.entries
  var pedigree = Pedigree(), ids = Map<BirdKey, Id>()
  for done, position in order {
    invariant pedigree.birds.size == done
    invariant every id in 0..done {
      order[id] < entries.size and ids.get(entries[order[id]].key) == id
    }

    invariant every key, id in ids { id < done and entries[order[id]].key == key }
    invariant every id in 0..done { is_placed(entries, entries[order[id]], pedigree.birds, ids) }

    entry = entries[position]
    parents = Parents {
      father: entry.father.map(father => ids[entries[father].key]),
      mother: entry.mother.map(mother => ids[entries[mother].key]),
    }

    ids[entry.key] = pedigree.add(Bird { ..entry.bird, parents })
  }

  Records { pedigree, ids, name_book, lost_parents }
}

pub fn Records.find(self, ring: Str) -> Id? {
  // It finds the bird that has this ring, if there is one, and never another.
  claim if result is not none { @is_ring_of(ring, result) }
  claim every id: Id {
    if @is_ring_of(ring, id) { result == id }
  }

  try @ids.get(try key_in(ring))
}

// Returns the lost parents in these birds' rows.
pub fn Records.lost_parents_of(self, birds: Set<Id>) -> List<LostParent> {
  claim every lost in @lost_parents {
    every id: Id {
      if @is_ring_of(lost.chick, id) and birds.has(id) { result.has(lost) }
    }
  }

  @lost_parents.filter(lost => @find(lost.chick) is some(id) and birds.has(id))
}
