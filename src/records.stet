// Makes a pedigree from the rows of a fancier's records, and refuses those that can't be true.
part proofs/records

import ./bird_key { BirdKey }
import ./cell { Cell, key_in }
import ./lost_parents { LostParent, find_lost_parents, has_lost_parents_of }
import ./names { NameBook, is_shared, ring_meant }
import ./ordering
import ./pedigree { Bird, Id, Parents, Pedigree, Sex, has_sex }
import ./rows { Refusal, Row, read_rows }
import ./sexes { gives_sex, has_sex_from, read_sex, sex_in }

pub type Records {
  pub readonly pedigree: Pedigree,
  ids: Map<BirdKey, Id>,
  pub readonly name_book: NameBook,
  pub readonly lost_parents: List<LostParent>,
}
  // A ring leads to just one bird, and no bird has a ring that stands for unknown.
  claim every key, id in @ids { has_key(@pedigree.birds, id, key) }
  claim every id, bird in @pedigree.birds { key_in(bird.ring) is some(key) and @ids.get(key) == id }

pub spec fn has_key(birds: [Bird], id: Id, key: BirdKey) -> Bool {
  id < birds.size and key_in(birds[id].ring) == key
}

// Says that `id` is the bird whose ring is written here, or is none if that stands for unknown.
pub spec fn Records.names(self, written: Str, id: Id?) -> Bool {
  key = key_in(written) else return id is none
  id is some(known) and has_key(@pedigree.birds, known, key)
}

// Says that this row's bird is on record, with the father and the mother that the row gives,
// by ring or by name.
pub spec fn Records.keeps(self, rows: [Row], row: Row) -> Bool {
  id = @find(row.ring) else return false
  bird = @pedigree.birds.get(id) else return false
  is_own(bird, row)
    and @names(ring_meant(rows, row.father), bird.parents.father)
    and @names(ring_meant(rows, row.mother), bird.parents.mother)
    and has_sex(@pedigree.birds, bird.parents.father, :cock)
    and has_sex(@pedigree.birds, bird.parents.mother, :hen)
}

// Says that the bird has this row's ring and name, and its sex if the row gives one.
pub spec fn is_own(bird: Bird, row: Row) -> Bool {
  bird.has_row
    and bird.ring == row.ring
    and bird.name == row.name
    and if sex_in(row.sex) is some(sex) { bird.sex == sex } else { true }
}

// Says that every row is kept, and that a bird with no row has been given no parents.
pub spec fn Records.are_true_to(self, rows: [Row]) -> Bool {
  (every row in rows { @keeps(rows, row) }) and every bird in @pedigree.birds {
    if bird.has_row {
      any row in rows { row.ring == bird.ring }
    } else {
      bird.parents.father is none and bird.parents.mother is none
    }
  }
}

// Says that neither of this row's parents is a ditto mark or a shared name.
pub spec fn has_clear_parents(rows: [Row], row: Row) -> Bool {
  not (Cell.read(row.father).may_be_ditto() or Cell.read(row.mother).may_be_ditto())
    and not (is_shared(rows, row.father) or is_shared(rows, row.mother))
}

pub fn Records.read(text: Str) -> Records {
  claim if succeeds {
    read_rows(text) returns rows
      and result.are_true_to(rows)
      and result.name_book.rows == rows
      and (every row in rows {
        has_clear_parents(rows, row) and has_lost_parents_of(result.lost_parents, rows, row)
      })
      and every bird in result.pedigree.birds { has_sex_from(rows, bird) }
  }

  rows = read_rows(text) catch refusal {
    // A parent that still looks like ditto gets a refusal of its own.
    if refusal.garbled_row is some(row) {
      for parent in [row.father, row.mother] { refuse_ditto(Cell.read(parent), row) }
    }

    fail refusal
  }

  Records.of(rows)
}

fn Records.of(rows: [Row]) -> Records {
  claim if succeeds { result.are_true_to(rows) and result.name_book.rows == rows }
  claim if succeeds {
    every bird in result.pedigree.birds { has_sex_from(rows, bird) }
  }

  claim if succeeds {
    every row in rows {
      has_clear_parents(rows, row) and has_lost_parents_of(result.lost_parents, rows, row)
    }
  }

  // A ring that has two rows is refused, even if they agree.
  claim if succeeds { rows.all_distinct(row => key_in(row.ring)) }

  name_book = NameBook.of(rows)
  register = link_parents(rows, name_book)
  lost_parents = find_lost_parents(rows, name_book)
  records = Records.in_order(register, register.oldest_first(), name_book, lost_parents)
  prove every entry in register.entries {
    is_placed(register.entries, entry, records.pedigree.birds, records.ids)
  }

  prove every at, row in rows { records.keeps(rows, row) } by {
    row_is_kept(register.entries, records, rows, row, at)
  }

  records
}

// Gives each entry its id, which is its place in `order`.
fn Records.in_order(
  register: Register,
  order: [Size],
  take name_book: NameBook,
  take lost_parents: List<LostParent>,
) -> Records {
  proved require order.all_distinct(position => position)
  claim every position in order {
    position < register.entries.size
      and is_placed(register.entries, register.entries[position], result.pedigree.birds, result.ids)
  }

  claim result.pedigree.birds.size == order.size and result.lost_parents == old lost_parents
  claim result.name_book.rows == (old name_book).rows
  claim every id, position in order { result.ids.get(register.entries[position].key) == id }

  entries = register.entries
  var pedigree = Pedigree(), ids = Map<BirdKey, Id>()
  for done, position in order {
    invariant pedigree.birds.size == done
    invariant every id in 0..done {
      order[id] < entries.size and ids.get(entries[order[id]].key) == id
    }

    invariant every key, id in ids { id < done and entries[order[id]].key == key }
    invariant every id in 0..done { is_placed(entries, entries[order[id]], pedigree.birds, ids) }

    entry = entries[position]
    parents = Parents {
      father: entry.father.map(father => ids[entries[father].key]),
      mother: entry.mother.map(mother => ids[entries[mother].key]),
    }

    ids[entry.key] = pedigree.add(Bird { ..entry.bird, parents })
  }

  Records { pedigree, ids, name_book, lost_parents }
}

pub fn Records.find(self, ring: Str) -> Id? {
  // It finds the bird that has this ring, if there is one, and never another.
  claim if result is not none { @names(ring, result) }
  claim every id: Id {
    if @names(ring, id) { result == id }
  }

  try @ids.get(try key_in(ring))
}

// Returns the lost parents in these birds' rows.
pub fn Records.lost_parents_of(self, birds: Set<Id>) -> List<LostParent> {
  claim every lost in @lost_parents {
    every id: Id {
      if @names(lost.chick, id) and birds.has(id) { result.has(lost) }
    }
  }

  @lost_parents.filter(lost => @find(lost.chick) is some(id) and birds.has(id))
}

// A bird before it has its place in the pedigree. Its parents are positions among the entries.
data Entry { key: BirdKey, line: Size, bird: Bird, father: Size? = none, mother: Size? = none }

type Register { entries: List<Entry> = [], positions: Map<BirdKey, Size> = Map() }
  claim every key, position in @positions {
    position < @entries.size and @entries[position].key == key
  }
  claim every position, entry in @entries {
    @positions.get(entry.key) == position and key_in(entry.bird.ring) == entry.key
  }

fn Register.add(edit self, take entry: Entry) -> Size {
  proved require key_in(entry.bird.ring) == entry.key and not @positions.has(entry.key)

  position = @entries.size
  @positions[entry.key] = position
  @entries.push(entry)
  position
}

// Returns an entry for each row, and then one for each parent that has no row.
fn link_parents(rows: [Row], name_book: NameBook) -> Register {
  proved require name_book.rows == rows
  claim if succeeds {
    result.entries.size >= rows.size and every at, entry in result.entries {
      if at < rows.size {
        is_own(entry.bird, rows[at]) and is_linked(result.entries, entry, rows, rows[at])
      } else {
        is_rowless(entry)
      }
    }
  }

  claim if succeeds {
    every entry in result.entries { has_sex_from(rows, entry.bird) }
  }

  claim if succeeds {
    every row in rows { has_clear_parents(rows, row) }
  }

  var register = Register {}
  for done, row in rows {
    invariant every entry in register.entries { has_sex_from(rows, entry.bird) }
    invariant register.entries.size == done
    invariant every at in 0..done { is_own(register.entries[at].bird, rows[at]) }

    register.add_row(row)
    prove if sex_in(row.sex) is some(sex) { gives_sex(rows, key_in(row.ring), sex) }
  }

  for position, row in rows {
    invariant register.entries.size >= rows.size
    invariant every at in 0..rows.size { is_own(register.entries[at].bird, rows[at]) }
    invariant every at in 0..position {
      is_linked(register.entries, register.entries[at], rows, rows[at])
    }

    invariant every at in rows.size..register.entries.size { is_rowless(register.entries[at]) }
    invariant every at in 0..position { has_clear_parents(rows, rows[at]) }

    father = register.parent(parent_ring(row.father, name_book, row), :cock, row)
    prove gives_sex(rows, key_in(ring_meant(rows, row.father)), :cock)
    prove every entry in register.entries { has_sex_from(rows, entry.bird) }
    mother = register.parent(parent_ring(row.mother, name_book, row), :hen, row)
    prove gives_sex(rows, key_in(ring_meant(rows, row.mother)), :hen)
    prove every entry in register.entries { has_sex_from(rows, entry.bird) }

    // The earlier rows are still linked. The search is slow without it.
    prove every at in 0..position {
      is_linked(register.entries, register.entries[at], rows, rows[at])
    }

    // Finding the mother hasn't made a hen of the father.
    prove is_link(register.entries, ring_meant(rows, row.father), father, :cock)
    spec linked = register.entries
    register.entries[position].father = father
    register.entries[position].mother = mother

    // Giving a bird its parents changes no ring and no sex.
    prove every at, entry in register.entries {
      entry.key == linked[at].key and entry.bird == linked[at].bird
    }

    prove is_linked(register.entries, register.entries[position], rows, row)
  }

  register
}

fn Register.add_row(edit self, row: Row) {
  key = key_in(row.ring) else fail row.refusal("a bird's own ring can't be blank or unknown")
  if @positions.get(key) is some(earlier) {
    fail row.refusal("{row.ring} is already on line {@entries[earlier].line}")
  }

  _ = @add(Entry {
    key,
    line: row.line,
    bird: Bird { ring: row.ring, name: row.name, sex: read_sex(row) },
  })
}

// Returns a parent's cell, with the bird's ring in place of a name.
fn parent_ring(written: Str, name_book: NameBook, row: Row) -> Text {
  claim if succeeds { result == ring_meant(name_book.rows, written) }
  claim if succeeds {
    not Cell.read(written).may_be_ditto() and not is_shared(name_book.rows, written)
  }

  // An unknown parent stays unknown, and isn't refused, whatever the birds are named.
  claim if key_in(written) is none and not Cell.read(written).may_be_ditto() {
    succeeds and result == written
  }

  parent = Cell.read(written)
  refuse_ditto(parent, row)
  name_book.look_up(parent) catch unclear { fail row.refusal(unclear.reason) }
}

// Taking ditto for unknown would make strangers of nestmates.
fn refuse_ditto(parent: Cell, row: Row) {
  if parent.may_be_ditto() {
    reason =
      "{parent.written} isn't a ring number. Write the parent's ring in full, or leave it blank"
    fail row.refusal(reason)
  }
}

// Finds or adds the parent with this ring, and notes its sex. Returns none if it's unknown.
fn Register.parent(edit self, written: Str, sex: Sex, row: Row) -> Size? {
  claim if succeeds { is_link(@entries, written, result, sex) }

  // It changes only that parent's sex, and adds no other bird.
  claim if succeeds {
    @entries.size >= old @entries.size and every at, entry in @entries {
      if (old @entries).get(at) is some(was) {
        entry == if result == at { Entry { ..was, bird: Bird { ..was.bird, sex } } } else { was }
      } else {
        result == at and is_rowless(entry)
      }
    }
  }

  // A sex that's on record is never changed.
  claim if succeeds and result is some(at) and (old @entries).get(at) is some(was) {
    was.bird.sex is none or was.bird.sex == sex
  }

  ring = Cell.read(written)
  key = try ring.key()
  has_row = @positions.get(key) is some(at) and @entries[at].bird.has_row

  // Anything short of a whole ring may be this fancier's way of writing "unknown", and mustn't
  // become one shared bird.
  if not has_row and not ring.looks_whole() {
    reason = "{written} isn't a ring number. Leave an unknown parent blank, or give it a row"
    fail row.refusal(reason)
  }

  position = @positions.get(key) else return @add(Entry {
    key,
    line: row.line,
    bird: Bird { ring: written, sex, has_row: false },
  })

  edit bird = @entries[position].bird
  if bird.sex is some(recorded) and recorded != sex {
    reason = "{written} is a {sex.parent} here, but a {recorded.name} elsewhere"
    fail row.refusal(reason)
  }

  bird.sex = sex
  position
}

// Returns the entries' positions, with parents before their young.
fn Register.oldest_first(self) -> List<Size> {
  claim if succeeds { result.all_distinct(position => position) }
  claim if succeeds {
    every position in 0..@entries.size { result.has(position) }
  }

  parents =
    @entries.map(entry => [entry.father, entry.mother].filter_map(id => id.map(at => Int(at))))
  ordering.oldest_first(parents) catch cycle {
    entry = @entries[cycle.position]
    reason = "{entry.bird.ring} is its own ancestor"
    fail Refusal { sheet: :records, line: entry.line, reason }
  }
}
