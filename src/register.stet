// Gathers the birds in the records' rows, links each to its parents, and refuses a row that can't
// be true.
part terms/register

import ./bird_key { BirdKey }
import ./cell { Cell, key_in }
import ./names { NameBook, is_shared, ring_meant }
import ./ordering
import ./pedigree { Bird, Sex }
import ./rows { Refusal, Row }
import ./sexes { gives_sex, has_sex_from, read_sex, sex_in }

// A bird before it has its place in the pedigree. Its parents are positions among the entries.
pub data Entry { key: BirdKey, line: Size, bird: Bird, father: Size? = none, mother: Size? = none }

pub type Register { pub readonly entries: List<Entry> = [], positions: Map<BirdKey, Size> = Map() }
  claim every key, position in @positions {
    position < @entries.size and @entries[position].key == key
  }
  claim every position, entry in @entries {
    @positions.get(entry.key) == position and key_in(entry.bird.ring) == entry.key
  }

fn Register.add(edit self, take entry: Entry) -> Size {
  proved require key_in(entry.bird.ring) == entry.key and not @positions.has(entry.key)

  position = @entries.size
  @positions[entry.key] = position
  @entries.push(entry)
  position
}

// Returns an entry for each row, and then one for each parent that has no row.
pub fn link_parents(rows: [Row], name_book: NameBook) -> Register {
  proved require name_book.rows == rows
  claim if succeeds {
    result.entries.size >= rows.size and every at, entry in result.entries {
      if at < rows.size {
        is_own(entry.bird, rows[at]) and is_linked(result.entries, entry, rows, rows[at])
      } else {
        is_rowless(entry)
      }
    }
  }

  claim if succeeds {
    every entry in result.entries { has_sex_from(rows, entry.bird) }
  }

  claim if succeeds {
    every row in rows { has_clear_parents(rows, row) }
  }

  var register = Register.of_rows(rows)
  for position, row in rows {
    invariant register.entries.size >= rows.size
    invariant every at in 0..rows.size { is_own(register.entries[at].bird, rows[at]) }
    invariant every at in 0..position {
      is_linked(register.entries, register.entries[at], rows, rows[at])
    }

    father = register.parent(parent_ring(row.father, name_book, row), :cock, row)
    prove gives_sex(rows, key_in(ring_meant(rows, row.father)), :cock)
    prove every entry in register.entries { has_sex_from(rows, entry.bird) }
    mother = register.parent(parent_ring(row.mother, name_book, row), :hen, row)
    prove gives_sex(rows, key_in(ring_meant(rows, row.mother)), :hen)
    prove every entry in register.entries { has_sex_from(rows, entry.bird) }

    // The earlier rows are still linked. The search is slow without it.
    prove every at in 0..position {
      is_linked(register.entries, register.entries[at], rows, rows[at])
    }

    // Finding the mother hasn't made a hen of the father.
    prove is_link(register.entries, ring_meant(rows, row.father), father, :cock)
    spec linked = register.entries
    register.entries[position].father = father
    register.entries[position].mother = mother

    // Giving a bird its parents changes no ring and no sex.
    prove every at, entry in register.entries {
      entry.key == linked[at].key and entry.bird == linked[at].bird
    }

    prove is_linked(register.entries, register.entries[position], rows, row)
  }

  register
}

// Returns an entry for each row, with no parents yet.
fn Register.of_rows(rows: [Row]) -> Register {
  claim if succeeds {
    result.entries.size == rows.size
      and (every at in 0..rows.size { is_own(result.entries[at].bird, rows[at]) })
      and every entry in result.entries { has_sex_from(rows, entry.bird) }
  }

  var register = Register {}
  for done, row in rows {
    invariant every entry in register.entries { has_sex_from(rows, entry.bird) }
    invariant register.entries.size == done
    invariant every at in 0..done { is_own(register.entries[at].bird, rows[at]) }

    register.add_row(row)
  }

  register
}

fn Register.add_row(edit self, row: Row) {
  line = row.line
  key = key_in(row.ring) else fail row.refusal("a bird's own ring can't be blank or unknown")
  if @positions.get(key) is some(earlier) {
    fail row.refusal("{row.ring} is already on line {@entries[earlier].line}")
  }

  _ = @add(Entry { key, line, bird: Bird { ring: row.ring, name: row.name, sex: read_sex(row) } })
}

// Returns a parent's cell, with the bird's ring in place of a name.
fn parent_ring(written: Str, name_book: NameBook, row: Row) -> Text {
  claim if succeeds { result == ring_meant(name_book.rows, written) }
  claim if succeeds {
    not Cell.read(written).may_be_ditto() and not is_shared(name_book.rows, written)
  }

  // An unknown parent stays unknown, and isn't refused, whatever the birds are named.
  claim if key_in(written) is none and not Cell.read(written).may_be_ditto() {
    succeeds and result == written
  }

  refuse_ditto(written, row)
  name_book.look_up(written) catch unclear { fail row.refusal(unclear.reason) }
}

// Taking ditto for unknown would make strangers of nestmates.
pub fn refuse_ditto(parent: Str, row: Row) {
  if Cell.read(parent).may_be_ditto() {
    reason = "{parent} isn't a ring number. Write the parent's ring in full, or leave it blank"
    fail row.refusal(reason)
  }
}

// Finds or adds the parent with this ring, and notes its sex. Returns none if it's unknown.
fn Register.parent(edit self, written: Str, sex: Sex, row: Row) -> Size? {
  claim if succeeds { is_link(@entries, written, result, sex) }

  // It changes only that parent's sex, and adds no other bird.
  claim if succeeds {
    @entries.size >= old @entries.size and every at, entry in @entries {
      if (old @entries).get(at) is some(was) {
        entry == if result == at { Entry { ..was, bird: Bird { ..was.bird, sex } } } else { was }
      } else {
        result == at and is_rowless(entry)
      }
    }
  }

  // A sex that's on record is never changed.
  claim if succeeds and result is some(at) and (old @entries).get(at) is some(was) {
    was.bird.sex is none or was.bird.sex == sex
  }

  key = try key_in(written)
  has_row = @positions.get(key) is some(at) and @entries[at].bird.has_row

  // Anything short of a whole ring may be this fancier's way of writing "unknown", and mustn't
  // become one shared bird.
  if not has_row and not Cell.read(written).looks_whole() {
    reason = "{written} isn't a ring number. Leave an unknown parent blank, or give it a row"
    fail row.refusal(reason)
  }

  line = row.line
  position = @positions.get(key)
    else return @add(Entry { key, line, bird: Bird { ring: written, sex, has_row: false } })

  edit bird = @entries[position].bird
  if bird.sex is some(recorded) and recorded != sex {
    reason = "{written} is a {sex.parent} here, but a {recorded.name} elsewhere"
    fail row.refusal(reason)
  }

  bird.sex = sex
  position
}

// Returns the entries' positions, with parents before their young.
pub fn Register.oldest_first(self) -> List<Size> {
  claim if succeeds { result.all_distinct(position => position) }
  claim if succeeds {
    every position in 0..@entries.size { result.has(position) }
  }

  parents =
    @entries.map(entry => [entry.father, entry.mother].filter_map(id => id.map(at => Int(at))))
  ordering.oldest_first(parents) catch cycle {
    entry = @entries[cycle.position]
    reason = "{entry.bird.ring} is its own ancestor"
    fail Refusal { sheet: :records, line: entry.line, reason }
  }
}
