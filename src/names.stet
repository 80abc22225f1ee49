// The birds' names, and which ring each one stands for.
import ./bird_key { BirdKey }
import ./cell { Cell, key_in }
import ./rows { Row }

pub data UnclearName { reason: Text }

// A ring that has a row comes before a name, so a name that's spelled like one is left out.
pub type NameBook {
  pub readonly rows: List<Row>,
  positions: Map<BirdKey, List<Size>>,      // These are the rows that have each name.
  unknown_names: Map<BirdKey, List<Text>>,  // These are the rings of the birds that have each.
}
  claim lists_names(@positions, @rows, @rows.size)
  claim every name: BirdKey {
    @unknown_names.has(name) == any row in @rows { Cell.read(row.name).unknown_name() == name }
  }

pub spec fn is_ring_in(rows: [Row], key: BirdKey) -> Bool {
  any row in rows { key_in(row.ring) == key }
}

// Says that each name in the first `count` rows leads to just the rows that have it, each once.
spec fn lists_names(positions: Map<BirdKey, List<Size>>, rows: [Row], count: Int) -> Bool {
  count <= rows.size
    and (every name, found in positions {
      not is_ring_in(rows, name)
        and found.size > 0
        and found.all_distinct(at => at)
        and every at in found { at < count and key_in(rows[at].name) == name }
    })
    and every at in 0..count {
      if key_in(rows[at].name) is some(name) and not is_ring_in(rows, name) {
        positions.get(name) is some(found) and found.has(at)
      }
    }
}

// Says that what's written is this row's name, and isn't the ring in any row.
pub spec fn calls(rows: [Row], written: Str, row: Row) -> Bool {
  key_in(written) is some(key) and key_in(row.name) == key and not is_ring_in(rows, key)
}

// Says that what's written is the name in two rows or more, and isn't the ring in any.
pub spec fn is_shared(rows: [Row], written: Str) -> Bool {
  opaque

  any one in 0..rows.size {
    any other in 0..one {
      calls(rows, written, rows[one]) and calls(rows, written, rows[other])
    }
  }
}

// Says that what's written is the name in some row, though it reads as unknown.
pub spec fn is_unknown_name(rows: [Row], written: Str) -> Bool {
  opaque

  Cell.read(written).unknown_name() is some(name)
    and any row in rows { Cell.read(row.name).unknown_name() == name }
}

// The ring of the bird with this name, or else just what's written.
pub spec fn ring_meant(rows: [Row], written: Str) -> Str {
  opaque

  rows.first_where(row => calls(rows, written, row))?.ring else written
}

pub fn NameBook.of(rows: [Row]) -> NameBook {
  claim result.rows == rows

  own_rings = Set.of(rows.map(row => key_in(row.ring)))
  var positions = Map<BirdKey, List<Size>>()
  for at, row in rows {
    invariant lists_names(positions, rows, at)

    // A bird that's named "Unknown" mustn't become every unknown parent.
    name = key_in(row.name) else continue
    if not own_rings.has(name) { positions.get_or_insert(name, []).push(at) }
  }

  NameBook { rows, positions, unknown_names: find_unknown_names(rows) }
}

fn find_unknown_names(rows: [Row]) -> Map<BirdKey, List<Text>> {
  claim every name: BirdKey {
    result.has(name) == any row in rows { Cell.read(row.name).unknown_name() == name }
  }

  var rings = Map<BirdKey, List<Text>>()
  for row in rows {
    if Cell.read(row.name).unknown_name() is some(name) {
      rings.get_or_insert(name, []).push(row.ring)
    }
  }

  rings
}

pub fn NameBook.has_unknown_name(self, written: Str) -> Bool {
  claim result == is_unknown_name(@rows, written)
  claim if result { key_in(written) is none }

  // Most records have no such name, and then no parent needs to be read again.
  if @unknown_names.is_empty() { return false }
  Cell.read(written).unknown_name() is some(name) and @unknown_names.has(name)
}

// Tells the fancier what to write in place of a name that reads as unknown.
pub fn NameBook.advice_for(self, written: Str) -> Text {
  name =
    Cell.read(written).unknown_name() else panic("it's the name in a row, and reads as unknown")
  rings = @unknown_names[name].join(", ")
  "{written} counts as unknown. For the bird of that name, write its ring: {rings}"
}

// Returns the ring of the bird with this name. Anything that isn't a name comes back as it is.
pub fn NameBook.ring_for(self, written: Str) -> Text {
  claim if succeeds { result == ring_meant(@rows, written) }
  claim fails == (is_shared(@rows, written) or is_unknown_name(@rows, written))

  // It never gives one bird's ring for a name that another has too.
  claim if succeeds {
    every row in @rows {
      if calls(@rows, written, row) { result == row.ring }
    }
  }

  // No bird's name can turn an unknown parent into a bird, or a ring that has a row into another.
  claim if succeeds and key_in(written) is none { result == written }
  claim every row in @rows {
    if key_in(written) is some(key) and key_in(row.ring) == key { succeeds and result == written }
  }

  if @has_unknown_name(written) { fail UnclearName { reason: @advice_for(written) } }

  name = key_in(written) else return written
  found = @positions.get(name) else return written
  if found.size > 1 {
    prove calls(@rows, written, @rows[found[0]]) and calls(@rows, written, @rows[found[1]])
    rings = found.map(at => @rows[at].ring).join(", ")
    fail UnclearName {
      reason: "several birds are named {written}. Write one of their rings: {rings}",
    }
  }

  @rows[found[0]].ring
}
