// The birds' names, and which ring each one stands for.
import ./bird_key { BirdKey }
import ./cell { key_in, unknown_name_in }
import ./rows { Row }

pub data UnclearName { reason: Text }

// The rings of the birds that have one name, in the records' order. Many warnings may share them.
pub type Namesakes = Frozen<List<Text>>

// A ring that has a row comes before a name, so a name that's spelled like one is left out.
pub type NameBook {
  pub readonly rows: List<Row>,
  positions: Map<BirdKey, List<Size>>,     // These are the rows that have each name.
  unknown_names: Map<BirdKey, Namesakes>,  // These are like "Unknown Soldier".
}
  claim lists_names(@positions, @rows, @rows.size)
  claim every name: BirdKey {
    @unknown_names.has(name) == any row in @rows { unknown_name_in(row.name) == name }
  }

pub spec fn is_ring_in(rows: [Row], key: BirdKey) -> Bool {
  any row in rows { key_in(row.ring) == key }
}

// Says that each name in the first `count` rows leads to just the rows that have it, each once.
spec fn lists_names(positions: Map<BirdKey, List<Size>>, rows: [Row], count: Int) -> Bool {
  count <= rows.size
    and (every name, found in positions {
      not is_ring_in(rows, name)
        and found.size > 0
        and found.all_distinct(at => at)
        and every at in found { at < count and key_in(rows[at].name) == name }
    })
    and every at in 0..count {
      if key_in(rows[at].name) is some(name) and not is_ring_in(rows, name) {
        positions.get(name) is some(found) and found.has(at)
      }
    }
}

// Says that what's written is this row's name, and isn't the ring in any row.
pub spec fn calls(rows: [Row], written: Str, row: Row) -> Bool {
  key_in(written) is some(key) and key_in(row.name) == key and not is_ring_in(rows, key)
}

// Says that what's written is the name in two rows or more, and isn't the ring in any.
pub spec fn is_shared(rows: [Row], written: Str) -> Bool {
  opaque

  any one in 0..rows.size {
    any other in 0..one {
      calls(rows, written, rows[one]) and calls(rows, written, rows[other])
    }
  }
}

// Says that what's written is the name in some row, though it reads as unknown.
pub spec fn is_unknown_name(rows: [Row], written: Str) -> Bool {
  opaque

  unknown_name_in(written) is some(name) and any row in rows { unknown_name_in(row.name) == name }
}

// The ring of the bird with this name, or else just what's written.
pub spec fn ring_meant(rows: [Row], written: Str) -> Str {
  opaque

  rows.first_where(row => calls(rows, written, row))?.ring else written
}

pub fn NameBook.of(rows: [Row]) -> NameBook {
  claim result.rows == rows

  own_rings = Set.of(rows.map(row => key_in(row.ring)))
  var positions = Map<BirdKey, List<Size>>()
  for at, row in rows {
    invariant lists_names(positions, rows, at)

    // A bird that's named "Unknown" mustn't become every unknown parent.
    name = key_in(row.name) else continue
    if not own_rings.has(name) { positions.get_or_insert(name, []).push(at) }
  }

  NameBook { rows, positions, unknown_names: find_unknown_names(rows) }
}

fn find_unknown_names(rows: [Row]) -> Map<BirdKey, Namesakes> {
  claim every name: BirdKey {
    result.has(name) == any row in rows { unknown_name_in(row.name) == name }
  }

  var rings = Map<BirdKey, Namesakes>()
  for row in rows {
    name = unknown_name_in(row.name) else continue
    rings.get_or_insert(name, Frozen.of(List<Text>())).edit_value(found => found.push(row.ring))
  }

  rings
}

// Returns the rings of the birds that have this name, if it reads as unknown and there are any.
pub fn NameBook.unknown_namesakes(self, written: Str) -> Namesakes? {
  claim (result is not none) == is_unknown_name(@rows, written)
  claim if result is not none { key_in(written) is none }

  // Most records have no such name, and then no parent needs to be read again.
  if @unknown_names.is_empty() { return none }
  try @unknown_names.get(try unknown_name_in(written))
}

// Tells the fancier what to write in place of a name that reads as unknown.
pub fn unknown_name_advice(written: Str, rings: Namesakes) -> Text {
  "{written} counts as unknown. For the bird of that name, write its ring: {rings.join(", ")}"
}

// Returns the ring of the bird with this name. Anything that isn't a name comes back as it is.
pub fn NameBook.look_up(self, written: Str) -> Text {
  claim if succeeds { result == ring_meant(@rows, written) }
  claim fails == is_shared(@rows, written)

  // It never gives one bird's ring for a name that another has too.
  claim if succeeds {
    every row in @rows {
      if calls(@rows, written, row) { result == row.ring }
    }
  }

  // No bird's name can turn an unknown parent into a bird, or a ring that has a row into another.
  claim if key_in(written) is none { succeeds and result == written }
  claim every row in @rows {
    if key_in(written) is some(key) and key_in(row.ring) == key { succeeds and result == written }
  }

  name = key_in(written) else return written
  found = @positions.get(name) else return written
  if found.size > 1 {
    prove calls(@rows, written, @rows[found[0]]) and calls(@rows, written, @rows[found[1]])
    rings = found.map(at => @rows[at].ring).join(", ")
    fail UnclearName {
      reason: "several birds are named {written}. Write one of their rings: {rings}",
    }
  }

  @rows[found[0]].ring
}

// Looks up a bird on the command line or in the stock list, where it can't be left unknown.
pub fn NameBook.ring_for(self, written: Str) -> Text {
  claim if succeeds { @look_up(written) returns ring and result == ring }
  claim fails == (is_shared(@rows, written) or is_unknown_name(@rows, written))

  if @unknown_namesakes(written) is some(rings) {
    fail UnclearName { reason: unknown_name_advice(written, rings) }
  }

  @look_up(written)
}
