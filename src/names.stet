// The birds' names, and which ring each one stands for.
import ./ring { RingKey }
import ./rows { Row }

pub data UnclearName { reason: Text }

// Has the rings of the birds with each name, in the records' order. A ring that has a row comes
// before a name, so a name that's spelled like one is left out.
pub type NameBook { rings: Map<RingKey, List<Text>>, misread_line: Size? }

pub fn NameBook.of(rows: [Row]) -> NameBook {
  own_rings = Set.of(rows.map(row => RingKey.read(row.ring)))
  var rings = Map<RingKey, List<Text>>()
  for row in rows {
    // A bird that's named "Unknown" mustn't become every unknown parent.
    name = RingKey.read(row.name) else continue
    if not own_rings.has(name) { rings.get_or_insert(name, []).push(row.ring) }
  }

  NameBook { rings, misread_line: rows.first_where(row => row.has_misread_name)?.line }
}

// Returns the ring of the bird with this name. Anything that isn't a name comes back as it is.
pub fn NameBook.ring_for(self, written: Str) -> Text {
  name = RingKey.read(written) else return written
  rings = @rings.get(name) else return written
  [ring] = rings else fail UnclearName {
    reason: "several birds are named {written}. Write one of their rings: {rings.join(", ")}",
  }

  // The name that was misread may have been this one.
  if @misread_line is some(line) {
    cause = "a \" for ditto on line {line} of the records may hide a name"
    fail UnclearName {
      reason: "{written} can't be looked up, since {cause}. Write each cell there in full",
    }
  }

  ring
}
