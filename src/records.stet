// Makes a pedigree from the rows of a fancier's records, and refuses those that can't be true.
import csv
import graph
import ./pedigree { Bird, Id, Parents, Pedigree, Sex }
import ./ring { RingKey }
import ./rows { BadRecords, Row, read_rows }

pub type Records { pub readonly pedigree: Pedigree, ids: Map<RingKey, Id> }

pub fn Records.read(text: Str) -> Records {
  rows = read_rows(text) catch csv.ParseError(e) {
    fail BadRecords { line: e.line, reason: "{e.kind.message()}" }
  }

  Records.of(rows)
}

fn Records.of(rows: [Row]) -> Records {
  entries = link_parents(rows)
  var pedigree = Pedigree(), ids = Map<RingKey, Id>()
  for position in oldest_first(entries) {
    entry = entries[position]
    parents = Parents {
      father: entry.father.map(father => ids[entries[father].key]),
      mother: entry.mother.map(mother => ids[entries[mother].key]),
    }

    ids[entry.key] = pedigree.add(Bird { ..entry.bird, parents })
  }

  Records { pedigree, ids }
}

pub fn Records.find(self, ring: Str) -> Id? { try @ids.get(try RingKey.read(ring)) }

// A bird before it has its place in the pedigree. Its parents are positions among the entries.
data Entry { key: RingKey, line: Size, bird: Bird, father: Size? = none, mother: Size? = none }

type Register { entries: List<Entry> = [], positions: Map<RingKey, Size> = Map() }

fn Register.add(edit self, take entry: Entry) -> Size {
  position = @entries.size
  @positions[entry.key] = position
  @entries.push(entry)
  position
}

// Returns an entry for each row, and then one for each parent that has no row.
fn link_parents(rows: [Row]) -> List<Entry> {
  var register = Register {}
  for row in rows { register.add_row(row) }
  for position, row in rows {
    father = register.parent(row.father, :cock, row.line)
    mother = register.parent(row.mother, :hen, row.line)
    register.entries[position].father = father
    register.entries[position].mother = mother
  }

  register.entries
}

fn Register.add_row(edit self, row: Row) {
  line = row.line
  key = RingKey.read(row.ring)
    else fail BadRecords { line, reason: "a bird's own ring can't be blank or unknown" }
  if @positions.get(key) is some(earlier) {
    fail BadRecords { line, reason: "{row.ring} is already on line {@entries[earlier].line}" }
  }

  _ = @add(Entry { key, line, bird: Bird { ring: row.ring, name: row.name, sex: read_sex(row) } })
}

fn read_sex(row: Row) -> Sex? {
  match row.sex.lower_ascii() {
    "cock" | "c" | "male" | "m" => :cock
    "hen" | "h" | "female" | "f" => :hen
    "" | "?" | "-" | "unknown" => none
    else => fail BadRecords { line: row.line, reason: "the sex has to be cock, hen or blank" }
  }
}

// Finds or adds the parent that a cell names, and notes its sex. Returns none if it's unknown.
fn Register.parent(edit self, written: Str, sex: Sex, line: Size) -> Size? {
  key = try RingKey.read(written)
  position = @positions.get(key) else {
    // Any word may be this fancier's way of writing "unknown", and mustn't become one shared bird.
    if not key.has_number() {
      reason = "{written} isn't a ring number. Leave an unknown parent blank, or give it a row"
      fail BadRecords { line, reason }
    }

    return @add(Entry { key, line, bird: Bird { ring: written, sex, has_row: false } })
  }

  edit bird = @entries[position].bird
  if bird.sex is some(recorded) and recorded != sex {
    reason = "{written} is a {sex.parent} here, but a {recorded.name} elsewhere"
    fail BadRecords { line, reason }
  }

  bird.sex = sex
  position
}

// Orders the entries so that parents come before their young. Birds with as many generations of
// descendants stay together, which keeps down the pairs that working out a kinship has to visit.
fn oldest_first(entries: [Entry]) -> List<Size> {
  parents =
    entries.map(entry => [entry.father, entry.mother].filter_map(id => id.map(at => Int(at))))
  order = graph.Graph.of_lists(parents).reverse_toposort() catch cycle {
    entry = entries[cycle.nodes[0]]
    fail BadRecords { line: entry.line, reason: "{entry.bird.ring} is its own ancestor" }
  }

  var generations_below = List.filled(entries.size, 0)
  for _, young in reverse order {
    for parent in parents[young] {
      generations_below[parent] = max(generations_below[parent], generations_below[young] + 1)
    }
  }

  order.map(position => Size(position)).sorted_by(position => -generations_below[position])
}
