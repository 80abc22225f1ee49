// Reads a fancier's records from CSV, and refuses those that can't be true.
import csv
import graph
import unicode
import ./pedigree { Bird, Id, Parents, Pedigree, Sex }
import ./ring { RingKey }

// What's wrong with the records, in words for the fancier.
pub data BadRecords { line: Size, reason: Text }

pub type Records { pub readonly pedigree: Pedigree, ids: Map<RingKey, Id> }

pub fn Records.read(text: Str) -> Records {
  rows = read_rows(text) catch csv.ParseError(e) {
    fail BadRecords { line: e.line, reason: "{e.kind.message()}" }
  }

  entries = link_parents(rows)
  var pedigree = Pedigree(), ids = Map<RingKey, Id>()
  for position in oldest_first(entries) {
    entry = entries[position]
    parents = Parents {
      father: entry.father.map(father => ids[entries[father].key]),
      mother: entry.mother.map(mother => ids[entries[mother].key]),
    }

    ids[entry.key] = pedigree.add(Bird { ..entry.bird, parents })
  }

  Records { pedigree, ids }
}

pub fn Records.find(self, ring: Str) -> Id? { try @ids.get(try RingKey.read(ring)) }

table Column | headings: List<Text> {
  ring       | ["ring", "ring number", "band"]
  father     | ["father", "sire"]
  mother     | ["mother", "dam"]
  name       | ["name"]
  sex        | ["sex"]
}

data Row { line: Size, ring: Text, father: Text, mother: Text, name: Text, sex: Text }

fn read_rows(text: Str) -> List<Row> {
  var reader = csv.reader(text, csv.guess_separator(text)), rows = List<Row>()
  header = if reader.next() { reader.row.map(cell => unicode.name_key(cell)) } else { List<Text>() }
  columns = find_columns(header, reader.line)
  while reader.next() {
    cells = reader.row.map(tidy)
    if cells.all(cell => cell.is_empty()) { continue }
    if cells.size > header.size {
      fail BadRecords { line: reader.line, reason: "there are more cells than headings" }
    }

    rows.push(Row {
      line: reader.line,
      ring: cell_in(cells, columns.get(:ring)),
      father: cell_in(cells, columns.get(:father)),
      mother: cell_in(cells, columns.get(:mother)),
      name: cell_in(cells, columns.get(:name)),
      sex: cell_in(cells, columns.get(:sex)),
    })
  }

  rows
}

fn find_columns(header: [Text], line: Size) -> Map<Column, Size> {
  var columns = Map<Column, Size>()
  for position, heading in header {
    column = Column.all.first_where(column => column.headings.has(heading)) else continue
    if columns.has(column) {
      fail BadRecords { line, reason: "there are two columns for the {column.name}" }
    }

    columns[column] = position
  }

  if not (columns.has(:ring) and columns.has(:father) and columns.has(:mother)) {
    fail BadRecords { line, reason: "the first row needs the headings ring, father and mother" }
  }

  columns
}

// A column may be missing, and a row may leave off its last cells. Both count as blank.
fn cell_in(cells: [Text], position: Size?) -> Text {
  if position is some(at) and at < cells.size { cells[at] } else { "" }
}

// Puts a cell on one line, with single spaces.
fn tidy(cell: Str) -> Text {
  parts = unicode.split_where(cell, char => char.is_space() or char.is_unsafe_to_print())
  parts.filter(part => not part.is_empty()).join(" ")
}

// A bird before it has its place in the pedigree. Its parents are positions among the entries.
data Entry { key: RingKey, line: Size, bird: Bird, father: Size? = none, mother: Size? = none }

type Register { entries: List<Entry> = [], positions: Map<RingKey, Size> = Map() }

fn Register.add(edit self, take entry: Entry) -> Size {
  position = @entries.size
  @positions[entry.key] = position
  @entries.push(entry)
  position
}

// Returns an entry for each row, and then one for each parent that has no row.
fn link_parents(rows: [Row]) -> List<Entry> {
  var register = Register {}
  for row in rows { register.add_row(row) }
  for position, row in rows {
    father = register.parent(row.father, :cock, row.line)
    mother = register.parent(row.mother, :hen, row.line)
    register.entries[position].father = father
    register.entries[position].mother = mother
  }

  register.entries
}

fn Register.add_row(edit self, row: Row) {
  line = row.line
  key = RingKey.read(row.ring)
    else fail BadRecords { line, reason: "a bird's own ring can't be blank or unknown" }
  if @positions.get(key) is some(earlier) {
    fail BadRecords { line, reason: "{row.ring} is already on line {@entries[earlier].line}" }
  }

  _ = @add(Entry { key, line, bird: Bird { ring: row.ring, name: row.name, sex: read_sex(row) } })
}

fn read_sex(row: Row) -> Sex? {
  match row.sex.lower_ascii() {
    "cock" | "c" | "male" | "m" => :cock
    "hen" | "h" | "female" | "f" => :hen
    "" | "?" | "-" | "unknown" => none
    else => fail BadRecords { line: row.line, reason: "the sex has to be cock, hen or blank" }
  }
}

// Finds or adds the parent that a cell names, and notes its sex. Returns none if it's unknown.
fn Register.parent(edit self, written: Str, sex: Sex, line: Size) -> Size? {
  key = try RingKey.read(written)
  position = @positions.get(key) else {
    // Any word may be this fancier's way of writing "unknown", and mustn't become one shared bird.
    if not key.has_number() {
      reason = "{written} isn't a ring number. Leave an unknown parent blank, or give it a row"
      fail BadRecords { line, reason }
    }

    return @add(Entry { key, line, bird: Bird { ring: written, sex, has_row: false } })
  }

  edit bird = @entries[position].bird
  if bird.sex is some(recorded) and recorded != sex {
    reason = "{written} is a {sex.parent} here, but a {recorded.name} elsewhere"
    fail BadRecords { line, reason }
  }

  bird.sex = sex
  position
}

// Orders the entries so that parents come before their young. Birds with as many generations of
// descendants stay together, which keeps down the pairs that working out a kinship has to visit.
fn oldest_first(entries: [Entry]) -> List<Size> {
  parents =
    entries.map(entry => [entry.father, entry.mother].filter_map(id => id.map(at => Int(at))))
  order = graph.Graph.of_lists(parents).reverse_toposort() catch cycle {
    entry = entries[cycle.nodes[0]]
    fail BadRecords { line: entry.line, reason: "{entry.bird.ring} is its own ancestor" }
  }

  var generations_below = List.filled(entries.size, 0)
  for _, young in reverse order {
    for parent in parents[young] {
      generations_below[parent] = max(generations_below[parent], generations_below[young] + 1)
    }
  }

  order.map(position => Size(position)).sorted_by(position => -generations_below[position])
}
