// Reads the rows of a fancier's CSV file, and finds each one's cells by the headings.
import csv
import unicode
import ./ring { may_be_ditto }

// What's wrong with the records, in words for the fancier.
pub data BadRecords { line: Size, reason: Text }

table Column | headings: List<Text> {
  ring       | ["ring", "ring number", "band"]
  father     | ["father", "sire"]
  mother     | ["mother", "dam"]
  name       | ["name"]
  sex        | ["sex"]
}

pub data Row { line: Size, ring: Text, father: Text, mother: Text, name: Text, sex: Text }

pub fn Row.has_ditto_parent(self) -> Bool { may_be_ditto(@father) or may_be_ditto(@mother) }

pub fn read_rows(text: Str) -> List<Row> {
  separator = csv.guess_separator(text)
  var reader = csv.reader(text, separator), rows = List<Row>()
  header = if reader.next() { reader.row.map(cell => unicode.name_key(cell)) } else { List<Text>() }
  columns = find_columns(header, reader.line)
  last_needed = max(columns[:ring], max(columns[:father], columns[:mother]))
  while reader.next() {
    cells = reader.row.map(tidy)
    if cells.all(cell => cell.is_empty()) { continue }
    if cells.size > header.size {
      fail BadRecords { line: reader.line, reason: "there are more cells than headings" }
    }

    row = Row.of(cells, columns, reader.line)

    // Cells that were run together matter if they span rows, or have moved a ring from its column.
    // A parent that still looks like ditto gets a refusal of its own.
    for at, cell in reader.row {
      would_matter = cell.has('\n') or (cells.size < header.size and at <= last_needed)
      if would_matter and is_between_dittos(cell, separator) and not row.has_ditto_parent() {
        reason = `a " for ditto runs cells together. Write each in full, or leave it blank`
        fail BadRecords { line: row.line, reason }
      }
    }

    rows.push(row)
  }

  rows
}

// A bare quote opens a quoted cell, which runs on to the next one. Returns true if both of this
// cell's quotes stood alone, as ditto marks do.
fn is_between_dittos(cell: Str, separator: csv.Separator) -> Bool {
  inside = cell.trim_chars(" ").bytes
  first = inside.first() else return false
  last = inside[inside.size - 1]
  (first == separator and (last == separator or last == '\n'))
    or (first is '\r' | '\n' and last == separator)
}

// Says that this is the cell in that column, or is blank if the row has none there.
spec fn is_cell(cell: Text, cells: [Text], position: Size?) -> Bool {
  if position is some(at) and cells.get(at) is some(found) {
    cell == found
  } else {
    cell.is_empty()
  }
}

fn Row.of(cells: [Text], columns: Map<Column, Size>, line: Size) -> Row {
  claim is_cell(result.ring, cells, columns.get(:ring))
  claim is_cell(result.father, cells, columns.get(:father))
  claim is_cell(result.mother, cells, columns.get(:mother))
  claim is_cell(result.name, cells, columns.get(:name))
  claim is_cell(result.sex, cells, columns.get(:sex))

  Row {
    line,
    ring: cell_in(cells, columns.get(:ring)),
    father: cell_in(cells, columns.get(:father)),
    mother: cell_in(cells, columns.get(:mother)),
    name: cell_in(cells, columns.get(:name)),
    sex: cell_in(cells, columns.get(:sex)),
  }
}

fn find_columns(header: [Text], line: Size) -> Map<Column, Size> {
  claim if succeeds {
    result.has(:ring) and result.has(:father) and result.has(:mother)
  }

  // Each column is taken from under one of its own headings.
  claim if succeeds {
    every column, position in result {
      position < header.size and column.headings.has(header[position])
    }
  }

  // No heading that it knows is passed over.
  claim if succeeds {
    every position, heading in header {
      every column: Column {
        if column.headings.has(heading) { result.get(column) == position }
      }
    }
  }

  var columns = Map<Column, Size>()
  for position, heading in header {
    column = Column.all.first_where(column => column.headings.has(heading)) else continue
    if columns.has(column) {
      fail BadRecords { line, reason: "there are two columns for the {column.name}" }
    }

    columns[column] = position
  }

  if not (columns.has(:ring) and columns.has(:father) and columns.has(:mother)) {
    fail BadRecords { line, reason: "the first row needs the headings ring, father and mother" }
  }

  columns
}

// A column may be missing, and a row may leave off its last cells. Both count as blank.
fn cell_in(cells: [Text], position: Size?) -> Text {
  if position is some(at) and at < cells.size { cells[at] } else { "" }
}

// Puts a cell on one line, with single spaces. A direction mark takes no room, so it leaves no
// space.
fn tidy(cell: Str) -> Text {
  text = unicode.split_where(cell, is_direction_mark).join("")
  parts = unicode.split_where(text, char => char.is_space() or char.is_unsafe_to_print())
  parts.filter(part => not part.is_empty()).join(" ")
}

fn is_direction_mark(char: Char) -> Bool {
  char.is_unsafe_to_print() and unicode.is_default_ignorable(char)
}
