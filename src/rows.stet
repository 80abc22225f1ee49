// Reads the rows of a fancier's CSV file, and finds each one's cells by the headings.
import csv
import unicode
import ./cell { is_padding, visible }

// What's wrong with the records or the stock list, in words for the fancier.
pub data Refusal {
  sheet: Sheet,
  line: Size,
  reason: Text,
  garbled_row: Row? = none,  // If a bare quote may have run cells together, this is what was read.
}

pub fn Refusal.message(self) -> Text {
  match @sheet {
    :records => "line {@line}: {@reason}"
    :stock => "stock line {@line}: {@reason}"
  }
}

pub fn as_text(bytes: [u8], sheet: Sheet) -> Str {
  bytes.utf8()
    else fail Refusal { sheet, line: first_line_not_utf8(bytes), reason: "it isn't UTF-8 text" }
}

fn first_line_not_utf8(bytes: [u8]) -> Size {
  1
    + (bytes.split('\n').list().find_where(line => line.utf8() is none)
      else panic("one line isn't"))
}

table Column | headings: List<Text> {
  ring       | ["ring", "ring number", "band"]
  father     | ["father", "sire"]
  mother     | ["mother", "dam"]
  name       | ["name"]
  sex        | ["sex"]
  mate       | ["mate"]
}

// The two kinds of file. Each ignores any column that isn't one of its own.
pub table Sheet | columns: List<Column>                  | needed: List<Column> {
  records       | [:ring, :father, :mother, :name, :sex] | [:ring, :father, :mother]
  stock         | [:ring, :mate]                         | [:ring]
}

pub data Row {
  sheet: Sheet,
  line: Size,
  ring: Text,
  father: Text,
  mother: Text,
  name: Text,
  sex: Text,
  mate: Text,
}

pub fn Row.refusal(self, reason: Str) -> Refusal { Refusal { sheet: @sheet, line: @line, reason } }

pub fn read_rows(text: Str) -> List<Row> {
  var rows = List<Row>()
  each_row(text, :records, row => rows.push(row))
  rows
}

// The guess can go wrong if rows leave off their last cells, so the headings have the last word.
fn find_separator(text: Str, sheet: Sheet) -> csv.Separator {
  guess = csv.guess_separator(text)
  separators: List<csv.Separator> = [guess, ',', ';', '\t', '|']
  separators.first_where(separator => has_needed_headings(text, sheet, separator)) else guess
}

fn has_needed_headings(text: Str, sheet: Sheet, separator: csv.Separator) -> Bool {
  var reader = csv.reader(text, separator)
  header = read_header(edit reader, sheet) catch _ { return false }
  sheet.needed.all(column => header.any(heading => column.headings.has(heading)))
}

fn next_row(edit reader: csv.Reader, sheet: Sheet) -> Bool {
  reader.next() catch e {
    fail Refusal { sheet, line: e.line, reason: "{e.kind.message()}" }
  }
}

fn read_header(edit reader: csv.Reader, sheet: Sheet) -> List<Text> {
  if not next_row(edit reader, sheet) { return [] }
  reader.row.map(cell => unicode.name_key(visible(cell)))
}

// Hands over each row before it reads the next, so that the first trouble is the one that's found.
pub fn each_row<E>(text: Str, sheet: Sheet, handle: fn(Row) fails E) {
  separator = find_separator(text, sheet)
  var reader = csv.reader(text, separator)
  header = read_header(edit reader, sheet)
  columns = find_columns(header, sheet, reader.line)
  layout = Layout { sheet, separator, heading_count: header.size, columns }
  _ = layout.current_row(reader)  // The headings have to pass as a row too.
  while next_row(edit reader, sheet) {
    if layout.current_row(reader) is some(row) { handle(row) }
  }
}

// What a file's first row says about the others.
data Layout {
  sheet: Sheet,
  separator: csv.Separator,
  heading_count: Size,
  columns: Map<Column, Size>,
}

// Returns none if the row is empty, and refuses it if its cells may be under the wrong headings.
fn Layout.current_row(self, reader: csv.Reader) -> Row? {
  cells = reader.row.map(tidy)
  may_be_garbled = reader.row.any(cell => may_follow_bare_quote(cell, @separator))
  if cells.all(cell => cell.is_empty()) and not may_be_garbled { return none }

  row = Row.of(cells, @columns, @sheet, reader.line)
  if cells.size > @heading_count { fail row.refusal("there are more cells than headings") }
  if may_be_garbled {
    reason = `a " for ditto runs cells together. Write each in full, or leave it blank`
    fail Refusal { ..row.refusal(reason), garbled_row: row }
  }

  row
}

// A bare quote opens a quoted cell, which runs on to the next quote. So that cell's text starts
// with the separator or the line break that was meant to end it. An honest note may start so too.
fn may_follow_bare_quote(cell: Str, separator: csv.Separator) -> Bool {
  cell_ends: [Char; 3] = [Char(separator), '\r', '\n']
  first = cell.chars.first_where(char => cell_ends.has(char) or not is_padding(char))
  first is some(char) and cell_ends.has(char)
}

// Says that this is the cell in that column, or is blank if the row has none there.
spec fn is_cell(cell: Text, cells: [Text], position: Size?) -> Bool {
  if position is some(at) and cells.get(at) is some(found) {
    cell == found
  } else {
    cell.is_empty()
  }
}

fn Row.of(cells: [Text], columns: Map<Column, Size>, sheet: Sheet, line: Size) -> Row {
  claim is_cell(result.ring, cells, columns.get(:ring))
  claim is_cell(result.father, cells, columns.get(:father))
  claim is_cell(result.mother, cells, columns.get(:mother))
  claim is_cell(result.name, cells, columns.get(:name))
  claim is_cell(result.sex, cells, columns.get(:sex))
  claim is_cell(result.mate, cells, columns.get(:mate))

  Row {
    sheet,
    line,
    ring: cell_in(cells, columns.get(:ring)),
    father: cell_in(cells, columns.get(:father)),
    mother: cell_in(cells, columns.get(:mother)),
    name: cell_in(cells, columns.get(:name)),
    sex: cell_in(cells, columns.get(:sex)),
    mate: cell_in(cells, columns.get(:mate)),
  }
}

fn find_columns(header: [Text], sheet: Sheet, line: Size) -> Map<Column, Size> {
  claim if succeeds {
    result.has(:ring) and (sheet is :stock or (result.has(:father) and result.has(:mother)))
  }

  // Each column is taken from under one of its own headings.
  claim if succeeds {
    every column, position in result {
      position < header.size and column.headings.has(header[position])
    }
  }

  // No heading that it knows is passed over.
  claim if succeeds {
    every position, heading in header {
      every column in sheet.columns {
        if column.headings.has(heading) { result.get(column) == position }
      }
    }
  }

  var columns = Map<Column, Size>()
  for position, heading in header {
    column = sheet.columns.first_where(column => column.headings.has(heading)) else continue
    if columns.has(column) {
      fail Refusal { sheet, line, reason: "there are two columns for the {column.name}" }
    }

    columns[column] = position
  }

  if not sheet.needed.all(column => columns.has(column)) {
    headings = match sheet {
      :records => "headings ring, father and mother"
      :stock => "heading ring"
    }

    fail Refusal { sheet, line, reason: "the first row needs the {headings}" }
  }

  columns
}

// A column may be missing, and a row may leave off its last cells. Both count as blank.
fn cell_in(cells: [Text], position: Size?) -> Text {
  if position is some(at) and at < cells.size { cells[at] } else { "" }
}

// Puts a cell on one line, with single spaces. A direction mark takes no room, so it leaves no
// space.
fn tidy(cell: Str) -> Text {
  text = unicode.split_where(cell, is_direction_mark).join("")
  parts = unicode.split_where(text, char => char.is_space() or char.is_unsafe_to_print())
  parts.filter(part => not part.is_empty()).join(" ")
}

fn is_direction_mark(char: Char) -> Bool {
  char.is_unsafe_to_print() and unicode.is_default_ignorable(char)
}
