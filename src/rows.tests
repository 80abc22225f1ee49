import random
import ./messages { runs_together }

fn cells_of(text: Str) -> List<Text> {
  read_rows(text)
    .map(row => "{row.line}: {row.ring}|{row.father}|{row.mother}|{row.name}|{row.sex}")
}

test "each cell is read from under its heading, whatever the order of the columns" (seed: u64) {
  var columns: List<List<Text>> = [
    [each("Ring", "ring number", "BAND"), "C3", "D4"],
    [each("father", "Sire"), "A1", ""],
    [each("mother", "Dam"), "B2", "C3"],
    ["name", "Old Red", ""],
    ["sex", "hen", "cock"],
    ["colour", "E5", "F6"],
  ]

  var rng = random.new(seed)
  rng.shuffle(edit columns)
  separator = [",", ";", "\t", "|"][rng.below(4)]
  lines = List.filled_by(3, at => columns.map(column => column[at]).join(separator))
  expect cells_of(lines.join("\n")) == ["2: C3|A1|B2|Old Red|hen", "3: D4||C3||cock"]
}

test "only an empty row is skipped, and a short one ends in blanks" {
  expect cells_of("ring,father,mother\nA1\n\n, ,\nB2,A1\n,,B2\nC3,A1,B2")
    == ["2: A1||||", "5: B2|A1|||", "6: ||B2||", "7: C3|A1|B2||"]
}

test "bare quotes for ditto are refused, or leave each bird with its own parents" (seed: u64) {
  var rng = random.new(seed)
  separator = each(",", ";", "\t", "|")
  var headings: List<Text> = ["ring", "father", "mother", "name", "colour", "year"]
  rng.shuffle(edit headings)
  var lines: List<List<Text>> = [headings]
  for bird in 1..=3 { lines.push(headings.map(heading => "{heading}{bird}")) }
  for _ in 0..each(0..=4) {
    at = rng.below(headings.size)
    if headings[at] != "ring" {
      lines[1 + rng.below(3)][at] = ["\"", "\"", "\" "][rng.below(3)]
    }
  }

  text = lines.map(line => line.join(separator)).join(["\n", "\r\n"][rng.below(2)])
  rows = read_rows(text) catch _ { return }
  expect rows.map(row => "{row.ring} {row.father} {row.mother}")
    == ["ring1 father1 mother1", "ring2 father2 mother2", "ring3 father3 mother3"]
}

test "a quoted cell can still have separators and line breaks in it" {
  colour = each(`"red, pied,"`, "\"red\n\"", "\"red,\npied\"", `""""`)
  expect cells_of("ring,colour,father,mother\nC3,{colour},A1,B2") == ["2: C3|A1|B2||"]
  expect cells_of("ring,father,mother,colour,year\nC3,A1,B2,{colour}") == ["2: C3|A1|B2||"]
}

fn stock_cells_of(text: Str) -> List<Text> {
  var found = List<Text>()
  each_row(text, :stock, row => found.push("{row.line}: {row.ring}|{row.mate}"))
  found
}

test "invisible characters change no heading of either file" (seed: u64) {
  var rng = random.new(seed)
  separator = each(",", ";", "\t", "|")
  invisible =
    "\u{ad}\u{61c}\u{200b}\u{200d}\u{200e}\u{202b}\u{2060}\u{2069}\u{3164}\u{fe0f}\u{feff}"
  var header = "Ring Number, sire,mother ,name,sex, mate ".char_list().map(char => "{char}")
  for char in invisible.chars {
    if rng.below(2) == 0 { header.insert(rng.below(header.size + 1), "{char}") }
  }

  text = "{header.join("")}\nC3,A1,B2,Lotte,hen,K1".replace(",", separator)
  expect cells_of(text) == ["2: C3|A1|B2|Lotte|hen"]
  expect stock_cells_of(text) == ["2: C3|K1"]
}

test "the headings settle the records' separator, whatever later rows hold" (seed: u64) {
  var rng = random.new(seed)
  separator = each(",", ";", "\t", "|")
  other = [",", ";", "\t", "|"].filter(text => text != separator)[rng.below(3)]

  // The other separator gives the first row some of its headings, but not all.
  var text = ["ring", "father", "mother", "notes{other}band{other}sire"].join(separator)
  var expected = List<Text>()
  for line in 2..3 + rng.below(25) {
    cells: List<Text> = ["C{line}", "A1", "B2", "1st{other} ".repeat(rng.below(6))]
    count = 1 + rng.below(4)
    text.add("\n" + cells[..count].join(separator))
    expected.push("{line}: C{line}|{["|", "A1|", "A1|B2", "A1|B2"][count - 1]}||")
  }

  expect cells_of(text) == expected
}

// The rows are of every length. Some cells are a bare quote, and some end in an inch mark.
fn drawn_sheet(edit rng: random.Rng) -> List<List<Text>> {
  var headings: List<Text> = ["ring", "father", "mother", "name", "mate", "notes"]
  rng.shuffle(edit headings)
  var lines: List<List<Text>> = [headings + ["year"]]
  for bird in 1..=3 {
    cells = headings[..1 + rng.below(headings.size)].map(heading => "{heading}{bird}")
    lines.push(cells + List.filled(rng.below(2), ""))
  }

  marks: List<Text> = ["\"", "\"", "\" ", "\"\u{a0}", "\"\u{200e}", "wing 9\"", "wing 9\""]
  for _ in 0..rng.below(4) {
    edit line = lines[rng.below(lines.size)]
    line[rng.below(line.size)] = marks[rng.below(marks.size)]
  }

  lines
}

test "a file with bare quotes is refused, or has every row and cell where it was written" (
  seed: u64,
) {
  var rng = random.new(seed)
  (sheet, separator) = (each(Sheet.all), each(",", ";", "\t", "|"))
  for _ in 0..10 {
    lines = drawn_sheet(edit rng)
    text = lines.map(line => line.join(separator)).join(["\n", "\r\n"][rng.below(2)])
    var rows = List<Row>()
    each_row(text, sheet, row => rows.push(row)) catch _ { continue }
    columns = find_columns(lines[0], sheet, 1)
    expect rows == List.filled_by(3, at => Row.of(lines[at + 1], columns, sheet, at + 2))
  }
}

test "a quoted cell is refused at its row's line, just if it starts as a bare quote's would" {
  (sheet, separator) = (each(Sheet.all), each(",", ";", "\t", "|"))
  other = if separator == "," { ";" } else { "," }
  (start, is_refused) =
    each((separator, true), ("\n", true), ("\r\n", true), ("red", false), (other, false))
  cell = "\"{each("", "  ")}{start}{each("", "pied{separator}\n")}\""

  // It's a heading, a row's only cell, a note, or follows a cell that runs over two lines.
  (line, layout) =
    each((1, "@\nred,C3"), (3, "x\nred,C3\n@"), (2, "x\n@,C3"), (2, "x\n\"a\nb\",C3,,,@"))
  text = "colour,ring,father,mother,{layout}".replace(",", separator).replace("@", cell)
  var outcome = "accepted"
  each_row(text, sheet, _ => {}) catch bad { outcome = "{bad.sheet} {bad.line}: {bad.reason}" }
  expect outcome == if is_refused { "{sheet} {line}: {runs_together}" } else { "accepted" }
}

test "such a cell is refused even where it's harmless, or only moves a name" {
  cells = each(`",,"`, "\"\nred\n\"", "\",red\npied\"", `",",Pied,2019,`, `red,Pied,","`)
  expect read_rows("ring,father,mother,colour,name,year,box\nC3,A1,B2,{cells}") fails Refusal {
    line: 2,
    reason: runs_together,
    ..,
  }
}
