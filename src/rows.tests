import random

fn cells_of(text: Str) -> List<Text> {
  read_rows(text)
    .map(row => "{row.line}: {row.ring}|{row.father}|{row.mother}|{row.name}|{row.sex}")
}

test "each cell is read from under its heading, whatever the order of the columns" (seed: u64) {
  var columns: List<List<Text>> = [
    [each("Ring", "ring number", "BAND"), "C3", "D4"],
    [each("father", "Sire"), "A1", ""],
    [each("mother", "Dam"), "B2", "C3"],
    ["name", "Old Red", ""],
    ["sex", "hen", "cock"],
    ["colour", "E5", "F6"],
  ]

  var rng = random.new(seed)
  rng.shuffle(edit columns)
  separator = [",", ";", "\t", "|"][rng.below(4)]
  lines = List.filled_by(3, at => columns.map(column => column[at]).join(separator))
  expect cells_of(lines.join("\n")) == ["2: C3|A1|B2|Old Red|hen", "3: D4||C3||cock"]
}

test "only an empty row is skipped, and a short one ends in blanks" {
  expect cells_of("ring,father,mother\nA1\n\n, ,\nB2,A1\n,,B2\nC3,A1,B2")
    == ["2: A1||||", "5: B2|A1|||", "6: ||B2||", "7: C3|A1|B2||"]
}
