import random
import unicode
import ./lofts { Hatch, bred }
import ./messages {
  name_is_shared, own_ring_is_unknown, parent_is_ditto, parent_needs_row, runs_together,
}
import ./sexes { sex_in }

const heading = "ring,father,mother\n"

// Returns the rings of a bird's parents, as in "A1 x ?".
fn parents_of(text: Str, ring: Str) -> Text {
  records = Records.read(text)
  birds = records.pedigree.birds
  parents = birds[records.find(ring) else panic("the test names a bird on record")].parents
  [parents.father, parents.mother].map(id => id.map(at => birds[at].ring) else "?").join(" x ")
}

fn refusal(text: Str) -> Text {
  _ = Records.read(text) catch e { return "{e.line}: {e.reason}" }
  "accepted"
}

test "rows can come in any order, and a ring can be written in several ways" {
  expect parents_of("{heading}C3,a 1,b-2\nB2,,\nA1\n", "c 3") == "A1 x B2"
}

test "a spreadsheet's export is read" {
  text = "\u{feff}Colour;Dam;Sire; Ring Number \r\nred;B2;A1;C3\r\n;;;\r\n"
  expect parents_of(text, "C3") == "A1 x B2"
}

test "a parent needs no row, and is the same bird wherever it's named" {
  records = Records.read("{heading}B2,A1,\nC3,A1,\n")
  expect records.pedigree.birds.map(bird => (bird.ring, bird.has_row))
    == [("A1", false), ("B2", true), ("C3", true)]
}

test "an unknown parent never becomes a bird" {
  unknown = each("", "?", "unknown", "0", "-", "GB 19 ?")
  records = Records.read("{heading}A1,{unknown},{unknown}\nB2,{unknown},{unknown}\n")
  expect records.pedigree.birds.size == 2
  expect records.pedigree.birds.all(bird => bird.parents.are_unknown())
}

test "a word is only a parent if it has a row" {
  expect refusal("{heading}A1,onbekend,\n") == "2: {parent_needs_row("onbekend")}"
  expect parents_of("{heading}A1,Old Red,\nOld Red,,\n", "A1") == "Old Red x ?"
}

test "a numeral alone is only a parent if it has a row" {
  numeral = each("½", "Ⅱ", "〇")
  expect refusal("{heading}A1,{numeral},\n") == "2: {parent_needs_row(numeral)}"
  expect parents_of("{heading}A1,{numeral},\n{numeral},,\n", "A1") == "{numeral} x ?"
}

test "a name is put on one line" {
  records = Records.read("ring,father,mother,name\nA1,,,\" Old\n\u{1}Red \"\n")
  expect records.pedigree.birds[0].name == "Old Red"
}

test "records that can't be true are refused" {
  expect refusal("{heading}A1,,\na-1,,\n") == "3: a-1 is already on line 2"
  expect refusal("{heading}A1,A1,\n") == "2: A1 is its own ancestor"
  expect refusal("{heading}D4,A1,\nA1,B2,\nB2,,C3\nC3,A1,\n") == "3: A1 is its own ancestor"
  expect refusal("{heading}B2,A1,A1\n") == "2: A1 is a mother here, but a cock elsewhere"
  expect refusal("ring,father,mother,sex\nB2,A1,,\nA1,,,Hen\n")
    == "2: A1 is a father here, but a hen elsewhere"
}

test "a file that can't be understood is refused" {
  expect refusal(each("", "A1,B2,C3\n", "ring,father\n"))
    == "1: the first row needs the headings ring, father and mother"
  expect refusal("ring,father,sire,mother\n") == "1: there are two columns for the father"
  expect refusal("{heading}A1,,\nB2,,\nC3,Smith, A1,B2\n")
    == "4: there are more cells than headings"
  expect refusal("{heading}?,A1,B2\n") == "2: {own_ring_is_unknown}"
  expect refusal("{heading}\"A1,,\n") == "2: a quote isn't closed"
  expect refusal("ring,father,mother,sex\nA1,,,x\n") == "2: the sex has to be cock, hen or blank"
}

test "damaged records are read or refused, and never crash" (position: u16, new_byte: Ascii?) {
  var bytes = copy "ring,father,mother,sex\nA1,,,c\nB2,A1,?,h\n\"C3\",A1,B2,\nA2,C3,B1,\n".bytes
  index = Int(position) % bytes.size
  if new_byte is some(byte) { bytes[index] = byte } else { bytes.truncate(index) }
  _ = refusal(bytes.utf8() else panic("it's all ASCII"))
}

// Writes a bird's ring in one of several ways, or one of the ways of saying unknown.
fn spelled(id: Id?, edit rng: random.Rng) -> Text {
  known = id else return ["", "?", "unknown", "0", "N/A", "R 7?"][rng.below(6)]
  ["R{known + 1}", "r {known + 1}", " R-{known + 1} "][rng.below(3)]
}

// The claims say nothing of records that are refused, so this shows that true ones aren't.
test "true records are accepted, in any order and spelling" (hatches: List<Hatch>, seed: u64) {
  birds = bred(hatches, 20).birds
  var rng = random.new(seed), lines = List<Text>()
  for id, bird in birds {
    father = spelled(bird.parents.father, edit rng)
    mother = spelled(bird.parents.mother, edit rng)
    sex = if rng.below(2) == 0 { "" } else if id % 2 == 0 { "cock" } else { "hen" }
    lines.push("{bird.ring},{father},{mother},{sex}\n")
  }

  rng.shuffle(edit lines)
  text = "ring,father,mother,sex\n" + lines.join("")
  expect Records.read(text).pedigree.birds.size == birds.size
  for bird in birds {
    parents = [bird.parents.father, bird.parents.mother]
    expect parents_of(text, bird.ring)
      == parents.map(id => id.map(at => birds[at].ring) else "?").join(" x ")
  }
}

test "each way of writing a sex is read" {
  expect sex_in(each("cock", "C", "Male", "m")) == :cock
  expect sex_in(each("hen", "H", "Female", "f")) == :hen
  expect refusal("ring,father,mother,sex\nA1,,,{each("", "?", "-", "Unknown")}\n") == "accepted"
}

// Returns the start of a ring in one country's style, and its serial number.
fn drawn_ring(edit rng: random.Rng) -> (Text, Text) {
  year = rng.below(100).zero_pad(2)
  starts: List<Text> = [
    "GB{year}N",
    "GB {year} X ",
    "NL {year}-",
    "B.{year}/",
    "AU 20{year} ARPU ",
    "DV 0482-{year}-",
  ]

  (starts[rng.below(starts.size)], "{10_000 + rng.below(90_000)}")
}

// Returns true if the records are accepted, and give A1 and B2 the same bird as their father.
fn share_a_father(one: Str, other: Str, more_rows: Str = "") -> Bool {
  records = Records.read("{heading}A1,{one},\nB2,{other},\n{more_rows}") catch _ { return false }
  fathers = records.pedigree.birds.filter_map(bird => bird.parents.father)
  fathers.size == 2 and fathers[0] == fathers[1]
}

test "a whole ring is one bird without a row, whatever is noted beside it" (seed: u64) {
  var rng = random.new(seed)
  (start, serial) = drawn_ring(edit rng)
  for note in ["", " ♂", " (Smith & Son)", " 'Max'", " – Old Red", " राजा", " Ⅱ"] {
    ring = "{start}{serial}{note}"
    expect share_a_father(ring, ring)
  }
}

test "a ring with digits masked is never one bird without a row of its own" (seed: u64) {
  var rng = random.new(seed)
  (start, serial) = drawn_ring(edit rng)
  for symbol in "xXх×*＊._-—#?•●□〇~…\u{fffd}".chars {
    length = 1 + rng.below(serial.size)
    mask = List.filled(length, "{symbol}").join(["", " "][rng.below(2)])
    legible = serial[length..]
    ending = "{start}{legible}{mask}"
    expect not share_a_father(ending, ending)
    expect not share_a_father(start + legible, ending)

    // A shorter mask here could be a separator, or a star beside a good bird's ring.
    if length >= 3 {
      inside = "{start}{mask}{legible}"
      expect not share_a_father(inside, inside)
      expect not share_a_father(start + legible, ending, "{start}{legible},,\n")
    }
  }
}

test "a year with no serial number is never one bird without a row" (seed: u64) {
  var rng = random.new(seed)
  year = ["", "19", "20"][rng.below(3)] + rng.below(100).zero_pad(2)
  for word in ["GB", "unk", "N/A", "stray", "no ring", "onbekend", "ना"] {
    written = [
      "{word} {year}",
      "{year} {word}",
      "{word}{year}N",
      "{word} {year}-{"0".repeat(1 + rng.below(7))}",
    ][rng.below(4)]
    expect not share_a_father(written, written)
  }
}

test "a row makes one bird of a ring that doesn't look whole" {
  ring = each("GB19N123**", "GB 19 XXX", "B19-0000000", "Blue 46", "GB19N12345*", "2.01912E+11")
  expect not share_a_father(ring, ring)
  expect share_a_father(ring, ring, "{ring},,\n")
}

test "characters that can't be seen never change who a bird's parents are" (seed: u64) {
  invisible = "\u{ad}\u{200b}\u{200d}\u{200e}\u{202a}\u{202c}\u{2060}\u{2066}\u{fe0f}\u{feff}"
  var rng = random.new(seed)
  for char in invisible.chars {
    var rows = "A11,GB19N12345,GB 19 ****\nB22,GB19N12345,NL 20-7654\nC33,A11,B22"
    rows.insert(rng.below(rows.size + 1), "{char}")
    birds = Records.read(heading + rows).pedigree.birds
    expect birds.size == 5 and birds.count(bird => bird.parents.mother is not none) == 2
  }
}

// Symbols that mean unknown, and ones that can't be seen.
const blank_symbols = " \u{a0}\u{3000}-\u{2010}–—\u{2212}\u{ff0d}.…*_#\u{ad}\u{200b}\u{3164}"

// The rest of ASCII's punctuation but "?", and what other keyboards have for ditto.
const other_symbols = `!"$%&'()+,/:;<=>@[\]^{|}~` + "`\u{3003}“”„’\u{2033}\u{ff02}»↑×•"

fn drawn_symbols(symbols: Str, count: Int, edit rng: random.Rng) -> List<Text> {
  chars = symbols.char_list()
  List.filled_by(count, _ => "{chars[rng.below(chars.size)]}")
}

// Writes the symbols in some order, in a quoted cell.
fn jumbled_cell(take symbols: List<Text>, edit rng: random.Rng) -> Text {
  rng.shuffle(edit symbols)
  "\"{symbols.join("").replace("\"", "\"\"")}\""
}

test "a parent that's only symbols is unknown if they're all blanks, or else is refused" (
  seed: u64,
) {
  var rng = random.new(seed)
  (before, after) = each(("A1,", ",C3"), ("A1,C3,", ""))
  blanks = drawn_symbols(blank_symbols, rng.below(7), edit rng)
  cell = jumbled_cell(blanks, edit rng)
  expect Records.read("{heading}B2,,\n{before}{cell}{after}").pedigree.birds.size == 3

  others = drawn_symbols(other_symbols, 1 + rng.below(2), edit rng)
  mark = jumbled_cell(blanks + others, edit rng)
  reason = refusal("{heading}B2,,\n{before}{mark}{after}")
  expect reason.starts_with("3: ")
  expect reason.ends_with(parent_is_ditto(""))
}

test "in a row that runs together, too many cells come first, and then a parent that's ditto" {
  start = "ring,father,mother,notes\nA1,^\n"
  expect refusal(start + `B2,A1,^,",",red`) == "3: there are more cells than headings"
  expect refusal(start + `B2,do,^,","`) == "3: {parent_is_ditto("do")}"
  expect refusal(start + `B2,A1,^,","`) == "3: {parent_is_ditto("^")}"
  expect refusal(start + `B2,A1,,","`) == "3: {runs_together}"
}

test "no symbol can be a bird's own ring" (seed: u64) {
  var rng = random.new(seed)
  symbols = drawn_symbols(blank_symbols + other_symbols, 1 + rng.below(4), edit rng)
  cell = jumbled_cell(symbols, edit rng)
  padding = " \u{a0}\u{3000}\u{ad}\u{200b}\u{3164}"
  reason = if cell[1..].chars.first_where(char => not padding.contains("{char}")) == ',' {
    runs_together
  } else {
    own_ring_is_unknown
  }

  expect refusal("{heading}{cell},A1,B2") == "2: {reason}"
}

const heading_with_name = "ring,name,father,mother\n"

test "a parent may be given by name, whether its row is earlier or later" {
  text = "{heading_with_name}A1,Old Red\nC3,,OLD-RED,mealy queen\nB2,Mealy Queen"
  expect parents_of(text, "C3") == "A1 x B2"
}

test "a parent is a ring that has a row, or else a name, or else a ring that has none" {
  text = "{heading_with_name}A1,De 019\nD4,B2\nB2\nK1,,de 019,B2\nK2,,De 018,D4"
  expect parents_of(text, "K1") == "A1 x B2" and parents_of(text, "K2") == "De 018 x D4"
  expect Records.read(text).pedigree.birds.size == 6
}

test "a row's own ring is never taken for a name" {
  text = "{heading_with_name}A1,Old Red\nOld Red,,A1\nC3,,Old Red"
  expect parents_of(text, "Old Red") == "A1 x ?" and parents_of(text, "C3") == "Old Red x ?"
}

test "a bird named Unknown isn't the parent of every chick that has an unknown one" {
  name = each("", "Unknown", "unknown cock", "None", "N/A", "0", "-", "?", "Old Red?")
  expect parents_of("{heading_with_name}A1,{name}\nC3,,{name},{name}", "C3") == "? x ?"
}

test "a parent's name is refused wherever its ring would be" {
  rows =
    each("A1,Old Red,@", "A1,Old Red,C3\nC3,,@", "A1,Old Red\nC3,,@,@", "A1,Old Red\nA1,Old Red,@")
  by_ring = refusal(heading_with_name + rows.replace("@", "A1"))
  expect by_ring != "accepted"
  expect refusal(heading_with_name + rows.replace("@", "Old Red")) == by_ring
}

test "a shared name is refused as a parent, even if it looks like a whole ring" {
  name = each("Pied", "De 019")
  start = "{heading_with_name}E5,{name}\nK2,,E5,D4\n"
  expect refusal("{start}D4,{name}") == "accepted"
  expect refusal("{start}K3,,{each("{name},", ",{name}")}\nK4,,^\nD4,{name}")
    == "4: {name_is_shared(name, "E5, D4")}"
  expect refusal("{start}K4,,^\nK3,,{name}\nD4,{name}") == "4: {parent_is_ditto("^")}"
}

// Writes a mark or a word in any case, and with any spaces and punctuation.
fn drawn_spelling(word: Str, edit rng: random.Rng) -> Text {
  extras: List<Text> = [" ", ".", "-", "(", "\u{200b}", "!!", "…", "----"]
  var parts = word.char_list().map(char => ["{char}", unicode.upper("{char}")][rng.below(2)])
  for _ in 0..rng.below(3) {
    parts.insert(rng.below(parts.size + 1), extras[rng.below(extras.size)])
  }

  parts.join("").words().list().join(" ")
}

test "ditto is refused as a parent or an own ring, and as a name is no bird's" (seed: u64) {
  var rng = random.new(seed)
  ditto =
    drawn_spelling(each("\u{3003}", "ditto", "dito", "do", "idem", "same", "as above"), edit rng)
  start = "{heading_with_name}A1,{ditto}\n"
  for parents in ["{ditto},", ",{ditto}"] {
    expect refusal("{start}C3,,{parents}") == "3: {parent_is_ditto(ditto)}"
  }

  expect refusal("{start}{ditto}") == "3: {own_ring_is_unknown}"
  records = Records.read(start)
  expect records.find(records.name_book.ring_for(ditto)) is none
}

test "a word for ditto is matched whole, and with a question mark it's a doubt" {
  name = each("Dodo", "Ditto 2", "Same Again", "Above", "Dó")
  expect parents_of("{heading_with_name}A1,{name}\nC3,,{name}", "C3") == "A1 x ?"
  expect Records.read("{heading}C3,ditto?,do？").lost_parents.map(parent => parent.cause)
    == [:doubted, :doubted]
}
