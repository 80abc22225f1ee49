import random
import ./messages { not_on_record, runs_together }

// The records don't settle the sex of Y1 or Y2. R123 has no row, and is K2's father.
const loft = """
  ring,sex,father,mother,mate,mate
  K1,cock,,,H2,H1
  K2,cock,R123
  H1,hen
  H2,hen
  Y1
  Y2
  """

// Returns the birds and then the kept pairs, or else the refusal.
fn reading(bytes: [u8]) -> Text {
  records = Records.read(loft) catch _ { panic("the records are good") }
  stock = Stock.read(bytes, records) catch bad { return "{bad.line}: {bad.reason}" }
  rings = records.pedigree.birds.map(bird => bird.ring)
  var words = stock.birds.map(id => rings[id])
  for id in stock.birds {
    if stock.kept.get(id) is some(couple) and couple.cock == id {
      words.push("{rings[id]}x{rings[couple.hen]}")
    }
  }

  words.join(" ")
}

test "birds come in the order they're first named, ring before mate" {
  expect reading("ring\nH2\nk-1\nR123\nY1") == "H2 K1 R123 Y1"
  expect reading("mate,ring\nK2,H2\n,H1\n,K2") == "H2 K2 H1 K2xH2"
  expect reading("ring,mate\nH1,\nK2,\nK1,H1") == "H1 K2 K1 K1xH1"
  expect reading("ring\n") == ""
}

test "a kept mate needs no row, but may have one, blank or naming its partner" {
  own_row = each("", "H1", "H1, ", "H1,\u{200b}", "H1,k 1")
  expect reading("ring,mate\nK1,H1\n{own_row}") == "K1 H1 K1xH1"
}

test "an unsexed bird takes the part that's left, and of two the first is the cock" {
  expect reading("ring,mate\nY1,K1\nH1,Y2") == "Y1 K1 H1 Y2 K1xY1 Y2xH1"
  expect reading("ring,mate\nY2,Y1\nY1,Y2") == "Y2 Y1 Y2xY1"
  expect reading("ring,mate\nY2\nY1,Y2") == "Y2 Y1 Y1xY2"
}

test "other columns are ignored, even those that the records have" {
  expect reading("\u{feff}Sex,name,name,Sire,BAND,Mate\r\nhen,a,b,^,K1,H1\r\n\r\n,,\r\n")
    == "K1 H1 K1xH1"
}

test "any separator will do, however many rows hold just a ring" (seed: u64) {
  var rng = random.new(seed)
  separator = each(",", ";", "\t", "|")
  note = ["a,b", "a;b", "a|b", "a\tb"].filter(text => not text.contains(separator))[rng.below(3)]
  var lines = List<Text>()
  for ring in "K2 H2 Y1 Y2".words() {
    lines.push([ring, "{ring}{separator}", "{ring}{separator}{separator}{note}"][rng.below(3)])
  }

  header = ["ring", "mate", "note"].join(separator)
  expect reading("{header}\n{lines.join("\n")}\nK1{separator}H1") == "K2 H2 Y1 Y2 K1 H1 K1xH1"
}

test "a bird that isn't on record is refused" {
  written = each("Z9", "K1?", "?", "-", "none", "^")
  expect reading("ring,mate\nK2\n{each(written + "", "H1,{written}")}")
    == "3: {not_on_record(written)}"
}

test "two rows, two mates and an impossible pair are refused" {
  expect reading("ring\nK1\nH1\nk-1") == "4: k-1 is already on line 2"
  expect reading("ring,mate\nK1,H1\nK1,H1") == "3: K1 is already on line 2"
  expect reading("ring,mate\nK1,H1\n{each("K2,H1", "H1,K2")}") == "3: H1 is already kept with K1"
  expect reading("ring,mate\nK1,Y1\nY1,H1") == "3: Y1 is already kept with K1"
  expect reading("ring,mate\nK1,R123") == "2: both birds are cocks"
  expect reading("ring,mate\nY1,y1") == "2: a bird can't be paired with itself"
}

test "a malformed list is refused" {
  expect reading(each("", "K1\nH1", "mate\nK1")) == "1: the first row needs the heading ring"
  expect reading("ring,mate,Mate\nK1") == "1: there are two columns for the mate"
  expect reading("ring\nK1,H1") == "2: there are more cells than headings"
  expect reading("ring,mate\n,H1") == "2: the ring can't be blank"
}

test "bare quotes for ditto never lose a bird or a kept pair" {
  text = each("ring,box\nK1,\"\nH1,\"\n", "ring,box,year,mate\nK1,\",\",H1\n")
  expect reading(text) == "2: {runs_together}"
}

test "of two troubles, the one on the earlier line is given" {
  troubles: List<List<u8>> = [
    concat(["Z9"]),
    concat(["K1"]),
    concat(["K2,H1"]),
    concat(["H2,,,"]),
    concat(["H\"2"]),
    concat(["\"H2"]),
    concat(["H2,,Ren", [0xe9]]),
    concat(["H", [0xe9]]),
  ]

  (first, second) = (troubles[each(0..8)], troubles[each(0..8)])
  start = concat(["ring,mate,note\nK1,H1\n", first])
  expect reading(start).starts_with("3: ")

  // A quoted cell may run over lines, so it shows no trouble until it's closed wrongly.
  line = if first.starts_with("\"") and second.has('"') { 5 } else { 3 }
  expect reading(concat([start, "\nY1\n", second])).starts_with("{line}: ")
}
