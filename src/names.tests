import ./messages { counts_as_unknown, name_is_shared }
import ./rows { read_rows }

// Returns the ring that the text stands for, or else the refusal.
fn meaning(rows: Str, written: Str) -> Text {
  book = NameBook.of(read_rows("ring,name,father,mother\n{rows}"))
  book.ring_for(written) catch unclear { unclear.reason }
}

test "case, spaces and punctuation don't matter in a name" {
  expect meaning("H-2,St. Malo\nK1,Blue Boy", each("st malo", "STMALO", " St.-Malo ")) == "H-2"
  expect meaning("H2,Ren\u{e9}e", "RENE\u{301}E") == "H2"
}

test "a name is matched whole, and anything else comes back as it is" {
  written = each("Malo", "St", "St. Malo II", "St. Malo?", "Lady 12", "Renee", "h 2", "Z9", "")
  expect meaning("H2,St. Malo\nH3,Lady 1-2\nH4,Renée\nH5,", written) == written
}

test "a ring that has a row comes before a name, even a shared one" {
  expect meaning(each("B2\nD4,B2", "D4,B2\nB2", "D4,B2\nE5,b-2\nB2", "B2,B2\nD4,B2"), "b2") == "b2"
}

test "a shared name is refused with each of its rings" {
  expect meaning("E5,Pied\nK1,Blue Boy\nD4,PIED\nF-6,pied.", "pied")
    == name_is_shared("pied", "E5, D4, F-6")
  expect meaning("E5,Pied\nK1,Blue Boy\nD4,Pied", "Blue Boy") == "K1"
}

test "a name that reads as unknown, doubted or ditto stands for no bird" {
  name = each("Unknown", "None", "N/A", "0", "-", "?", "^", "ditto")
  expect meaning("A1,{name}\n{each("", "B2,{name}")}", name) == name
}

test "one that says more than unknown is refused with its rings, if a bird has it" {
  name = each("unknown cock", "Lotte?", "xxxx")
  expect meaning("A1,{name}", name) == counts_as_unknown(name, "A1")
  expect meaning("B2,{name}\nA1,{name}", name) == counts_as_unknown(name, "B2, A1")
  expect meaning("A1,unknown hen", name) == name
}

test "a vowel sign, a tone mark or a numeral makes another name" {
  (one, other) = each(("काला", "काली"), ("ขาว", "ข้าว"), ("Rambo", "Rambo Ⅱ"), ("一一", "一〇一"))
  rows = "A1,{one}\nB2,{other}"
  expect meaning(rows, one) == "A1" and meaning(rows, other) == "B2"
}
