test "a cell that fits two rules has the meaning of the first" {
  expect Cell.read(each("", "\u{a0}", "\u{3164}")).meaning is :blank
  expect Cell.read(each("A1?", "A1？", "ditto?", "^?", "unknown?", "A1****?")).meaning is :doubted
  expect Cell.read(each("?", "(？)", "?\u{3164}", "-", "****", "A1....")).meaning is :unknown
  expect Cell.read(each("----do----", "^****", "()")).meaning is :ditto
}

test "case, spaces and punctuation don't make another ring" {
  expect key_in("GB21N12345") is not none
  expect key_in(each("GB 21 N 12345", "gb-21-n-12345", " GB21/N12345 ")) == key_in("GB21N12345")
  expect key_in("NL 21-1234567") == key_in("NL21 1234567")
}

test "a break between digits does" {
  expect key_in("B 1-23") != key_in("B 12-3")
  expect key_in("B 1-23") != key_in("B 123")
}

test "each way of writing unknown is no ring" {
  written = each("", " ", "?", "-", "—", "0", "00-000", "Unknown", "not known", "N/A", "GB 19 ????")
  expect key_in(written) is none
}

test "an unknown bird stays unknown when its sex or its year is added" {
  expect key_in(each("Unknown cock", "unknown 2019", "GB 19 XXXXX")) is none
}

test "a masked ring is unknown, whatever it's masked with" {
  expect key_in("GB 19 " + each("*", ".", "_", "-", "#", "x", "？").repeat(each(4, 5))) is none
  expect key_in(each("GB19N123*", "#GB19N123", "GB.19--N_123")) == key_in("GB19N123")
}

test "the dotted capital of Turkish is a case of i" {
  expect key_in(each("İPEK", "I\u{307}pek")) == key_in("ipek")
}

// Returns all that can be seen in one of Unicode's general categories.
fn chars_in(category: Str) -> List<Char> {
  ranges = unicode.category_ranges(category) else panic("the test names a category")
  var chars = List<Char>()
  for range in ranges.chunks(2) {
    for code in range[0]..=range[1] { chars.push(Char.of(u32(code)) else panic("it's assigned")) }
  }

  chars.filter(char => not unicode.is_default_ignorable(char))
}

test "each letter, mark and numeral in any script makes another ring, apart from its case" {
  // Unicode calls these tone marks and letters symbols.
  chars = chars_in("L") + chars_in("Mn") + chars_in("Mc") + chars_in("N") + "˙˥˩˪˫꜀꜡ⒶⒷ🅰".char_list()
  var spellings = Map<BirdKey?, Text>()
  spellings[key_in("B7")] = "b7"
  for char in chars {
    spelling = unicode.name_key("B7{unicode.lower_char(char)}")
    expect spellings.get_or_insert(key_in("B7{char}"), spelling) == spelling
  }
}

test "no space or punctuation mark in any script makes another ring, but for a doubt or a gap" {
  for char in chars_in("Z") + chars_in("P") + "´`^♂°\u{fe0f}\u{20e3}".char_list() {
    if char is not '?' | '？' | '…' { expect key_in("राज{char}ा") == key_in("राजा") }
  }
}

test "a numeral alone can be a ring or a doubt, but a mark alone may be ditto" {
  for numeral in chars_in("Nl") + chars_in("No") {
    expect key_in("{numeral}") is not none and not Cell.read("{numeral}").may_be_ditto()
    expect Cell.read("{numeral}?").meaning is :doubted
  }

  for mark in chars_in("M") {
    expect Cell.read("{mark}").may_be_ditto()

    // The iota that's written below a Greek vowel is a case of that letter.
    expect key_in("{mark}") == if mark == '\u{345}' { key_in("ι") } else { none }
  }
}
