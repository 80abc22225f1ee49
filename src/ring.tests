test "case, spaces and punctuation don't make another ring" {
  expect RingKey.read("GB21N12345") is not none
  expect RingKey.read(each("GB 21 N 12345", "gb-21-n-12345", " GB21/N12345 "))
    == RingKey.read("GB21N12345")
  expect RingKey.read("NL 21-1234567") == RingKey.read("NL21 1234567")
}

test "a break between digits does" {
  expect RingKey.read("B 1-23") != RingKey.read("B 12-3")
  expect RingKey.read("B 1-23") != RingKey.read("B 123")
}

test "each way of writing unknown is no ring" {
  written = each("", " ", "?", "-", "—", "0", "00-000", "Unknown", "not known", "N/A", "GB 19 ????")
  expect RingKey.read(written) is none
}

test "an unknown bird stays unknown when its sex or its year is added" {
  expect RingKey.read(each("Unknown cock", "unknown 2019", "GB 19 XXXXX")) is none
}

test "a masked ring is unknown, whatever it's masked with" {
  expect RingKey.read("GB 19 " + each("*", ".", "_", "-", "#", "x", "？").repeat(each(4, 5)))
    is none
  expect RingKey.read(each("GB19N123*", "#GB19N123", "GB.19--N_123")) == RingKey.read("GB19N123")
}

test "the dotted capital of Turkish is a case of i" {
  expect RingKey.read(each("İPEK", "I\u{307}pek")) == RingKey.read("ipek")
}

// Returns all that can be seen in one of Unicode's general categories.
fn chars_in(category: Str) -> List<Char> {
  ranges = unicode.category_ranges(category) else panic("the test names a category")
  var chars = List<Char>()
  for range in ranges.chunks(2) {
    for code in range[0]..=range[1] { chars.push(Char.of(u32(code)) else panic("it's assigned")) }
  }

  chars.filter(char => not unicode.is_default_ignorable(char))
}

test "each letter, mark and numeral in any script makes another ring, apart from its case" {
  // Unicode calls these tone marks and letters symbols.
  chars = chars_in("L") + chars_in("Mn") + chars_in("Mc") + chars_in("N") + "˙˥˩˪˫꜀꜡ⒶⒷ🅰".char_list()
  var spellings = Map<RingKey?, Text>()
  spellings[RingKey.read("B7")] = "b7"
  for char in chars {
    spelling = unicode.name_key("B7{unicode.lower_char(char)}")
    expect spellings.get_or_insert(RingKey.read("B7{char}"), spelling) == spelling
  }
}

test "no space or punctuation mark in any script makes another ring, but for a doubt or a gap" {
  for char in chars_in("Z") + chars_in("P") + "´`^♂°\u{fe0f}\u{20e3}".char_list() {
    if char is not '?' | '？' | '…' { expect RingKey.read("राज{char}ा") == RingKey.read("राजा") }
  }
}

test "a numeral alone can be a ring or a doubt, but a mark alone may be ditto" {
  for numeral in chars_in("Nl") + chars_in("No") {
    expect RingKey.read("{numeral}") is not none and not may_be_ditto("{numeral}")
    expect is_doubted("{numeral}?")
  }

  for mark in chars_in("M") {
    expect may_be_ditto("{mark}")

    // The iota that's written below a Greek vowel is a case of that letter.
    expect RingKey.read("{mark}") == if mark == '\u{345}' { RingKey.read("ι") } else { none }
  }
}
