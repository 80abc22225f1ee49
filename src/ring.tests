test "case, spaces and punctuation don't make another ring" {
  expect RingKey.read("GB21N12345") is not none
  expect RingKey.read(each("GB 21 N 12345", "gb-21-n-12345", " GB21/N12345 "))
    == RingKey.read("GB21N12345")
  expect RingKey.read("NL 21-1234567") == RingKey.read("NL21 1234567")
}

test "a break between digits does" {
  expect RingKey.read("B 1-23") != RingKey.read("B 12-3")
  expect RingKey.read("B 1-23") != RingKey.read("B 123")
}

test "each way of writing unknown is no ring" {
  written = each("", " ", "?", "-", "—", "0", "00-000", "Unknown", "not known", "N/A", "GB 19 ????")
  expect RingKey.read(written) is none
}

test "an unknown bird stays unknown when its sex or its year is added" {
  expect RingKey.read(each("Unknown cock", "unknown 2019", "GB 19 XXXXX")) is none
}

test "a masked ring is unknown, whatever it's masked with" {
  expect RingKey.read("GB 19 " + each("*", ".", "_", "-", "#", "x", "？").repeat(each(4, 5)))
    is none
  expect RingKey.read(each("GB19N123*", "#GB19N123", "GB.19--N_123")) == RingKey.read("GB19N123")
}
