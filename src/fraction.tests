fn fraction(numerator: u64, halvings: Size) -> Fraction {
  Fraction(Nat.from_u64(numerator), halvings)
}

test "a fraction is written in lowest terms" {
  expect "{fraction(6, 5)}" == "3/16"
  expect "{fraction(0, 9)}" == "0"
  expect "{fraction(8, 3)}" == "1"
}

test "a fraction stays exact beyond 64 bits" {
  expect "{fraction(1, 1).plus(fraction(1, 69).half())}"
    == "590295810358705651713/1180591620717411303424"
}

type Halvings = Size where it <= 20

test "a sum is that of the numerators over a common denominator" (
  a: u16,
  a_halvings: Halvings,
  b: u16,
  b_halvings: Halvings,
) {
  expect fraction(a, a_halvings).plus(fraction(b, b_halvings))
    == fraction((u64(a) << b_halvings) + (u64(b) << a_halvings), a_halvings + b_halvings)
}
