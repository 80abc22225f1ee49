pub fn fraction(numerator: u64, halvings: Size) -> Fraction {
  Fraction(Nat.from_u64(numerator), halvings)
}

test "a fraction is written in lowest terms" {
  expect "{fraction(6, 5)}" == "3/16"
  expect "{fraction(0, 9)}" == "0"
  expect "{fraction(8, 3)}" == "1"
}

test "a fraction stays exact beyond 64 bits" {
  expect "{fraction(1, 1).plus(fraction(1, 69).half())}"
    == "590295810358705651713/1180591620717411303424"
}

type Halvings = Size where it <= 20

test "sums, products and comparisons agree with whole numbers" (
  a: u16,
  a_halvings: Halvings,
  b: u16,
  b_halvings: Halvings,
) {
  x = fraction(a, a_halvings)
  y = fraction(b, b_halvings)
  x_scaled = u64(a) << b_halvings
  y_scaled = u64(b) << a_halvings
  expect x.plus(y) == fraction(x_scaled + y_scaled, a_halvings + b_halvings)
  expect x.times(y) == fraction(x_scaled * b, a_halvings + 2 * b_halvings)
  expect x.is_above(y) == (x_scaled > y_scaled)
}

test "a percentage is rounded, but never to all or nothing" {
  expect [fraction(0, 0), fraction(1, 2), fraction(1, 3), fraction(1, 5)].map(x => x.percent())
    == ["0%", "25%", "12.5%", "3.13%"]
  expect fraction(1, 20).percent() == "<0.01%"
  expect fraction((1 << 20) - 1, 20).percent() == ">99.99%"
  expect fraction(1, 3).percent_of(fraction(3, 3)) == "33.33%"
  expect fraction(3, 3).percent_of(fraction(3, 3)) == "100%"
}

test "a percentage reads back as the nearest hundredth" (a: u16, b: u16, halvings: Halvings) {
  (part, whole) = (u64(a), u64(a) + b)
  if whole == 0 { return }
  written = fraction(part, halvings).percent_of(fraction(whole, halvings))
  exact = 100.0 * F64(part) / F64(whole)
  match written {
    "0%" => expect part == 0
    "100%" => expect part == whole
    "<0.01%" => expect 0.0 < exact < 0.005
    ">99.99%" => expect 99.995 <= exact < 100.0
    else => {
      shown = written.strip_suffix("%")?.to_float() else panic("it's a percentage")
      expect (shown - exact).abs() < 0.005_000_001
    }
  }
}
