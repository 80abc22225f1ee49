import ./fraction { fraction }

fn allows(written: Str, numerator: u64, halvings: Size) -> Bool {
  limit = Limit.read(written) else panic("it's a percentage")
  limit.allows(fraction(numerator, halvings))
}

test "a limit is compared exactly, however many places it has" {
  expect allows("3.125", 1, 5) and not allows("1.56", 1, 6)
  expect allows("3.125{"0".repeat(6000)}%", 1, 5) and not allows("3.124{"9".repeat(6000)}", 1, 5)
  expect allows("0", 0, 0) and not allows("0", 1, 5000)
  expect allows(each("100", "100.0%", "0100", "100."), 1, 0)
  expect allows(".5", 1, 8) and not allows(".5", 1, 7)
}

type Thousandths = Int where 0 <= it <= 100_000

test "a limit agrees with whole numbers" (thousandths: Thousandths, off_by_one: Bool) {
  written = "{thousandths / 1000}.{(thousandths % 1000).zero_pad(3)}"
  highest = u64(thousandths * 4096 / 100_000)
  expect allows(written, if off_by_one { highest + 1 } else { highest }, 12) == not off_by_one
}

test "anything but a decimal from 0 to 100 is refused" {
  written =
    each("", ".", "%", "-1", "+5", "100.001", "101", "1e1", "1.2.3", "12,5", "5%%", "5 %", "1/8")
  expect Limit.read(written) is none
}
