import ./lofts { Hatch, bred, youngest_pair }

fn is_near(a: F64, b: F64) -> Bool { (a - b).abs() < 1e-9 }

test "a sector is outlined clockwise along its outer edge" {
  expect Sector { from: -90.0, to: 0.0, inner: 10.0, outer: 20.0 }.outline()
      .replace("-0.00", "0.00")
    == "M-20.00 0.00 A20 20 0 0 1 0.00 -20.00 L0.00 -10.00 A10 10 0 0 0 -10.00 0.00 Z"
}

test "parents fill the edge of their chick's wedge, with the father on the left" (
  hatches: List<Hatch>,
) {
  pedigree = bred(hatches, 20)
  fan = Fan.spread(pedigree, youngest_pair(pedigree), 9)
  sectors = sectors_of(fan)
  hub = Sector { from: -half_spread, to: half_spread, inner: 0.0, outer: hub_radius }
  for at in 0..sectors.size by 2 {
    (father, mother) = (sectors[at], sectors[at + 1])
    chick = fan.wedges[at].chick_at.map(chick_at => sectors[chick_at]) else hub
    expect fan.wedges[at].sex == :cock and father.from < father.to and mother.from < mother.to
    expect is_near(father.from, chick.from) and is_near(father.to, mother.from)
    expect is_near(mother.to, chick.to) and father.inner == chick.outer == mother.inner
  }
}

test "a sector is highest where it's nearest to straight up" {
  expect is_near(Sector { from: -30.0, to: 80.0, inner: 10.0, outer: 20.0 }.height(), 20.0)
  expect is_near(Sector { from: 60.0, to: 110.0, inner: 10.0, outer: 20.0 }.height(), 10.0)
}

test "a sector of more than half a circle is outlined the long way round" {
  expect Sector { from: -110.0, to: 80.0, inner: 10.0, outer: 20.0 }.outline()
    == "M-18.79 6.84 A20 20 0 1 1 19.70 -3.47 L9.85 -1.74 A10 10 0 1 0 -9.40 3.42 Z"
}
