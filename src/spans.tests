import ./lofts { Hatch, bred, sibling_line, youngest_pair }

test "a collapsed branch gives its space to the others" {
  pedigree = sibling_line(5)
  spans = of(Fan.spread(pedigree, youngest_pair(pedigree), 6))

  // The mother's parents are both repeats, so she gets far less than her half.
  expect 2 * spans[1].width < spans[0].width
}

test "a repeat is narrower than any expanded wedge in its ring" (hatches: List<Hatch>) {
  pedigree = bred(hatches, 20)
  fan = Fan.spread(pedigree, youngest_pair(pedigree), 9)
  spans = of(fan)
  for at, wedge in fan.wedges {
    for other_at, other in fan.wedges {
      if wedge.branch is :repeat(_)
          and other.branch is :expanded(_)
          and wedge.generation == other.generation {
        expect spans[at].width < spans[other_at].width
      }
    }
  }
}

test "no two wedges in a ring overlap" (hatches: List<Hatch>) {
  pedigree = bred(hatches, 20)
  fan = Fan.spread(pedigree, youngest_pair(pedigree), 9)
  spans = of(fan)
  for at in 1..spans.size {
    if fan.wedges[at].generation == fan.wedges[at - 1].generation {
      expect spans[at - 1].end() <= spans[at].start
    }
  }
}
