import ./lofts { Hatch, bred_chart }

test "each repeat has one curve, to its bird's first wedge" (hatches: List<Hatch>) {
  chart = bred_chart(hatches, 6)
  sectors = geometry.sectors_of(chart.fan)
  var expected = List<(Text, Text)>()
  for at, wedge in reverse chart.fan.wedges {
    first_at =
      chart.fan.wedges.find_where(other => other.bird == wedge.bird) else panic("it's there")
    if wedge.bird is not none and first_at != at {
      expected.push(("d='M{sectors[at].anchor()} L", " L{sectors[first_at].anchor()}'"))
    }
  }

  drawn = curves(chart, sectors)
  expect drawn.size == expected.size
  for at, (start, end) in expected {
    expect drawn[at].text().contains(start) and drawn[at].text().contains(end)
  }
}
