import ./lofts { pedigree_of, sibling_line }

fn drawn(chart: Chart) -> Text {
  var y = 0.0
  draw(chart, 1400.0, edit y).map(part => part.text() + "").join("")
}

test "each contribution is given exactly, and as a part of the coefficient" {
  legend = drawn(Chart(sibling_line(2), :pairing(4, 5), 6))
  expect legend.count("class='row'") == 4
  expect legend.count(">drawn twice · 33.33% of the coefficient · exactly 1/8<") == 2
  expect legend.contains("R3 contributes exactly 1/8")
    and legend.contains("R1 contributes exactly 1/16")
}

test "ancestors beyond the outer ring are listed, and the smallest are summed" {
  legend = drawn(Chart(sibling_line(8), :pairing(16, 17), 1))
  expect legend.count("beyond the outer ring ·") == 11 and legend.contains(">6 other ancestors<")
}

test "an unrelated pair is said to be so, even if one of them is inbred" {
  pedigree = pedigree_of([(none, none), (none, none), (0, 1), (0, 1), (2, 3), (none, none)])
  legend = drawn(Chart(pedigree, :pairing(4, 5), 6))
  expect legend.contains("no recorded ancestor in common")
  expect legend.count("contributes exactly 0<") == 2
}
