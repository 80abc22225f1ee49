const ring = [Line { text: "GB21N12345", scale: 1.0 }]

const name_and_ring = [
  Line { text: "Old Red", scale: 1.0 },
  Line { text: "GB21N12345", scale: 1.0 },
]

fn sector(degrees: F64) -> Sector {
  Sector { from: 0.0, to: degrees, inner: 600.0, outer: 700.0 }
}

test "a label goes across a wide wedge, and along a narrow one" {
  expect best_fit(ring, sector(40.0)) == Fit { size: largest_label, is_across: true }
  expect not best_fit(ring, sector(3.0)).is_across
}

test "a crowded wedge gets the short label" {
  expect label(sector(3.0), name_and_ring, ring).text().contains("Old Red")
  expect label(sector(1.0), name_and_ring, ring).text() == label(sector(1.0), ring, ring).text()
}

test "no label is upside down" {
  expect upright_turn(F64(each(-110..=110)), each(true, false)).abs() <= 90.0
}
