import ./lofts { Hatch, bred_chart, pedigree_of, sibling_line }
import ./pedigree { Bird, Id, Pedigree }
import ./records { Records }
import ./subject { Subject }

test "a long fraction is given in full" {
  pedigree = sibling_line(300)
  coefficient = Chart(pedigree, :pairing(600, 601), 1).inbreeding.coefficient
  expect exact_lines(coefficient).size == 3
  expect exact_lines(coefficient).join("") == "exactly {coefficient}"
}

test "a name can't add markup" {
  var pedigree = Pedigree()
  id = pedigree.add(Bird { ring: "A1", name: "<script>&" })
  picture = svg(Chart(pedigree, :bird(id), 6))
  expect picture.contains("&lt;script&gt;&amp; (A1)") and not picture.contains("<script>")
}

test "a bird in the outer ring is marked if the records go further back" {
  expect svg(Chart(sibling_line(2), :pairing(4, 5), 2)).count("class='more'") == 2
  expect svg(Chart(sibling_line(2), :pairing(4, 5), 3)).count("class='more'") == 0
}

// Returns the words of each line of the picture that has `sign` in it, with " | " between its
// texts.
fn lines_with(picture: Str, sign: Str) -> List<Text> {
  picture.lines().filter(line => line.contains(sign)).map(line => {
    texts = line.split('<').list().filter(tag => tag.starts_with("text "))
    texts.filter_map(tag => tag.cut('>').1).join(" | ")
  })
}

// R9 and R10 have the same father, R5, whose own coefficient is 1/4, so he adds 1/8 * 5/4. R9's
// mother, R6, is also R10's grandmother, and adds 1/16. R1 and R2 are repeated only behind R5.
fn half_siblings(generations: Size) -> Text {
  founder: (Id?, Id?) = (none, none)
  pedigree = pedigree_of([
    founder,
    founder,
    (0, 1),
    (0, 1),
    (2, 3),
    founder,
    founder,
    (6, 5),
    (4, 5),
    (4, 7),
  ])
  svg(Chart(pedigree, :pairing(8, 9), generations))
}

test "the caption gives the coefficient as a percentage and exactly, however many rings there are" {
  picture = half_siblings(each(1, 2, 6))
  expect lines_with(picture, ">Inbreeding") == ["Inbreeding coefficient 21.88%"]
  expect lines_with(picture, ">exactly") == ["exactly 7/32"]
}

test "a contributor's first wedge says what it adds, and no other wedge does" {
  expect lines_with(half_siblings(each(2, 6)), ">adds") == ["R5 | adds 15.63%", "R6 | adds 6.25%"]
  expect lines_with(half_siblings(1), ">adds").is_empty()
}

// Returns the texts of each row of the legend.
fn legend_rows(picture: Str) -> List<Text> {
  lines_with(picture.replace("\n", "").replace("<g class", "\n<g class"), "class='row'")
    .map(row => row.cut_text(" | Each ring").0)
}

test "each row of the legend gives its bird's share of the coefficient, and then what it adds" {
  expect legend_rows(half_siblings(6)) == [
    "1 | R5 | drawn twice · 71.43% of the coefficient · exactly 5/32 | 15.63%",
    "2 | R6 | drawn twice · 28.57% of the coefficient · exactly 1/16 | 6.25%",
    "3 | R1 | drawn twice · adds nothing itself | 0%",
    "4 | R2 | drawn twice · adds nothing itself | 0%",
  ]
  expect legend_rows(half_siblings(2)) == [
    "1 | R5 | drawn twice · 71.43% of the coefficient · exactly 5/32 | 15.63%",
    "2 | R6 | repeated beyond the outer ring · 28.57% of the coefficient · exactly 1/16 | 6.25%",
  ]
}

// The coefficient is 423/512. The oldest three pairs add 1/1024, 1/512 and 5/1024 for each bird.
test "the last row gives what the other ancestors add together" {
  rows = legend_rows(svg(Chart(sibling_line(8), :pairing(16, 17), 1)))
  expect rows.last()
    == "6 other ancestors | beyond the outer ring · 1.89% of the coefficient · exactly 1/64 | 1.56%"
}

test "a wedge cuts a long name, and its tooltip keeps it whole" {
  var pedigree = Pedigree()
  cock = pedigree.add(Bird { ring: "A1", name: "The Old Red Barcelona Cock" })
  hen = pedigree.add(Bird { ring: "B2" })
  picture = svg(Chart(pedigree, :pairing(cock, hen), 6))
  expect lines_with(picture, ">A1<") == ["The Old Red Barce… | A1"]
  expect picture.contains("<title>The Old Red Barcelona Cock (A1), cock, generation 1<")
}

// A1 adds 1/8, and B2 adds 1/16.
fn two_contributors() -> Chart {
  rows = "A1,cock,,\nB2,hen,,\nC3,cock,A1,B2\nD4,hen,,B2\nE5,hen,A1,D4\n"
  loft = Records.read("ring,sex,father,mother\n{rows}")
  Chart(loft.pedigree, Subject.choose(loft, "C3", "E5"), 6)
}

fn between(text: Str, start: Str, end: Str) -> Text {
  (text.cut_text(start).1 else panic("the picture has this part")).cut_text(end).0
}

// Returns what follows each `start`, as far as the next.
fn parts_after(text: Str, start: Str) -> List<Text> {
  text.split_text(start).list()[1..].map(part => part + "")
}

// Returns each wedge's ring and the number that's on it, if there is one.
fn wedge_numbers(chart: Chart) -> List<(Text, Text)> {
  picture = svg(chart)
  sectors = geometry.sectors_of(chart.fan)
  var numbers = List<(Text, Text)>()
  for at, wedge in chart.fan.wedges {
    ring = wedge.bird.map(id => chart.pedigree.birds[id].ring) else "?"
    for badge in parts_after(picture, "translate({sectors[at].anchor()})'><circle") {
      numbers.push((ring, between(badge, "'middle'>", "<")))
    }
  }

  numbers
}

test "both wedges of each contributor show the number of its row" {
  chart = two_contributors()
  expect wedge_numbers(chart) == [("A1", "1"), ("B2", "2"), ("A1", "1"), ("B2", "2")]
  expect legend_rows(svg(chart)) == [
    "1 | A1 | drawn twice · 66.67% of the coefficient · exactly 1/8 | 12.5%",
    "2 | B2 | drawn twice · 33.33% of the coefficient · exactly 1/16 | 6.25%",
  ]
}

test "a wedge's number is that of its bird's row, in any pedigree" (hatches: List<Hatch>) {
  chart = bred_chart(hatches, each(2, 6))
  var row_numbers = Map<Text, Text>()
  for at, row in legend_rows(svg(chart)) {
    if row.contains("other ancestor") { continue }
    expect row.starts_with("{at + 1} | ")
    row_numbers[between(row, " | ", " | ")] = "{at + 1}"
  }

  drawn = chart.fan.wedges.filter_map(wedge => wedge.bird).map(id => chart.pedigree.birds[id].ring)
  expect wedge_numbers(chart)
    == drawn.filter(ring => row_numbers.has(ring)).map(ring => (ring, row_numbers[ring]))
}

fn size_in(element: Str, attribute: Str) -> F64 {
  between(element, " {attribute}='", "'").to_float() else panic("it's a number")
}

// A curve may be up to a third as wide as the wedge that it starts from, which is its `room`.
data Curve { ring: Text, amount: F64, width: F64, room: F64 }

const widest_curve = 9.0

fn curves_in(chart: Chart) -> List<Curve> {
  sectors = geometry.sectors_of(chart.fan)
  parts_after(svg(chart), "class='link'").map(path => {
    at = sectors.find_where(sector => path.starts_with(" d='M{sector.anchor()} L"))
      else panic("it starts from a wedge")
    id = chart.fan.wedges[at].bird else panic("only a known bird is repeated")
    part = chart.inbreeding.contributions.first_where(part => part.ancestor == id)
    Curve {
      ring: chart.pedigree.birds[id].ring,
      amount: part?.amount.ratio_to(chart.inbreeding.coefficient) else 0.0,
      width: size_in(path, "stroke-width"),
      room: sectors[at].breadth() / 3.0,
    }
  })
}

test "the larger contributor has the thicker curve" {
  curves = curves_in(two_contributors()).sorted_by(curve => curve.ring)
  expect curves.map(curve => curve.ring) == ["A1", "B2"]
  expect curves[0].width > curves[1].width
}

// Widths are written to two places, so they can't show a smaller difference.
test "a curve is thicker the more its bird contributes, in any pedigree" (hatches: List<Hatch>) {
  curves = curves_in(bred_chart(hatches, each(2, 6)))
  for one in curves {
    expect 0.0 < one.width <= one.room + 0.005
    for other in curves {
      has_room = one.room >= min(other.width + 0.02, widest_curve)
      if not has_room { continue }
      if one.amount >= other.amount { expect one.width >= other.width }
      if one.amount >= other.amount + 0.01 { expect one.width > other.width }
    }
  }
}

// Returns the amount in each row of the legend, and the length of its bar.
fn bars_in(chart: Chart) -> List<(F64, F64)> {
  parts_after(svg(chart), "class='row'").map(row => {
    exact = between(row, "contributes exactly ", "<")
    terms = exact.split('/').map(term => term.to_float() else panic("it's a fraction"))
    (terms[0] / (terms.get(1) else 1.0), size_in(between(row, "<rect", "/>"), "width"))
  })
}

test "twice the amount has twice the bar" {
  expect bars_in(two_contributors()) == [(0.125, 150.0), (0.0625, 75.0)]
}

test "the bars are in proportion to their amounts, in any pedigree" (hatches: List<Hatch>) {
  bars = bars_in(bred_chart(hatches, each(1, 6)))
  (largest, _) = bars.max_by(bar => bar.0) else return
  for (amount, length) in bars {
    expected = if amount == 0.0 { 0.0 } else { 150.0 * amount / largest }
    expect (length - expected).abs() < 0.006  // Lengths are written to two places.
  }
}
