// Draws the inner curves, which join each repeat to the wedge where its bird is expanded.
import markup
import ./chart { Chart }
import ./geometry { Point, Sector, hub_radius, number }
import ./marks { Mark }
import ./palette

const thinnest = 1.6
const thickest = 9.0
const badge_radius = 10.0

// Returns the curves. The more a bird contributes, the thicker its curves are.
pub fn curves(chart: Chart, sectors: [Sector]) -> List<Html> {
  var drawn = List<Html>()
  for at, wedge in reverse chart.fan.wedges {
    if wedge.branch is :repeat(first_at) and wedge.bird is some(id) {
      mark = chart.marks.by_ancestor[id]
      thickness = thinnest + (thickest - thinnest) * chart.weight_of(mark.amount)
      width = min(thickness, sectors[at].breadth() / 3.0)
      drawn.push("""
        <path class='link' d='{curve(sectors[at], sectors[first_at])}' stroke='{mark.color().strong}'
          stroke-width='{number(width)}'/>

        """)
    }
  }

  drawn
}

// From each wedge the curve runs straight inward, so that it crosses only that bird's descendants,
// and it turns in the hub. The further apart the wedges are, the deeper it dips.
fn curve(from: Sector, to: Sector) -> Text {
  apart = min((from.middle() - to.middle()).abs() / 150.0, 1.0)
  bend = 0.9 * hub_radius * (1.0 - apart).powi(2)
  (start, end) = (from.middle(), to.middle())
  turn = "C{Point.at(start, bend)} {Point.at(end, bend)} {Point.at(end, hub_radius)}"
  "M{from.anchor()} L{Point.at(start, hub_radius)} {turn} L{to.anchor()}"
}

// Returns the number that goes where the curves meet a marked bird's wedge.
pub fn anchor_badge(mark: Mark, sector: Sector) -> Html {
  badge(mark, sector.anchor(), min(badge_radius, 0.45 * sector.breadth()))
}

pub fn badge(mark: Mark, center: Point, radius: F64) -> Html {
  size = radius * (if mark.number < 100 { 1.2 } else { 0.8 })
  """
    <g transform='translate({center})'><circle r='{number(radius)}' fill='{mark.color().strong}'/>
      <text y='{number(0.35 * size)}' font-size='{number(size)}' font-weight='bold'
        fill='{palette.paper}' text-anchor='middle'>{mark.number}</text></g>

    """
}
