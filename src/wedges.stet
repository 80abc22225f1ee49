// Draws the fan itself, around the origin: its wedges, with their labels and curves.
import markup
import unicode
import ./chart { Chart }
import ./fan { Wedge }
import ./geometry { Point, Sector, number }
import ./lettering { Line }
import ./links
import ./marks { Mark }
import ./palette

const longest_name = 18

pub fn draw(chart: Chart) -> Html {
  sectors = geometry.sectors_of(chart.fan)
  var shapes = List<Html>(), borders = List<Html>(), labels = List<Html>()
  for at, wedge in chart.fan.wedges {
    shapes.push(shape(chart, wedge, sectors[at]))
    labels.push(label(chart, wedge, sectors[at]))
    if mark_of(chart, wedge) is some(mark) {
      labels.push(links.anchor_badge(mark, sectors[at]))
      if wedge.branch is :repeat(_) { borders.push(dashed_border(mark, sectors[at])) }
    }

    if has_more_beyond(chart, wedge) { shapes.push(outward_arrow(sectors[at])) }
  }

  """
    {shapes}<g pointer-events='none'>
    <g fill='none' stroke-opacity='0.6'>
    {borders}{links.curves(chart, sectors)}</g>
    <g paint-order='stroke' stroke-linejoin='round'>
    {labels}</g></g>

    """
}

fn mark_of(chart: Chart, wedge: Wedge) -> read Mark? { chart.marks.by_ancestor.get(try wedge.bird) }

fn fill_of(chart: Chart, wedge: Wedge) -> Text {
  if wedge.bird is none { return palette.unknown }
  mark = mark_of(chart, wedge) else return palette.plain(wedge.sex)
  if wedge.branch is :repeat(_) { mark.color().repeat } else { mark.color().first }
}

fn shape(chart: Chart, wedge: Wedge, sector: Sector) -> Html {
  fill = fill_of(chart, wedge)
  gap = number(min(2.0, sector.breadth() / 10.0))
  """
    <path class='wedge' d='{sector.outline()}' fill='{fill}' stroke='{palette.paper}'
      stroke-width='{gap}'><title>{description(chart, wedge)}</title></path>

    """
}

fn dashed_border(mark: Mark, sector: Sector) -> Html {
  width = number(min(1.8, sector.breadth() / 12.0))
  """
    <path d='{sector.outline()}' stroke='{mark.color().strong}' stroke-width='{width}'
      stroke-dasharray='5 4'/>

    """
}

fn description(chart: Chart, wedge: Wedge) -> Text {
  id = wedge.bird else return "Unknown {wedge.sex.parent}"
  place = "{chart.pedigree.birds[id].title()}, {wedge.sex.name}, generation {wedge.generation}"
  if wedge.branch is :repeat(_) { "{place}, repeated" } else { place }
}

fn label(chart: Chart, wedge: Wedge, sector: Sector) -> Html {
  id = wedge.bird else {
    unknown = [Line { text: "?", scale: 0.9 }]
    return "<g fill='{palette.faint_ink}'>{lettering.label(sector, unknown, unknown)}</g>\n"
  }

  bird = chart.pedigree.birds[id]
  ring = Line { text: bird.ring, scale: 0.8 }
  var full: List<Line> = [ring]
  if not bird.name.is_empty() {
    full.insert(0, Line {
      text: unicode.truncate(bird.name, longest_name),
      scale: 1.0,
      is_bold: true,
    })
  }

  if mark_of(chart, wedge) is some(mark)
      and not mark.amount.is_zero()
      and wedge.branch is not :repeat(_) {
    full.push(Line { text: "adds {mark.amount.percent()}", scale: 0.8, is_bold: true })
  }

  // An outline in the wedge's color keeps the label readable where a curve runs under it.
  halo = number(min(4.0, sector.breadth() / 8.0))
  "<g stroke='{fill_of(chart, wedge)}' stroke-width='{halo}'>{lettering.label(sector, full, [ring])}</g>\n"
}

// Returns true if the records go further back than this wedge in the outer ring.
fn has_more_beyond(chart: Chart, wedge: Wedge) -> Bool {
  wedge.branch is :tip
    and wedge.bird is some(id)
    and not chart.pedigree.birds[id].parents.are_unknown()
}

fn outward_arrow(sector: Sector) -> Html {
  size = min(6.0, sector.breadth() / 3.0)
  half_base = (size / sector.outer).to_degrees()
  left = Point.at(sector.middle() - half_base, sector.outer + 2.0)
  right = Point.at(sector.middle() + half_base, sector.outer + 2.0)
  tip = Point.at(sector.middle(), sector.outer + 2.0 + 1.4 * size)
  "<path class='more' d='M{left} L{tip} L{right} Z' fill='{palette.faint_ink}'/>\n"
}
