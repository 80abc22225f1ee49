// Draws the fan itself, around the origin.
import markup
import unicode
import ./chart { Chart }
import ./fan { Wedge }
import ./geometry { Point, Sector, number }
import ./lettering { Line }
import ./palette
import ./pedigree { Bird }

const longest_name = 18

pub fn draw(chart: Chart) -> Html {
  sectors = geometry.sectors_of(chart.fan)
  var shapes = List<Html>(), labels = List<Html>()
  for at, wedge in chart.fan.wedges {
    shapes.push(shape(chart, wedge, sectors[at]))
    labels.push(label(chart, wedge, sectors[at]))
    if has_more_beyond(chart, wedge) { shapes.push(outward_arrow(sectors[at])) }
  }

  "{shapes}<g pointer-events='none'>\n{labels}</g>\n"
}

fn shape(chart: Chart, wedge: Wedge, sector: Sector) -> Html {
  fill = if wedge.bird is none { palette.unknown } else { palette.plain(wedge.sex) }
  gap = number(min(2.0, sector.breadth() / 10.0))
  """
    <path class='wedge' d='{sector.outline()}' fill='{fill}' stroke='{palette.paper}'
      stroke-width='{gap}'><title>{description(chart, wedge)}</title></path>

    """
}

fn description(chart: Chart, wedge: Wedge) -> Text {
  id = wedge.bird else return "Unknown {wedge.sex.parent}"
  place = "{chart.pedigree.birds[id].title()}, {wedge.sex.name}, generation {wedge.generation}"
  if wedge.branch is :repeat(_) { "{place}, repeated" } else { place }
}

fn label(chart: Chart, wedge: Wedge, sector: Sector) -> Html {
  id = wedge.bird else {
    unknown = [Line { text: "?", scale: 0.9 }]
    return "<g fill='{palette.faint_ink}'>{lettering.label(sector, unknown, unknown)}</g>\n"
  }

  bird = chart.pedigree.birds[id]
  "{lettering.label(sector, full_label(bird), [Line { text: bird.ring, scale: 0.8 }])}\n"
}

fn full_label(bird: Bird) -> List<Line> {
  ring = Line { text: bird.ring, scale: 0.8 }
  if bird.name.is_empty() { return [ring] }
  [Line { text: unicode.truncate(bird.name, longest_name), scale: 1.0, is_bold: true }, ring]
}

// Returns true if the records go further back than this wedge in the outer ring.
fn has_more_beyond(chart: Chart, wedge: Wedge) -> Bool {
  wedge.branch is :tip
    and wedge.bird is some(id)
    and not chart.pedigree.birds[id].parents.are_unknown()
}

fn outward_arrow(sector: Sector) -> Html {
  size = min(6.0, sector.breadth() / 3.0)
  half_base = (size / sector.outer).to_degrees()
  left = Point.at(sector.middle() - half_base, sector.outer + 2.0)
  right = Point.at(sector.middle() + half_base, sector.outer + 2.0)
  tip = Point.at(sector.middle(), sector.outer + 2.0 + 1.4 * size)
  "<path class='more' d='M{left} L{tip} L{right} Z' fill='{palette.faint_ink}'/>\n"
}
