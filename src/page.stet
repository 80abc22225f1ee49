// Lays out the SVG file: the fan, the subject and the coefficient below its hub, and the legend.
import markup
import ./chart { Chart }
import ./fraction { Fraction }
import ./geometry { Point, number }
import ./legend
import ./lettering
import ./palette
import ./wedges

const width = 1500.0
const margin = 50.0

// A fan is scaled to the page's width, but one of few rings is enlarged only so far.
const largest_scale = 1.3

// The caption's place below the fan's center, and how much of the exact fraction goes on a line.
const caption_drop = 140.0
const fraction_columns = 80

pub fn svg(chart: Chart) -> Text {
  full_radius = geometry.outer_radius(chart.fan.ring_count())
  scale = min(largest_scale, (width / 2.0 - margin) / full_radius)
  radius = full_radius * scale
  center = Point { x: width / 2.0, y: margin + scale * fan_height(chart) }
  fan_bottom = center.y + Point.at(geometry.half_spread, radius).y

  var y = center.y + caption_drop
  caption = draw_caption(chart, edit y)
  y = max(y, fan_bottom) + 70.0
  contributions = legend.draw(chart, width - 2.0 * margin, edit y)
  height = number(y + margin)
  picture: Html = """
    <svg xmlns='http://www.w3.org/2000/svg' width='{width}' height='{height}'
      viewBox='0 0 {width} {height}' font-family='Helvetica, Arial, sans-serif'
      fill='{palette.ink}' text-anchor='middle'>
    <title>Ancestry fan of {subject_title(chart)}</title>
    <rect width='{width}' height='{height}' fill='{palette.paper}'/>
    <g transform='translate({center}) scale({scale})'>
    {wedges.draw(chart)}</g>
    {caption}<g transform='translate({margin} 0)' text-anchor='start'>
    {contributions}</g>
    </svg>

    """
  picture.xml()
}

// A fan with collapsed branches may stop well short of its outer ring at the top.
fn fan_height(chart: Chart) -> F64 {
  var height = 0.0
  for sector in geometry.sectors_of(chart.fan) { height = max(height, sector.height()) }
  height
}

fn subject_title(chart: Chart) -> Text {
  birds = chart.pedigree.birds
  match chart.subject {
    :bird(id) => birds[id].title()
    :pairing(cock, hen) => "{birds[cock].title()} × {birds[hen].title()}"
  }
}

// Draws from `y` downward, and moves it to the last line.
fn draw_caption(chart: Chart, edit y: F64) -> List<Html> {
  kind = if chart.subject is :bird(_) { "ANCESTRY OF" } else { "PROPOSED PAIRING" }
  title = subject_title(chart)
  coefficient = chart.inbreeding.coefficient
  var lines: List<Html> = [
    caption_line(kind, y, 14.0, palette.faint_ink),
    caption_line(title, y + 32.0, lettering.size_to_fit(title, 24.0, 760.0), palette.ink),
    caption_line("Inbreeding coefficient {coefficient.percent()}", y + 82.0, 38.0, palette.ink),
  ]

  y += 88.0
  for line in exact_lines(coefficient) {
    y += 26.0
    lines.push(caption_line(line, y, 20.0, palette.ink))
  }

  lines
}

// The fraction is always given in full, over as many lines as it takes.
fn exact_lines(coefficient: Fraction) -> List<Text> {
  text = "exactly {coefficient}"
  var lines = List<Text>()
  for start in 0..text.size by fraction_columns {
    lines.push(text[start..min(start + fraction_columns, text.size)])
  }

  lines
}

fn caption_line(text: Str, y: F64, size: F64, color: Str) -> Html {
  "<text x='{width / 2.0}' y='{number(y)}' font-size='{number(size)}' fill='{color}'>{text}</text>\n"
}
