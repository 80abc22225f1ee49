// Draws the list of what each ancestor contributes, and the key to the fan.
import markup
import ./chart { Chart }
import ./fraction { Fraction }
import ./geometry { Point, number }
import ./lettering
import ./links
import ./marks { Mark }
import ./palette

const row_height = 48.0
const column_gap = 60.0

// Where a row's parts are, from its left edge.
const text_left = 36.0
const text_width = 400.0
const bar_left = 445.0
const longest_bar = 150.0

const key: List<Text> = [
  "Each ring is a generation. Going clockwise, a bird's father comes first, and then its mother. A ? is an unknown parent, and is never taken to be another bird.",
  "A dashed wedge is a repeat. Its curve leads to the bird's closest appearance, which has its ancestors, and is thicker the more the bird contributes.",
  "An arrow marks a bird whose records go further back than the fan. The coefficient counts all the recorded ancestors, whether they're drawn or not.",
]

// Draws from `y` downward, starting at x = 0, and moves `y` to the last line.
pub fn draw(chart: Chart, width: F64, edit y: F64) -> List<Html> {
  heading = if chart.inbreeding.coefficient.is_zero() {
    "The father and the mother have no recorded ancestor in common"
  } else {
    "What each ancestor contributes"
  }

  var parts: List<Html> = [
    "<text y='{number(y)}' font-size='22' font-weight='bold'>{heading}</text>\n",
  ]

  column_width = (width - column_gap) / 2.0
  all = rows(chart, column_width)
  per_column = all.size.ceil_div(2)
  for at, row in all {
    corner = Point {
      x: F64(at / per_column) * (column_width + column_gap),
      y: y + 20.0 + F64(at % per_column) * row_height,
    }

    parts.push("<g class='row' transform='translate({corner})'>{row}</g>\n")
  }

  y += 28.0 + F64(per_column) * row_height
  for line in key {
    y += 22.0
    parts.push("<text y='{number(y)}' font-size='15' fill='{palette.faint_ink}'>{line}</text>\n")
  }

  parts
}

fn rows(chart: Chart, width: F64) -> List<Html> {
  var all = List<Html>()
  for id, mark in chart.marks.by_ancestor {
    badge = links.badge(mark, Point { x: 13.0, y: 22.0 }, 13.0)
    title = chart.pedigree.birds[id].title()
    all.push("{badge}{row(chart, title, mark.amount, place(mark), mark.color(), width)}")
  }

  rest = chart.marks.rest
  if rest.count > 0 {
    title = rest.count.with_noun("other ancestor", "other ancestors")
    all.push(row(chart, title, rest.amount, beyond, palette.harmless, width))
  }

  all
}

const beyond = "beyond the outer ring"

fn place(mark: Mark) -> Text {
  match mark.appearances {
    0 => beyond
    1 => "repeated {beyond}"
    2 => "drawn twice"
    else => "drawn {mark.appearances} times"
  }
}

fn row(
  chart: Chart,
  title: Str,
  amount: Fraction,
  where_drawn: Str,
  color: palette.Color,
  width: F64,
) -> Html {
  note = "{where_drawn} · {share(amount, chart.inbreeding.coefficient)}"
  title_size = number(lettering.size_to_fit(title, 17.0, text_width))
  note_size = number(lettering.size_to_fit(note, 14.0, width - text_left))
  bar = number(bar_length(chart, amount))
  """
    <title>{title} contributes exactly {amount}</title>
    <text x='{text_left}' y='19' font-size='{title_size}' font-weight='bold'>{title}</text>
    <text x='{text_left}' y='38' font-size='{note_size}' fill='{palette.faint_ink}'>{note}</text>
    <rect x='{bar_left}' y='6' width='{bar}' height='15' rx='2' fill='{color.strong}'/>
    <text x='{width}' y='19' font-size='17' text-anchor='end'>{amount.percent()}</text>
    """
}

fn bar_length(chart: Chart, amount: Fraction) -> F64 {
  longest_bar * chart.weight_of(amount) / max(1.0, chart.weight_of(chart.marks.rest.amount))
}

// A fraction that's too long for the row is left to its tooltip.
fn share(amount: Fraction, coefficient: Fraction) -> Text {
  if amount.is_zero() { return "adds nothing itself" }

  part = "{amount.percent_of(coefficient)} of the coefficient"
  exact = "{amount}"
  if exact.size <= 40 { "{part} · exactly {exact}" } else { part }
}
