// Fits text into the picture. An SVG file can't measure its text, so widths are estimates.
import markup
import unicode
import ./geometry { Point, Sector, number }

const line_height = 1.2
const largest_label = 19.0
const smallest_readable = 8.5

// What a label leaves clear at each end, and the longest that a straight line may be across a ring.
const padding = 13.0
const longest_across = 190.0

// Returns the width of bold sans-serif text of size 1.
fn width_of(text: Str) -> F64 {
  var width = 0.0
  for char in text.chars {
    width += match char {
      ' ' | '-' | '.' | '/' | 'i' | 'j' | 'l' | 'I' => 0.32
      'M' | 'W' | 'm' | 'w' | '%' => 0.92
      'A'..='Z' => 0.72
      else => if unicode.char_width(char) == 2 { 1.0 } else { 0.58 }
    }
  }

  width
}

// Returns `size`, or a smaller one if that's needed for the text to fit.
pub fn size_to_fit(text: Str, size: F64, room: F64) -> F64 {
  if width_of(text) * size <= room { size } else { room / width_of(text) }
}

// A line of a label, whose size is `scale` times the label's.
pub data Line { text: Text, scale: F64, is_bold: Bool = false }

// A label's direction is across its ring, or else along a radius.
data Fit { size: F64, is_across: Bool }

fn height_of(lines: [Line]) -> F64 {
  var height = 0.0
  for line in lines { height += line.scale * line_height }
  height
}

fn size_in_box(lines: [Line], width: F64, height: F64) -> F64 {
  var size = min(largest_label, height / height_of(lines))
  for line in lines { size = size_to_fit(line.text, size, width / line.scale) }
  size
}

fn best_fit(lines: [Line], sector: Sector) -> Fit {
  depth = sector.outer - sector.inner - 2.0 * padding
  breadth = 0.92 * sector.breadth()
  across = size_in_box(lines, min(breadth, longest_across), depth)
  along = size_in_box(lines, depth, breadth)
  Fit { size: max(across, along), is_across: across >= along }
}

// Writes the full label in a wedge, or the short one if the full one would be too small to read.
pub fn label(sector: Sector, full: [Line], short: [Line]) -> Html {
  is_crowded = best_fit(full, sector).size < min(smallest_readable, best_fit(short, sector).size)
  lines = if is_crowded { short } else { full }
  fit = best_fit(lines, sector)
  var written = List<Html>(), top = -height_of(lines) * fit.size / 2.0
  for line in lines {
    size = line.scale * fit.size
    y = number(top + 0.95 * size)
    weight = if line.is_bold { "bold" } else { "normal" }
    written.push(
      "<text y='{y}' font-size='{number(size)}' font-weight='{weight}'>{line.text}</text>"
    )
    top += size * line_height
  }

  center = Point.at(sector.middle(), (sector.inner + sector.outer) / 2.0 + 2.0)
  turn = number(upright_turn(sector.middle(), fit.is_across))
  "<g transform='translate({center}) rotate({turn})'>{written}</g>"
}

// Returns how far to turn a label at this angle, so that it's never upside down.
fn upright_turn(angle: F64, is_across: Bool) -> F64 {
  turn = if is_across { angle } else { angle + 90.0 }
  if turn > 90.0 { turn - 180.0 } else if turn < -90.0 { turn + 180.0 } else { turn }
}
