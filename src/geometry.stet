// Where things lie in the fan. Its center is the origin, and an angle is in degrees, clockwise from
// straight up. The fathers' end is on the left, so a father has smaller angles than his mate.
import ./fan { Fan, Generation }
import ./spans

pub const half_spread = 110.0
pub const hub_radius = 230.0
pub const ring_depth = 100.0

pub data Point { x: F64, y: F64 }

pub fn Point.at(angle: F64, radius: F64) -> Point {
  Point { x: radius * angle.to_radians().sin(), y: -radius * angle.to_radians().cos() }
}

pub Point is Shown {
  fn text(self) -> Text { "{number(@x)} {number(@y)}" }
}

// Writes a coordinate or a size.
pub fn number(value: F64) -> Text { value.to_fixed(2) }

pub fn outer_radius(generation: Generation) -> F64 { hub_radius + ring_depth * F64(generation) }

// The shape of a wedge.
pub data Sector { from: F64, to: F64, inner: F64, outer: F64 }

// Returns a sector for each wedge.
pub fn sectors_of(fan: Fan) -> List<Sector> {
  all = spans.of(fan)
  degrees_per_unit = 2.0 * half_spread / F64(all[1].end())
  List.filled_by(all.size, at => Sector {
    from: F64(all[at].start) * degrees_per_unit - half_spread,
    to: F64(all[at].end()) * degrees_per_unit - half_spread,
    inner: outer_radius(fan.wedges[at].generation) - ring_depth,
    outer: outer_radius(fan.wedges[at].generation),
  })
}

pub fn Sector.middle(self) -> F64 { (@from + @to) / 2.0 }

// Where a curve meets it.
pub fn Sector.anchor(self) -> Point { Point.at(@middle(), @inner) }

// The length of its inner edge, where it's narrowest.
pub fn Sector.breadth(self) -> F64 { (@to - @from).to_radians() * @inner }

// How far it reaches above the fan's center.
pub fn Sector.height(self) -> F64 { -Point.at(F64(0).clamp(@from, @to), @outer).y }

// Returns its outline as SVG path data.
pub fn Sector.outline(self) -> Text {
  is_large = if @to - @from > 180.0 { 1 } else { 0 }
  outer_arc = "A{@outer} {@outer} 0 {is_large} 1 {Point.at(@to, @outer)}"
  inner_arc = "A{@inner} {@inner} 0 {is_large} 0 {Point.at(@from, @inner)}"
  "M{Point.at(@from, @outer)} {outer_arc} L{Point.at(@to, @inner)} {inner_arc} Z"
}
