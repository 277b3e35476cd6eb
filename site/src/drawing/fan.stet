// The completeness gauge is a half circle, with a ring for each generation and a wedge for each
// place in it. The sire's side is on the left.
import math
import ./layout { Point }

const hub_radius = 38.0
const rim_radius = 100.0

// Returns the wedge's outline as an SVG path. Rings count outward from 0.
pub fn wedge(ring: Int, ring_count: Int, place: Int) -> Text {
  (inner, outer) = (radius(ring, ring_count), radius(ring + 1, ring_count))
  angle = math.pi / F64(2 << ring)
  (from, to) = (angle * F64(place), angle * F64(place + 1))
  rim = "M{at(outer, from)} A{outer},{outer} 0 0 1 {at(outer, to)}"
  "{rim} L{at(inner, to)} A{inner},{inner} 0 0 0 {at(inner, from)} Z"
}

fn radius(ring: Int, ring_count: Int) -> F64 {
  hub_radius + (rim_radius - hub_radius) * F64(ring) / F64(ring_count)
}

fn at(distance: F64, angle: F64) -> Text {
  Point { x: -distance * angle.cos(), y: -distance * angle.sin() }.text()
}
