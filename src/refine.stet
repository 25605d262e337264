// Searches between the samples for the tilt where one contact's margin is smallest.
//
// A margin has a crease wherever the shield's first corner changes, and its lowest point is usually
// on one. Walking downhill stalls there, so this uses cutting planes: the slope at the middle of a
// region rules out the uphill half, and the region shrinks around the lowest point.
import vectors { Vec2, vec2 }
import extra/dual { Dual }
import ./cone { HalfAngle, Tilt }
import ./design { Contact, Design }
import ./touch

// Each cut leaves about half of the area, so these narrow a window to about a billionth across.
const cuts_per_window = 60

// A margin isn't convex, so a cut can be wrong. The search therefore starts again around its best
// tilt, in a smaller window whenever one gains less than `least_gain` millimeters.
const least_gain = 1e-9
const window_sizes = 3
const shrink_factor = 8.0
const max_windows = 50

// A tilt, and one contact's margin there before rounding.
pub data Estimate { tilt: Tilt, margin: F64 }

// Returns the lowest margin that's found from `start`, first looking `reach` degrees each way.
pub fn descend(plug: Design, contact: Contact, start: Tilt, reach: F64) -> Estimate {
  require start.is_inside(plug.half_angle)
  claim result.tilt.is_inside(plug.half_angle)

  var best = Estimate { tilt: start, margin: margin_at(plug, contact, touch.lean_vector(start)).v }
  var shrinks = 0
  for _ in 0..max_windows {
    found = search_window(plug, contact, best, reach / shrink_factor.powi(shrinks))
    if best.margin - found.margin < least_gain { shrinks += 1 }
    best = found
    if shrinks == window_sizes { break }
  }

  best
}

fn search_window(plug: Design, contact: Contact, start: Estimate, reach: F64) -> Estimate {
  claim if start.tilt.is_inside(plug.half_angle) { result.tilt.is_inside(plug.half_angle) }

  center = touch.lean_vector(start.tilt)
  var best = start

  // The region is relative to the window's center, in units of `reach`.
  var region: List<Vec2<F64>> = [vec2(-1.0, -1.0), vec2(1.0, -1.0), vec2(1.0, 1.0), vec2(-1.0, 1.0)]
  for _ in 0..cuts_per_window {
    middle = centroid(region) else break
    lean = center + middle * reach
    tilt = touch.tilt_of(lean)
    if tilt.is_inside(plug.half_angle) {
      margin = margin_at(plug, contact, lean)
      if margin.v < best.margin { best = Estimate { tilt, margin: margin.v } }
      region = cut(region, middle, vec2(margin.d[0], margin.d[1]))
    } else {
      region = cut(region, middle, lean)  // Everything further out is outside the cone too.
    }
  }

  best
}

// Returns a contact's margin, with its slopes in millimeters per degree of lean along x and y.
fn margin_at(plug: Design, contact: Contact, lean: Vec2<F64>) -> Dual<F64, 2> {
  face = plug.shield.face
  plain_turn = touch.rotation(lean)
  first = plug.shield.corners.min_by(corner => touch.travel(plain_turn, corner, face))
    else panic("a shield has a corner")

  [x, y] = Dual.variables([lean.x, lean.y])
  turn = touch.rotation(vec2(x, y))
  touch.travel(turn, contact.tip, contact.face) - touch.travel(turn, first, face)
}

// Returns the part of a convex polygon that's behind `point`, when facing along `direction`.
fn cut(polygon: [Vec2<F64>], point: Vec2<F64>, direction: Vec2<F64>) -> List<Vec2<F64>> {
  var kept = List<Vec2<F64>>()
  for index, corner in polygon {
    next = polygon[(index + 1) % polygon.size]
    here = (corner - point).dot(direction)
    there = (next - point).dot(direction)
    if here < 0.0 { kept.push(corner) }
    if (here < 0.0) != (there < 0.0) { kept.push(corner.mix(next, here / (here - there))) }
  }

  kept
}

// Returns the center of area of a counterclockwise polygon, or none if it has no area.
fn centroid(polygon: [Vec2<F64>]) -> Vec2<F64>? {
  // Measuring from a corner keeps the precision of a polygon that's tiny.
  origin = try polygon.first()
  var total = 0.0, moment = vec2(0.0, 0.0)
  for index in 2..polygon.size {
    a = polygon[index - 1] - origin
    b = polygon[index] - origin
    total += a.cross(b)
    moment += (a + b) * a.cross(b)
  }

  if total > 0.0 { origin + moment / (3.0 * total) } else { none }
}
