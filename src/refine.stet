// Searches the whole cone for the tilt where one contact's margin is smallest. Here a margin is
// over any lead, such as the shield or a contact of an earlier stage.
//
// A margin has a crease wherever the lead's first probe changes, and its lowest point is usually
// on one, in a valley that can be too narrow for any sample to show. So this uses cutting planes:
// the slope at the middle of a region rules out its uphill side, until nothing is left that could
// be lower than the best tilt so far.
//
// A region is a convex polygon of lean vectors, in degrees.
import math { pi }
import vectors { Vec2, Vec3, vec2 }
import extra/dual { Dual }
import ./cone { HalfAngle, Tilt }
import ./design { Contact, Face }
import ./ties
import ./touch { Lead }

// A tilt is ruled out once it can't be lower by this many millimeters, which is 0.1 nm.
const tolerance = 1e-7

// The tolerance grows once a margin's bend is over 1,000 mm, which takes a huge plug or a very
// steep face. A level valley would otherwise take minutes to search in those.
const tolerance_per_bend = 1e-10

// A region that's any thinner is mostly rounding error, and cuts might never shrink it.
const least_width = 1e-12

// Each cut leaves about half of the area, so these narrow a window to about a billionth across.
const polishing_cuts = 60

// Polishing ignores the sag, so a cut can be slightly wrong. Each smaller window corrects the last.
const polishing_reaches = [0.25, 0.03, 0.004]

// The first margin to beat is this far above the start's, so that the start gets polished too.
const headroom = 0.001

// A tilt, and one contact's margin there before rounding.
data Estimate { tilt: Tilt, margin: F64 }

// Returns the tilt where a contact's margin over any of the leads is lowest. That's `start` if
// nothing lower is found. If two leads leave the same margin, it's the tilt for the earlier one.
pub fn worst_tilt(half_angle: HalfAngle, contact: Contact, leads: [Lead], start: Tilt) -> Tilt {
  require start.is_inside(half_angle) and leads.size > 0
  claim result.is_inside(half_angle)

  margins = leads.map(lead => tangent_at(contact, lead, touch.lean_vector(start)).margin)
  lowest = margins.min() else panic("there's a lead")

  // Each lead has to beat the best so far, which rules out most of them in a few cuts.
  var best = Estimate { tilt: start, margin: lowest + headroom }
  for index, lead in leads {
    to_beat = best.margin - ties.picometer  // so that noise can't favor a later lead
    first = Estimate { tilt: start, margin: min(margins[index], to_beat) }
    found = search_cone(half_angle, contact, lead, first)
    if found.margin < to_beat {
      best = found
      for reach in polishing_reaches { best = polish(half_angle, contact, lead, best, reach) }
    }
  }

  best.tilt
}

// Returns the lowest margin in the cone, to within the tolerance.
fn search_cone(half_angle: HalfAngle, contact: Contact, lead: Lead, start: Estimate) -> Estimate {
  claim if start.tilt.is_inside(half_angle) { result.tilt.is_inside(half_angle) }

  var best = start, regions = Deque<List<Vec2<F64>>>()
  regions.push_back(square(half_angle))
  while regions.pop_front() is some(region) {
    middle = centroid(region) else continue
    tilt = nearest_tilt(middle, half_angle)
    lean = touch.lean_vector(tilt)
    here = tangent_at(contact, lead, lean)
    if here.margin < best.margin { best = Estimate { tilt, margin: here.margin } }

    // Within the region, the margin sags no further than this below its tangent plane.
    farthest = region.max_by(corner => (corner - lean).length_squared())
      else panic("a region with a centroid has corners")
    sag = here.bend * ((farthest - lean).length() * pi / 180.0).powi(2) / 2.0

    // So wherever that plane has risen by `rise`, there's nothing to gain.
    rise = best.margin - here.margin + sag - max(tolerance, tolerance_per_bend * here.bend)
    var rest = cut(region, lean, here.slope, rise)
    if tilt.lean == half_angle { rest = cut(rest, lean, lean, 0.0) }  // the cone's edge

    // If the cut fell short of the middle, the sag is too large, and halving the region shrinks it.
    if rise < 0.0 {
      regions.push_back(rest)
    } else {
      regions.push_back(cut(rest, middle, farthest - middle, 0.0))
      regions.push_back(cut(rest, middle, middle - farthest, 0.0))
    }
  }

  best
}

// Returns the tilt in the cone that's nearest to a lean vector.
fn nearest_tilt(lean: Vec2<F64>, half_angle: HalfAngle) -> Tilt {
  claim result.is_inside(half_angle)

  tilt = touch.tilt_of(lean)
  if tilt.is_inside(half_angle) { tilt } else { Tilt { ..tilt, lean: half_angle } }
}

// Moves a tilt to the very bottom of its dip. That gains less than the tolerance, but it sharpens
// the tilt that's reported.
fn polish(
  half_angle: HalfAngle,
  contact: Contact,
  lead: Lead,
  start: Estimate,
  reach: F64,
) -> Estimate {
  claim if start.tilt.is_inside(half_angle) { result.tilt.is_inside(half_angle) }

  center = touch.lean_vector(start.tilt)
  var best = start

  var region = square(reach)  // This one is relative to `center`.
  for _ in 0..polishing_cuts {
    middle = centroid(region) else break
    lean = center + middle
    tilt = touch.tilt_of(lean)
    if tilt.is_inside(half_angle) {
      here = tangent_at(contact, lead, lean)
      if here.margin < best.margin { best = Estimate { tilt, margin: here.margin } }
      region = cut(region, middle, here.slope, 0.0)
    } else {
      region = cut(region, middle, lean, 0.0)  // Everything further out is outside the cone too.
    }
  }

  best
}

// A contact's margin at one tilt, and how it changes from there.
data Tangent {
  margin: F64,
  slope: Vec2<F64>,  // in millimeters per degree of lean, along x and y
  bend: F64,         // a limit on its second derivative, in millimeters per square radian
}

// The slope and the bend are those of the margin over the probe that's first here. At other tilts
// another probe may be earlier, but that only raises the margin.
fn tangent_at(contact: Contact, lead: Lead, lean: Vec2<F64>) -> Tangent {
  first = lead.first_probe(touch.rotation(lean))

  [x, y] = Dual.variables([lean.x, lean.y])
  turn = touch.rotation(vec2(x, y))
  margin =
    touch.travel(turn, contact.tip, contact.face) - touch.travel(turn, first.point, first.face)

  tip_weights = weights(contact.tip, contact.face)
  var bend = 0.0
  for index, weight in weights(first.point, first.face) {
    bend += (tip_weights[index] - weight).abs()
  }

  Tangent { margin: margin.v, slope: vec2(margin.d[0], margin.d[1]), bend }
}

// With no roll, a point's depth is a constant plus these multiples of five entries of the
// rotation's matrix: xz, yz, xx, yy and xy. Along any line of lean vectors, an entry's second
// derivative is at most 1 per square radian.
fn weights(point: Vec3<F64>, face: Face) -> [F64; 5] {
  [
    point.x + face.slope_x * point.z,
    point.y + face.slope_y * point.z,
    face.slope_x * point.x - point.z,
    face.slope_y * point.y - point.z,
    face.slope_x * point.y + face.slope_y * point.x,
  ]
}

fn square(reach: F64) -> List<Vec2<F64>> {
  [vec2(-reach, -reach), vec2(reach, -reach), vec2(reach, reach), vec2(-reach, reach)]
}

// Returns the part of a convex polygon where a plane that's 0 at `point` is lower than `height`.
fn cut(polygon: [Vec2<F64>], point: Vec2<F64>, slope: Vec2<F64>, height: F64) -> List<Vec2<F64>> {
  var kept = List<Vec2<F64>>()
  for index, corner in polygon {
    next = polygon[(index + 1) % polygon.size]
    here = (corner - point).dot(slope) - height
    there = (next - point).dot(slope) - height
    if here < 0.0 { kept.push(corner) }
    if (here < 0.0) != (there < 0.0) { kept.push(corner.mix(next, here / (here - there))) }
  }

  kept
}

// Returns the center of area of a counterclockwise polygon, or none if it's too thin.
fn centroid(polygon: [Vec2<F64>]) -> Vec2<F64>? {
  // Measuring from a corner keeps the precision of a polygon that's tiny.
  origin = try polygon.first()
  var total = 0.0, moment = vec2(0.0, 0.0)
  for index in 2..polygon.size {
    a = polygon[index - 1] - origin
    b = polygon[index] - origin
    total += a.cross(b)
    moment += (a + b) * a.cross(b)
  }

  length = polygon.map(corner => (corner - origin).length()).max() else panic("it has a corner")
  if total > least_width * length { origin + moment / (3.0 * total) } else { none }
}
