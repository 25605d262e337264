// Designs for the tests to share, and a plain model of their geometry.
import random
import vectors { Vec3, vec3 }
import ./cone { Grid, HalfAngle, Rings, Steps, Tilt }
import ./design { Contact, Design, Face, Millimeters, Needs, Shield, Stage }

pub fn flat_face(z: F64) -> Face { Face { name: "flat", z } }

// Returns a design whose parts all mate with one flat face, at a z of 5.
pub fn flat_plug(half_angle: HalfAngle, corners: List<Vec3<F64>>, tips: List<Vec3<F64>>) -> Design {
  var contacts = List<Contact>()
  for index, tip in tips {
    contacts.push(Contact { name: "P{index + 1}", face: flat_face(5.0), tip })
  }

  shield = Shield { name: "Shield", face: flat_face(5.0), corners, is_open: false }
  Design { name: "Plug", half_angle, shield, contacts }
}

// Returns evenly spread rings in a design's cone.
pub fn grid_of(plug: Design, rings: Rings, steps: Steps) -> Grid {
  Grid { half_angle: plug.half_angle, rings, steps }
}

// Returns a design with a long, thin shield that isn't quite flat, so its valleys are narrow.
pub fn warped_plug(edit rng: random.Rng) -> Design {
  corners = List.filled_by(5, _ => point_within(edit rng, vec3(12.0, 2.0, 0.3)))
  tip = point_within(edit rng, vec3(3.0, 0.5, 2.0)) - vec3(0.0, 0.0, 3.0)
  flat_plug(F64(5 + rng.below(40)), corners, [tip])
}

fn point_within(edit rng: random.Rng, reach: Vec3<F64>) -> Vec3<F64> {
  vec3(rng.float() - 0.5, rng.float() - 0.5, rng.float() - 0.5).times(reach) * 2.0
}

// Returns each tilt of the cone at which three corners are level. On a flat face, that's where
// valleys meet, so these are low points that a grid would step over.
pub fn level_tilts(plug: Design) -> List<Tilt> {
  corners = plug.shield.corners
  var tilts = List<Tilt>()
  for first, a in corners {
    for second, b in corners[..first] {
      for c in corners[..second] {
        normal = (b - a).cross(c - a)
        slope = -normal.xy() / normal.z
        lean = slope.length().atan().to_degrees()
        tilts.push(Tilt { lean, toward: slope.y.atan2(slope.x).to_degrees() })
      }
    }
  }

  tilts.filter(tilt => tilt.is_inside(plug.half_angle))
}

// A generated design is built from these. Lengths are in tenths, and slopes in hundredths.
pub type Small = Int where -50 <= it <= 50
pub data SmallPoint { x: Small, y: Small, z: Small }
pub data SmallFace { z: Small, slope_x: Small, slope_y: Small }
pub type SmallAngle = Int where 0 <= it <= 89
pub type SmallEdge = List<SmallPoint> where 1 <= it.size <= 8
pub type SmallContacts = List<(SmallPoint, SmallFace)> where 1 <= it.size <= 3

pub data SmallPlug {
  half_angle: SmallAngle,
  face: SmallFace,
  edge: SmallEdge,
  contacts: SmallContacts,
}

fn SmallPoint.vector(self) -> Vec3<F64> { vec3(F64(@x), F64(@y), F64(@z)) / 10.0 }

fn SmallFace.face(self) -> Face {
  Face {
    name: "face",
    z: F64(@z) / 10.0,
    slope_x: F64(@slope_x) / 100.0,
    slope_y: F64(@slope_y) / 100.0,
  }
}

pub fn SmallPlug.design(self) -> Design {
  var contacts = List<Contact>()
  for index, (tip, face) in @contacts {
    contacts.push(Contact { name: "P{index + 1}", face: face.face(), tip: tip.vector() })
  }

  corners = @edge.map(point => point.vector())
  shield = Shield { name: "Shield", face: @face.face(), corners, is_open: false }
  Design { name: "Plug", half_angle: F64(@half_angle), shield, contacts }
}

// A generated tilt. Its lean is in whole degrees.
pub data SmallTilt { lean: SmallAngle, direction: u8 }

// This spreads a byte's values over the whole turn, from 0 to 359.55 degrees.
const degrees_per_direction = 1.41

pub fn SmallTilt.tilt(self) -> Tilt {
  Tilt { lean: F64(@lean), toward: F64(@direction) * degrees_per_direction }
}

pub data SmallStage { needs: Needs, gap: u8, is_signal: Bool, contacts: SmallContacts }
pub type SmallOrder = List<SmallStage> where 1 <= it.size <= 4

// The plug's own contacts make a signal stage, at `position` among the others.
pub data SmallOrderedPlug { plug: SmallPlug, order: SmallOrder, position: u8 }

pub fn SmallOrderedPlug.design(self) -> Design {
  var stages: List<SmallStage> = copy @order
  own = SmallStage { needs: :all, gap: 0, is_signal: true, contacts: @plug.contacts }
  stages.insert(Int(@position) % (stages.size + 1), own)

  var order = List<Stage>(), contacts = List<Contact>()
  for stage, small in stages {
    hundredths = if stage == 0 and not small.is_signal { 0 } else { Int(small.gap) }
    gap = Millimeters.units(hundredths * 10_000)
    order.push(Stage { name: "S{stage}", needs: small.needs, gap, is_signal: small.is_signal })
    for (tip, face) in small.contacts {
      contacts.push(Contact {
        name: "P{contacts.size}",
        face: face.face(),
        tip: tip.vector(),
        stage,
      })
    }
  }

  // This mixes up the stages' contacts.
  contacts.sort_by(contact => contact.tip.y)
  Design { ..@plug.design(), contacts, order }
}

// The model shares no code with the program. It splits a point into its parts along and across the
// direction of the lean, and turns the first of those with z.
pub fn model_depth(tilt: Tilt, point: Vec3<F64>, face: Face) -> F64 {
  lean = tilt.lean.to_radians()
  toward = tilt.toward.to_radians()
  along = point.x * toward.cos() + point.y * toward.sin()
  across = point.y * toward.cos() - point.x * toward.sin()
  turned_along = along * lean.cos() + point.z * lean.sin()
  x = turned_along * toward.cos() - across * toward.sin()
  y = turned_along * toward.sin() + across * toward.cos()
  z = point.z * lean.cos() - along * lean.sin()
  face.z + face.slope_x * x + face.slope_y * y - z
}

pub fn model_shield_depth(plug: Design, tilt: Tilt) -> F64 {
  var depth = F64.infinity()
  for corner in plug.shield.corners {
    depth = min(depth, model_depth(tilt, corner, plug.shield.face))
  }

  depth
}

pub fn model_margin(plug: Design, tilt: Tilt, contact: Contact) -> F64 {
  model_depth(tilt, contact.tip, contact.face) - model_shield_depth(plug, tilt)
}

// Returns none if the contact waits for nothing.
pub fn model_lag(plug: Design, tilt: Tilt, contact: Contact) -> F64? {
  var waits = List<F64>()
  if plug.order[contact.stage].is_signal { waits.push(model_shield_depth(plug, tilt)) }
  for stage in 0..contact.stage {
    depths = plug.contacts
      .filter_map(other => if other.stage == stage {
        model_depth(tilt, other.tip, other.face)
      } else {
        none
      })
      .sorted()
    waits.push(if plug.order[stage].needs is :any { depths[0] } else { depths[depths.size - 1] })
  }

  model_depth(tilt, contact.tip, contact.face) - (try waits.max())
}

// How far a margin or a lag may be from the model's, in millimeters. Each of its two depths is
// rounded by up to half a nanometer, and the extra hundredth is for the noise of floats.
pub const rounding_allowance = 1.01e-6

// How far a part is ahead of where it would tie, in millimeters. All are under a nanometer, and
// they lie on both sides of the picometer that's allowed.
pub const near_misses = [-9e-7, -2e-9, 0.5e-9, 2e-9, 1e-7, 5e-7, 9e-7]

// Moves all the faces together, which changes no margin or lag but for how its depths round.
pub fn move_socket(edit plug: Design, shift: F64) {
  plug.shield.face.z += shift
  for edit contact in plug.contacts { contact.face.z += shift }
}

// Returns the pins and rings of a view, from the bottom layer to the top, as in "red pin".
pub fn painted(svg: Str) -> List<Text> {
  svg.lines().filter_map(element => {
    is_red = element.contains(`stroke="#c62828"`)
    is_ring = element.contains(`class="touch"`)
    if not (is_red or is_ring or element.contains(`stroke="#1b7f4b"`)) { return none }

    "{if is_red { "red" } else { "other" }} {if is_ring { "ring" } else { "pin" }}"
  })
}
