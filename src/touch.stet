// Finds how deep a tilted plug goes before each of its parts touches the socket.
import math { pi }
import vectors { Vec2, Vec3, vec3 }
import extra/dual { Elementary }
import extra/space { Quat }
import ./cone { Tilt }
import ./design { Contact, Design, Face, Millimeters, Name, Shield }
import ./ties { Arrival, nanometer }

// How far the plug's origin has moved along the guide's axis.
pub type Depth = Millimeters where -10_000_000_000 <= it <= 10_000_000_000

// The depth at which each part first touches, at one tilt. Tips are listed as the design's contacts
// are.
pub data Reading { tilt: Tilt, shield: Depth, tips: List<Depth> } where tips.size > 0

// A point of the plug, and the face that it mates with.
pub data Probe { point: Vec3<F64>, face: Face }

// Something that a contact has to follow. It's made when the first of its probes touches.
pub data Lead {
  name: Name,
  probes: List<Probe>,
  contacts: List<Int> = [],  // the position of each probe's contact, and empty for the shield
} where probes.size > 0

pub fn shield_lead(shield: Shield) -> Lead {
  claim result.probes.size == shield.corners.size and result.contacts.is_empty()
  claim every index, point in shield.corners {
    identical(result.probes[index], Probe { point, face: shield.face })
  }

  Lead {
    name: shield.name,
    probes: shield.corners.map(point => Probe { point, face: shield.face }),
  }
}

// Returns a tilt as a point of the plane, where the cone is a disk around the origin.
pub fn lean_vector(tilt: Tilt) -> Vec2<F64> {
  space.direction_from_degrees(tilt.toward) * tilt.lean
}

// The reverse of `lean_vector`.
pub fn tilt_of(lean: Vec2<F64>) -> Tilt {
  Tilt { lean: lean.length(), toward: space.angle_of(lean).to_degrees().floor_mod(360.0) }
}

// Returns the rotation that swings the plug's nose toward `lean`, by its length in degrees.
pub fn rotation<T: Elementary>(lean: Vec2<T>) -> Quat<T> {
  axis = vec3(-lean.y, lean.x, T(0.0))
  Quat.from_rotation_vector(axis.scale(T(pi / 180.0)))
}

// Returns the depth at which a point of the turned plug reaches a face, with no rounding.
pub fn travel<T: Elementary>(turn: Quat<T>, point: Vec3<F64>, face: Face) -> T {
  turned = turn.rotate(vec3(T(point.x), T(point.y), T(point.z)))
  face.z + face.slope_x * turned.x + face.slope_y * turned.y - turned.z
}

pub fn depth_of(turn: Quat<F64>, point: Vec3<F64>, face: Face) -> Depth {
  design.to_nanometer(travel(turn, point, face))
}

fn arrival(turn: Quat<F64>, point: Vec3<F64>, face: Face) -> Arrival {
  reach = point.length() * (1.0 + face.slope_x.abs() + face.slope_y.abs())
  error = F64.epsilon() * (2.0 * face.z.abs() + 8.0 * reach)
  Arrival { depth: travel(turn, point, face), error }
}

// This is the arrival of the shield's lead, but quicker, since all of its corners share one face.
pub fn shield_arrival(turn: Quat<F64>, shield: Shield) -> Arrival {
  first = shield.corners.min_by(corner => travel(turn, corner, shield.face))
    else panic("a shield has a corner")
  arrival(turn, first, shield.face)
}

pub fn tip_arrival(turn: Quat<F64>, contact: Contact) -> Arrival {
  arrival(turn, contact.tip, contact.face)
}

pub fn Lead.first_probe(self, turn: Quat<F64>) -> read Probe {
  @probes.min_by(probe => travel(turn, probe.point, probe.face)) else panic("a lead has a probe")
}

// Returns the depth at which a lead is made, with no rounding.
pub fn Lead.arrival(self, turn: Quat<F64>) -> Arrival {
  first = @first_probe(turn)
  arrival(turn, first.point, first.face)
}

// What a reading is taken to judge. For either, a tip that ties with the shield gets its depth.
//
// For margins, a signal tip that's early by too little to show also gets a nanometer less. A lag
// mustn't start from that depth, or the nanometer would change the tip's own lag and the lags of
// all that wait for it. A lag is settled against its own gap instead.
pub type Purpose = margins | lags

// Returns each part's depth at one tilt, with the tips' near ties with the shield settled.
pub fn measure(plug: Design, tilt: Tilt, purpose: Purpose = :margins) -> Reading {
  claim identical(result.tilt, tilt) and result.tips.size == plug.contacts.size
  claim result.shield == rounded(plug, tilt).shield

  // A tip keeps its rounded depth, unless that parts a tie or hides a signal tip's early margin.
  claim every index, contact in plug.contacts {
    own = rounded(plug, tilt).tips[index]
    turn = rotation(lean_vector(tilt))
    timing = ties.timing(tip_arrival(turn, contact), shield_arrival(turn, plug.shield))
    is_parted = (own - result.shield).abs() == nanometer and timing is :tied
    is_hidden = own == result.shield
      and purpose is :margins
      and design.is_signal_tip(plug, contact)
      and timing is :early
    result.tips[index]
      == if is_parted { result.shield } else if is_hidden { own - nanometer } else { own }
  }

  var reading = rounded(plug, tilt)
  for_margins = purpose is :margins
  if not reading.tips.any(tip => is_in_doubt(tip, reading.shield, for_margins)) { return reading }

  turn = rotation(lean_vector(tilt))
  shield = shield_arrival(turn, plug.shield)
  for index, contact in plug.contacts {
    if is_in_doubt(reading.tips[index], reading.shield, for_margins and plug.is_signal(contact)) {
      timing = ties.timing(tip_arrival(turn, contact), shield)
      reading.tips[index] = ties.settled(reading.tips[index], reading.shield, timing)
    }
  }

  reading
}

// Whether a tip's depth has to be settled. One that looks tied could only be lowered, and that's
// just done to show its margin.
fn is_in_doubt(tip: Depth, shield: Depth, has_margin: Bool) -> Bool {
  ties.are_close(tip, shield) and (has_margin or tip != shield)
}

// Returns each part's depth, rounded to the nanometer.
fn rounded(plug: Design, tilt: Tilt) -> Reading {
  claim identical(result.tilt, tilt) and result.tips.size == plug.contacts.size

  // Each tip is measured against its own face, and the shield by its earliest corner.
  claim every index, contact in plug.contacts {
    result.tips[index] == depth_of(rotation(lean_vector(tilt)), contact.tip, contact.face)
  }

  claim every corner in plug.shield.corners {
    result.shield <= depth_of(rotation(lean_vector(tilt)), corner, plug.shield.face)
  }

  claim any corner in plug.shield.corners {
    result.shield == depth_of(rotation(lean_vector(tilt)), corner, plug.shield.face)
  }

  turn = rotation(lean_vector(tilt))

  // A straight edge meets a plane at one of its ends first, so only the corners need trying.
  shield = plug.shield.corners.map(corner => depth_of(turn, corner, plug.shield.face)).min()
    else panic("a shield has a corner")
  tips = plug.contacts.map(contact => depth_of(turn, contact.tip, contact.face))
  Reading { tilt, shield, tips }
}

// Returns how much deeper one contact touches than the shield. It's negative if the tip is first.
pub fn Reading.margin_of(self, contact: Int) -> Millimeters {
  require 0 <= contact < @tips.size

  @tips[contact] - @shield
}

// Returns the position of the contact that touches first. A tie goes to the one that's listed
// first.
pub fn Reading.first_contact(self) -> Int {
  claim 0 <= result < @tips.size
  claim every tip in @tips { @tips[result] <= tip }
  claim every earlier in @tips[..result] { @tips[result] < earlier }

  @tips.find_min_by(tip => tip) else panic("a reading has a tip")
}

// Returns the smallest margin of any contact.
pub fn Reading.margin(self) -> Millimeters {
  claim every tip in @tips { result <= tip - @shield }
  claim any tip in @tips { result == tip - @shield }

  @margin_of(@first_contact())
}

pub fn Reading.is_failing(self) -> Bool {
  // A tilt fails exactly when some tip touches at a smaller depth than the shield.
  claim result == any tip in @tips { tip < @shield }

  @margin() < 0
}
