// Finds how far each contact is behind all that it waits for, at one tilt.
import extra/space { Quat }
import ./cone { Tilt }
import ./design { Contact, Design, Gap, Millimeters, Name }
import ./ties { Arrival, Timing }
import ./touch { Depth, Lead, Probe, Reading }

pub data Lag {
  contact: Int,  // its position in the design
  tilt: Tilt,
  length: Millimeters,
  gap: Gap,
}

// Returns how much longer the lag is than it has to be.
pub fn Lag.slack(self) -> Millimeters { @length - @gap }

pub fn Lag.is_early(self) -> Bool {
  // A lag that equals its gap passes.
  claim result == (@length < @gap)

  @slack() < 0
}

// These state the rules for the claims, apart from the code. Their depths are in nanometers.
spec fn waits(plug: Design, contact: Contact) -> Bool {
  contact.stage > 0 or design.is_signal_tip(plug, contact)
}

spec fn has_touched(reading: Reading, contact: Int, depth: Int) -> Bool {
  reading.tips.get(contact) is some(tip) and tip.units <= depth
}

spec fn is_made(plug: Design, reading: Reading, stage: Int, depth: Int) -> Bool {
  if plug.order.get(stage) is some(found) and found.needs is :any {
    any index, contact in plug.contacts {
      contact.stage == stage and has_touched(reading, index, depth)
    }
  } else {
    every index, contact in plug.contacts {
      if contact.stage == stage { has_touched(reading, index, depth) }
    }
  }
}

// Whether all that a stage's contacts wait for has been made.
spec fn is_ready(plug: Design, reading: Reading, stage: Int, depth: Int) -> Bool {
  (every earlier in 0..stage { is_made(plug, reading, earlier, depth) })
    and (reading.shield.units <= depth
      or (plug.order.get(stage) is some(found) and not found.is_signal))
}

// Whether a contact touches exactly `length` after the last thing that it waits for.
spec fn is_behind_by(plug: Design, reading: Reading, contact: Int, length: Int) -> Bool {
  plug.contacts.get(contact) is some(own)
    and reading.tips.get(contact) is some(tip)
    and is_ready(plug, reading, own.stage, tip.units - length)
    and not is_ready(plug, reading, own.stage, tip.units - length - 1)
}

// Returns the position of each contact that waits for anything.
pub fn waiting(plug: Design) -> List<Int> {
  claim every index in result {
    0 <= index < plug.contacts.size and waits(plug, plug.contacts[index])
  }

  claim every index, contact in plug.contacts {
    if waits(plug, contact) { result.has(index) }
  }

  claim every later, index in result {
    every earlier in result[..later] { earlier < index }
  }

  var positions = List<Int>()
  for index, contact in plug.contacts {
    if contact.stage > 0 or plug.is_signal(contact) { positions.push(index) }
  }

  positions
}

// Returns the lag of each contact that waits for anything, in the design's order. Rounding neither
// hides a contact that's early, nor parts a tie.
pub fn measure(plug: Design, tilt: Tilt) -> List<Lag> {
  require plug.order.size > 0
  claim result.size == waiting(plug).size
  claim every at, found in result {
    found.contact == waiting(plug)[at] and identical(found.tilt, tilt)
  }

  claim every found in result {
    found.gap == plug.order[plug.contacts[found.contact].stage].gap
  }

  // Each lag is exact, unless that would part a tie by a nanometer, or show an early one as a tie.
  claim every at, found in result {
    depths = touch.measure(plug, tilt, :lags)
    gap = found.gap.units
    if is_behind_by(plug, depths, found.contact, gap) and timings(plug, tilt)[at] is :early {
      found.length.units == gap - 1
    } else if is_parted(plug, depths, found) and timings(plug, tilt)[at] is :tied {
      found.length.units == gap
    } else {
      is_behind_by(plug, depths, found.contact, found.length.units)
    }
  }

  reading = touch.measure(plug, tilt, :lags)
  made = List.filled_by(plug.order.size, stage => made_at(plug, reading, stage))
  lags = waiting(plug).map(contact => lag_of(plug, reading, made, contact))
  if lags.all(found => not ties.are_close(found.length, found.gap)) { return lags }

  unrounded = timings(plug, tilt)
  List.filled_by(lags.size, at => {
    Lag { ..lags[at], length: ties.settled(lags[at].length, lags[at].gap, unrounded[at]) }
  })
}

spec fn is_parted(plug: Design, reading: Reading, found: Lag) -> Bool {
  is_behind_by(plug, reading, found.contact, found.gap.units - 1)
    or is_behind_by(plug, reading, found.contact, found.gap.units + 1)
}

// Returns the depth at which a stage is made.
fn made_at(plug: Design, reading: Reading, stage: Int) -> Depth {
  claim every depth: Int {
    is_made(plug, reading, stage, depth) == (result.units <= depth)
  }

  var depths = List<Depth>()
  for index, contact in plug.contacts {
    invariant every done in 0..index {
      if plug.contacts[done].stage == stage {
        done < reading.tips.size and depths.has(reading.tips[done])
      }
    }

    invariant every found in depths {
      any done in 0..index {
        plug.contacts[done].stage == stage
          and done < reading.tips.size
          and reading.tips[done] == found
      }
    }

    if contact.stage == stage { depths.push(reading.tips[index]) }
  }

  depth = match plug.order[stage].needs {
    :all => depths.max()
    :any => depths.min()
  }

  depth else panic("a stage has a contact")
}

// `made` has the depth at which each stage is made.
fn lag_of(plug: Design, reading: Reading, made: [Depth], index: Int) -> Lag {
  proved require 0 <= index < plug.contacts.size and waits(plug, plug.contacts[index])
  proved require every stage, own in made {
    every depth: Int { is_made(plug, reading, stage, depth) == (own.units <= depth) }
  }

  claim result.contact == index and identical(result.tilt, reading.tilt)
  claim result.gap == plug.order[plug.contacts[index].stage].gap
  claim every length: Int {
    is_behind_by(plug, reading, index, length) == (length == result.length.units)
  }

  contact = plug.contacts[index]
  stage = plug.order[contact.stage]
  var last = made[..contact.stage].max() else reading.shield
  if stage.is_signal { last = max(last, reading.shield) }

  Lag { contact: index, tilt: reading.tilt, length: reading.tips[index] - last, gap: stage.gap }
}

// Returns how each lag compares with its gap before rounding, in the order of `waiting`.
fn timings(plug: Design, tilt: Tilt) -> List<Timing> {
  claim result.size == waiting(plug).size

  turn = touch.rotation(touch.lean_vector(tilt))
  shield = touch.shield_arrival(turn, plug.shield)
  made = List.filled_by(plug.order.size, stage => stage_arrival(plug, turn, stage))
  waiting(plug).map(index => {
    contact = plug.contacts[index]
    stage = plug.order[contact.stage]
    var last = made[..contact.stage].max_by(earlier => earlier.depth) else shield
    if stage.is_signal and shield.depth > last.depth { last = shield }

    ties.timing(touch.tip_arrival(turn, contact), last, F64(stage.gap))
  })
}

// Returns the depth at which a stage is made, with no rounding.
fn stage_arrival(plug: Design, turn: Quat<F64>, stage: Int) -> Arrival {
  members = plug.contacts.filter_map(contact => {
    if contact.stage == stage { touch.arrival(turn, contact.tip, contact.face) } else { none }
  })

  deciding = match plug.order[stage].needs {
    :all => members.max_by(member => member.depth)
    :any => members.min_by(member => member.depth)
  }

  deciding else panic("a stage has a contact")
}

// Returns all that a contact waits for: the shield, then the stages from the earliest. Each contact
// of an `all` stage is a lead of its own.
pub fn leads(plug: Design, contact: Contact) -> List<Lead> {
  var found = List<Lead>()
  if plug.is_signal(contact) { found.push(touch.shield_lead(plug.shield)) }
  for position, stage in plug.order[..contact.stage] {
    members = plug.contacts.filter(member => member.stage == position)
    match stage.needs {
      :all => for member in members {
        found.push(Lead { name: member.name, probes: [probe_of(member)] })
      }
      :any => found.push(Lead { name: stage.name, probes: members.map(probe_of) })
    }
  }

  found
}

fn probe_of(contact: Contact) -> Probe { Probe { point: contact.tip, face: contact.face } }

// Returns the depth at which a lead is made, with no rounding.
fn travel_of(turn: Quat<F64>, lead: Lead) -> F64 {
  lead.probes.map(probe => touch.travel(turn, probe.point, probe.face)).min()
    else panic("a lead has a probe")
}

fn last_travel(turn: Quat<F64>, awaited: [Lead]) -> F64 {
  awaited.map(lead => travel_of(turn, lead)).max() else panic("the contact waits for something")
}

// Returns the name of what's made last, of all that the contact waits for. A tie goes to the
// earliest of its leads.
pub fn Lag.waits_for(self, plug: Design) -> Name {
  turn = touch.rotation(touch.lean_vector(@tilt))
  awaited = leads(plug, plug.contacts[@contact])
  last = last_travel(turn, awaited)
  named = awaited.first_where(lead => ties.are_level(travel_of(turn, lead), last))
  named?.name else panic("one of the leads is the last")
}
