// Finds how far each contact is behind all that it waits for, at one tilt.
import ./cone { Tilt }
import ./design { Design, Gap, Millimeters, Name }
import ./ties { Timing }
import ./touch { Depth, Lead, Reading }
import ./waits { Waits, is_lead_made, is_ready }

pub data Lag {
  contact: Int,  // its position in the design
  tilt: Tilt,
  length: Millimeters,
  gap: Gap,
}

// Returns how much longer the lag is than it has to be.
pub fn Lag.slack(self) -> Millimeters { @length - @gap }

pub fn Lag.is_early(self) -> Bool {
  // A lag that equals its gap passes.
  claim result == (@length < @gap)

  @slack() < 0
}

// Whether a contact touches exactly `length` after the last thing that it waits for. The length
// is in nanometers.
spec fn is_behind_by(plug: Design, reading: Reading, contact: Int, length: Int) -> Bool {
  plug.contacts.get(contact) is some(own)
    and reading.tips.get(contact) is some(tip)
    and is_ready(plug, reading, own.stage, tip.units - length)
    and not is_ready(plug, reading, own.stage, tip.units - length - 1)
}

spec fn is_parted(plug: Design, reading: Reading, found: Lag) -> Bool {
  is_behind_by(plug, reading, found.contact, found.gap.units - 1)
    or is_behind_by(plug, reading, found.contact, found.gap.units + 1)
}

// Returns the lag of each contact that waits for anything, in the order that they're listed. Each
// is found from rounded depths, and then settled against its gap.
pub fn measure(waits: Waits, tilt: Tilt) -> List<Lag> {
  claim result.size == waits.waiting.size
  claim every at, found in result {
    found.contact == waits.waiting[at] and identical(found.tilt, tilt)
  }

  claim every found in result {
    found.gap == waits.plug.order[waits.plug.contacts[found.contact].stage].gap
  }

  // Each lag is exact, unless that would part a tie by a nanometer, or show an early one as a tie.
  claim every at, found in result {
    plug = waits.plug
    depths = touch.measure(plug, tilt, :lags)
    gap = found.gap.units
    if is_behind_by(plug, depths, found.contact, gap) and timings(waits, tilt)[at] is :early {
      found.length.units == gap - 1
    } else if is_parted(plug, depths, found) and timings(waits, tilt)[at] is :tied {
      found.length.units == gap
    } else {
      is_behind_by(plug, depths, found.contact, found.length.units)
    }
  }

  lags = rounded_lags(waits, touch.measure(waits.plug, tilt, :lags))
  if not lags.any(found => ties.are_close(found.length, found.gap)) { return lags }

  unrounded = timings(waits, tilt)
  List.filled_by(lags.size, at => {
    Lag { ..lags[at], length: ties.settled(lags[at].length, lags[at].gap, unrounded[at]) }
  })
}

// Returns the lags that a reading's depths give, in the order of `waits.waiting`.
fn rounded_lags(waits: Waits, reading: Reading) -> List<Lag> {
  claim result.size == waits.waiting.size
  claim every at, found in result {
    found.contact == waits.waiting[at]
      and identical(found.tilt, reading.tilt)
      and found.gap == waits.plug.order[waits.plug.contacts[found.contact].stage].gap
  }

  claim every found in result {
    every length: Int {
      is_behind_by(waits.plug, reading, found.contact, length) == (length == found.length.units)
    }
  }

  made = waits.leads.map(lead => made_at(lead, reading))
  last_made = waits.spans.map(span => made[span.start..span.end].max())
  waits.waiting.map(contact => {
    stage = waits.plug.contacts[contact].stage
    last = last_made[stage] else panic("the contact waits for something")
    length = reading.tips[contact] - last
    Lag { contact, tilt: reading.tilt, length, gap: waits.plug.order[stage].gap }
  })
}

// Returns the depth at which a lead is made.
fn made_at(lead: Lead, reading: Reading) -> Depth {
  claim every depth: Int {
    is_lead_made(lead, reading, depth) == (result.units <= depth)
  }

  first = lead.contacts.min_by(contact => reading.tips[contact]) else return reading.shield
  reading.tips[first]
}

// Returns how each lag compares with its gap before rounding, in the order of `waits.waiting`.
fn timings(waits: Waits, tilt: Tilt) -> List<Timing> {
  claim result.size == waits.waiting.size

  turn = touch.rotation(touch.lean_vector(tilt))
  shield = touch.shield_arrival(turn, waits.plug.shield)
  made = waits.leads.map(lead => {
    is_stage = not lead.contacts.is_empty()
    (if is_stage { lead.arrival(turn) } else { shield }, is_stage)
  })

  // If a stage is exactly level with the shield, it's the stage's error that sets a tie's width.
  last_made = waits.spans.map(span => {
    made[span.start..span.end].max_by(((arrival, is_stage)) => (arrival.depth, is_stage))?.0
  })

  waits.waiting.map(index => {
    contact = waits.plug.contacts[index]
    last = last_made[contact.stage] else panic("the contact waits for something")
    ties.timing(touch.tip_arrival(turn, contact), last, F64(waits.plug.order[contact.stage].gap))
  })
}

// Returns the name of what's made last, of all that the contact waits for. Of leads that are level,
// it's the earliest in the list.
pub fn Lag.waits_for(self, waits: Waits) -> Name {
  turn = touch.rotation(touch.lean_vector(@tilt))
  leads = waits.leads_for(@contact)
  made = leads.map(lead => lead.arrival(turn).depth)
  last = made.max() else panic("the contact waits for something")
  named = made.find_where(depth => ties.are_level(depth, last)) else panic("one of them is last")
  leads[named].name
}
