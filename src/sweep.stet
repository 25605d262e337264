// Measures a design over its whole cone, and finds the worst tilt.
import ./cone { Grid, Sample, Tilt }
import ./design { Design }
import ./refine
import ./touch { Lead, Reading }

// Every contact is refined, since the one that's worst between samples needn't be the one that's
// worst at them. The worst of those is "the refined tilt".
pub type Sweep {
  pub readonly grid: Grid,
  pub readonly samples: List<Sample>,
  pub readonly sampled: List<Reading>,  // one for each sample
  pub readonly refined: List<Reading>,  // one for each contact
}
  claim @sampled.size == @samples.size and @samples.size > 0 and @refined.size > 0

  // Every tilt that was measured lies inside the cone.
  claim every reading in @sampled { 0.0 <= reading.tilt.lean <= @grid.half_angle }
  claim every reading in @refined { 0.0 <= reading.tilt.lean <= @grid.half_angle }

pub fn run(plug: Design, grid: Grid) -> Sweep {
  proved require identical(grid.half_angle, plug.half_angle)

  // The design's own cone is swept, and each reading has the design's depths at its sample's tilt.
  claim identical(result.grid, grid)
  claim identical(result.samples, result.grid.samples())
  claim every index, sample in result.samples { identical(result.sampled[index].tilt, sample.tilt) }
  claim every index, sample in result.samples {
    identical(result.sampled[index], touch.measure(plug, sample.tilt))
  }

  // No contact is left out.
  claim result.refined.size == plug.contacts.size
  claim every reading in result.sampled { reading.tips.size == plug.contacts.size }
  claim every reading in result.refined { reading.tips.size == plug.contacts.size }

  // Each refined reading is the one that was found for its own contact.
  claim every index, reading in result.refined {
    identical(reading, refine_contact(plug, index, result.sampled))
  }

  samples = grid.samples()
  sampled = samples.map(sample => touch.measure(plug, sample.tilt))

  var refined = List<Reading>()
  for index in 0..plug.contacts.size { refined.push(refine_contact(plug, index, sampled)) }

  Sweep { grid, samples, sampled, refined }
}

// Returns the reading where one contact's margin is lowest, searching from its worst sample.
fn refine_contact(plug: Design, contact: Int, sampled: [Reading]) -> Reading {
  proved require every reading in sampled { reading.tilt.is_inside(plug.half_angle) }
  claim result.tilt.is_inside(plug.half_angle) and result.tips.size == plug.contacts.size

  // It has the design's depths, at the tilt that a search of this contact's margin found.
  claim any start in sampled {
    found = search(plug, contact, start.tilt)
    identical(result, touch.measure(plug, found))
      and every other in sampled { start.margin_of(contact) <= other.margin_of(contact) }
  }

  start = sampled.min_by(reading => reading.margin_of(contact)) else panic("there's a sample")
  touch.measure(plug, search(plug, contact, start.tilt))
}

fn search(plug: Design, contact: Int, start: Tilt) -> Tilt {
  // It's this contact's margin over the shield that's searched, in the design's own cone.
  claim identical(
    result,
    refine.worst_tilt(
      plug.half_angle,
      plug.contacts[contact],
      [touch.shield_lead(plug.shield)],
      start,
    ),
  )

  leads: List<Lead> = [touch.shield_lead(plug.shield)]
  refine.worst_tilt(plug.half_angle, plug.contacts[contact], leads, start)
}

// Returns the reading with the smallest margin. A tie goes to the earliest.
fn worst_of(readings: [Reading]) -> Reading {
  require readings.size > 0
  claim every reading in readings { result.margin() <= reading.margin() }
  claim any reading in readings { identical(result, reading) }

  readings.min_by(reading => reading.margin()) else panic("there's a reading")
}

pub fn Sweep.worst_sample(self) -> Reading {
  claim is_worst_of(@sampled, result)

  worst_of(@sampled)
}

pub fn Sweep.worst_refined(self) -> Reading {
  claim is_worst_of(@refined, result)

  worst_of(@refined)
}

// Whether `found` is the earliest of the readings that have the smallest margin.
spec fn is_worst_of(readings: [Reading], found: Reading) -> Bool {
  any index, reading in readings {
    identical(found, reading)
      and (every other in readings { found.margin() <= other.margin() })
      and (every earlier in readings[..index] { found.margin() < earlier.margin() })
  }
}

spec fn Sweep.contains(self, found: Reading) -> Bool {
  (any reading in @sampled { identical(found, reading) })
    or (any reading in @refined { identical(found, reading) })
}

pub fn Sweep.worst(self) -> Reading {
  // The worst margin is the smallest over all the samples and the refined tilts.
  claim every reading in @sampled { result.margin() <= reading.margin() }
  claim every reading in @refined { result.margin() <= reading.margin() }
  claim @contains(result)

  // A refined tilt has to be worse than every sample to be reported.
  claim identical(result, @worst_sample()) or result.margin() < @worst_sample().margin()

  sample = @worst_sample()
  refined = @worst_refined()
  if refined.margin() < sample.margin() { refined } else { sample }
}

// Returns the reading at which one contact has its smallest margin.
pub fn Sweep.worst_for(self, contact: Int) -> Reading {
  require every reading in @sampled { 0 <= contact < reading.tips.size }
  require every reading in @refined { 0 <= contact < reading.tips.size }
  claim every reading in @sampled { result.margin_of(contact) <= reading.margin_of(contact) }
  claim every reading in @refined { result.margin_of(contact) <= reading.margin_of(contact) }
  claim @contains(result)

  sample = @sampled.min_by(reading => reading.margin_of(contact)) else panic("there's a sample")
  refined = @refined.min_by(reading => reading.margin_of(contact)) else panic("there's a contact")
  if refined.margin_of(contact) < sample.margin_of(contact) { refined } else { sample }
}

spec fn shield_is_never_late(readings: [Reading]) -> Bool {
  every reading in readings {
    every tip in reading.tips { reading.shield <= tip }
  }
}

pub fn Sweep.passes(self) -> Bool {
  // A design passes exactly when no tip touched before the shield, at any tilt that was measured.
  claim result == (shield_is_never_late(@sampled) and shield_is_never_late(@refined))

  not @worst().is_failing()
}
