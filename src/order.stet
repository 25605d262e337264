// Checks a design's mating order over its whole cone, and finds each contact's worst lag.
import ./cone { Tilt }
import ./design { Design }
import ./lag { Lag }
import ./refine
import ./sweep { Sweep }

pub type OrderSweep {
  pub readonly out_of_order: List<Bool>,  // for each sample, whether a contact is early there
  pub readonly refined: List<Tilt>,       // the other tilts that were checked
  pub readonly worst: List<Lag>,          // one for each contact that waits for anything
}

// Checks every tilt that the margins were, and then searches for each contact's worst.
pub fn run(plug: Design, margins: Sweep) -> OrderSweep {
  var worst = lag.measure(plug, margins.samples[0].tilt), out_of_order = List<Bool>()
  for sample in margins.samples {
    lags = lag.measure(plug, sample.tilt)
    out_of_order.push(lags.any(found => found.is_early()))
    keep_worst(edit worst, lags)
  }

  refined = margins.refined.map(reading => reading.tilt) + worst.map(start => search(plug, start))
  for tilt in refined { keep_worst(edit worst, lag.measure(plug, tilt)) }

  OrderSweep { out_of_order, refined, worst }
}

// Of equal lags, the one that was checked first is kept.
fn keep_worst(edit worst: List<Lag>, lags: [Lag]) {
  require worst.size == lags.size

  for index, found in lags {
    if found.length < worst[index].length { worst[index] = found }
  }
}

// A lag is the lowest of a contact's margins over its leads.
fn search(plug: Design, start: Lag) -> Tilt {
  contact = plug.contacts[start.contact]
  refine.worst_tilt(plug.half_angle, contact, lag.leads(plug, contact), start.tilt)
}

// Returns the worst lag that has the least slack. A tie goes to the contact that's listed first.
pub fn OrderSweep.tightest(self) -> Lag {
  @worst.min_by(found => found.slack()) else panic("a signal tip waits for the shield")
}

pub fn OrderSweep.holds(self) -> Bool { not @tightest().is_early() }
