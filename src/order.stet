// Checks a design's mating order over its whole cone, and finds each contact's worst lag.
import ./cone { Tilt }
import ./design { Design }
import ./lag { Lag }
import ./refine
import ./sweep { Sweep }
import ./waits { Waits }

pub type OrderSweep {
  pub readonly waits: Waits,
  pub readonly out_of_order: List<Bool>,  // for each sample, whether a contact is early there
  pub readonly refined: List<Tilt>,       // the other tilts that were checked
  pub readonly worst: List<Lag>,          // one for each contact that waits for anything
}

spec fn none_is_early(lags: [Lag]) -> Bool {
  every found in lags { found.length >= found.gap }
}

spec fn is_no_higher(worst: [Lag], lags: [Lag]) -> Bool {
  worst.size == lags.size and every index, found in lags { worst[index].length <= found.length }
}

// Checks every tilt that the margins were, and then searches for each contact's worst.
pub fn run(plug: Design, margins: Sweep) -> OrderSweep {
  proved require identical(margins.grid.half_angle, plug.half_angle)
  claim identical(result.waits.plug, plug)

  // A sample is out of order exactly when a contact is early there.
  claim result.out_of_order.size == margins.sampled.size
  claim every index, sample in margins.sampled {
    result.out_of_order[index]
      == any found in lag.measure(result.waits, sample.tilt) { found.is_early() }
  }

  // No contact has a lower lag than its worst, at any tilt that was checked.
  claim every sample in margins.sampled {
    is_no_higher(result.worst, lag.measure(result.waits, sample.tilt))
  }

  claim every tilt in result.refined { is_no_higher(result.worst, lag.measure(result.waits, tilt)) }

  // Each worst lag is that contact's own, at its tilt.
  claim result.worst.size == result.waits.waiting.size
  claim every index, found in result.worst { found.contact == result.waits.waiting[index] }
  claim every found in result.worst {
    found.gap == plug.order[plug.contacts[found.contact].stage].gap
  }

  claim every index, found in result.worst {
    if lag.measure(result.waits, found.tilt) returns own {
      index < own.size and identical(found, own[index])
    }
  }

  // Every tilt is in the cone.
  claim every tilt in result.refined { tilt.is_inside(plug.half_angle) }
  claim every found in result.worst { found.tilt.is_inside(plug.half_angle) }

  waits = Waits.new(plug)
  var worst = lag.measure(waits, margins.sampled[0].tilt), out_of_order = List<Bool>()
  for at, sample in margins.sampled {
    invariant worst.size == waits.waiting.size
    invariant every done in margins.sampled[..at] {
      is_no_higher(worst, lag.measure(waits, done.tilt))
    }

    invariant every found in worst { found.tilt.is_inside(plug.half_angle) }
    invariant every index, found in worst {
      if lag.measure(waits, found.tilt) returns own {
        index < own.size and identical(found, own[index])
      }
    }

    lags = lag.measure(waits, sample.tilt)
    out_of_order.push(lags.any(found => found.is_early()))
    keep_worst(edit worst, lags)
  }

  refined = margins.refined.map(reading => reading.tilt) + worst.map(start => search(waits, start))
  prove every tilt in refined { tilt.is_inside(plug.half_angle) }
  for at, tilt in refined {
    invariant worst.size == waits.waiting.size
    invariant every sample in margins.sampled {
      is_no_higher(worst, lag.measure(waits, sample.tilt))
    }

    invariant every done in refined[..at] { is_no_higher(worst, lag.measure(waits, done)) }
    invariant every found in worst { found.tilt.is_inside(plug.half_angle) }
    invariant every index, found in worst {
      if lag.measure(waits, found.tilt) returns own {
        index < own.size and identical(found, own[index])
      }
    }

    keep_worst(edit worst, lag.measure(waits, tilt))
  }

  OrderSweep { waits, out_of_order, refined, worst }
}

// Of equal lags, the one that was checked first is kept.
fn keep_worst(edit worst: List<Lag>, lags: [Lag]) {
  require worst.size == lags.size
  claim worst.size == lags.size
  claim every index, found in lags {
    identical(
      worst[index],
      if found.length < (old worst)[index].length { found } else { (old worst)[index] },
    )
  }

  for index, found in lags {
    if found.length < worst[index].length { worst[index] = found }
  }
}

// A lag is the lowest of a contact's margins over its leads.
fn search(waits: Waits, start: Lag) -> Tilt {
  claim result.is_inside(waits.plug.half_angle)

  contact = waits.plug.contacts[start.contact]
  refine.worst_tilt(waits.plug.half_angle, contact, waits.leads_for(start.contact), start.tilt)
}

// Returns the worst lag that has the least slack. A tie goes to the contact that's listed first.
pub fn OrderSweep.tightest(self) -> Lag {
  claim any index, found in @worst {
    identical(result, found)
      and (every other in @worst { found.length - found.gap <= other.length - other.gap })
      and (every earlier in @worst[..index] {
        found.length - found.gap < earlier.length - earlier.gap
      })
  }

  @worst.min_by(found => found.slack()) else panic("a signal tip waits for the shield")
}

pub fn OrderSweep.passes(self) -> Bool {
  claim result == none_is_early(@worst)

  not @tightest().is_early()
}

// The order never passes if a contact is early at a tilt that was checked.
pub proof fn nothing_early_passes(plug: Design, margins: Sweep, tilt: Tilt) {
  require plug.order.size > 0 and identical(margins.grid.half_angle, plug.half_angle)
  claim if run(plug, margins) returns swept {
    is_checked = (any sample in margins.sampled { identical(sample.tilt, tilt) })
      or (any other in swept.refined { identical(other, tilt) })
    if is_checked and swept.passes() { none_is_early(lag.measure(swept.waits, tilt)) }
  }
}
