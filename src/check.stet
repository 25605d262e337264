// Runs every check on a design, and keeps what the report and the views need.
import ./cone { Rings, Steps }
import ./design { Design }
import ./sweep { Sweep }

pub type Check {
  pub readonly plug: Design,
  pub readonly signals: Design,  // the plug with just its signal tips
  pub readonly margins: Sweep,   // of `signals`
}

pub fn run(plug: Design, rings: Rings, steps: Steps) -> Check {
  claim identical(result.plug, plug) and identical(result.signals, plug.signals())
  claim identical(result.margins, sweep.run(result.signals, rings, steps))

  signals = plug.signals()
  Check { plug, signals, margins: sweep.run(signals, rings, steps) }
}

pub fn Check.passes(self) -> Bool { @margins.passes() }
