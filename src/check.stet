// Runs every check on a design, and keeps what the report and the views need.
import ./cone { Grid }
import ./design { Design }
import ./order { OrderSweep }
import ./sweep { Sweep }
import ./touch { Reading }

pub type Check {
  pub readonly plug: Design,
  pub readonly signals: Design,    // the plug with just its signal tips
  pub readonly margins: Sweep,     // of `signals`
  pub readonly worst: Reading,     // of `margins`, kept because finding it reads every sample
  pub readonly lags: OrderSweep?,  // none if the plug has no order
}
  claim identical(@worst, @margins.worst())
  claim if @lags is some(lags) { identical(lags.waits.plug, @plug) }

pub fn run(plug: Design, grid: Grid) -> Check {
  proved require identical(grid.half_angle, plug.half_angle)
  claim identical(result.plug, plug) and identical(result.signals, plug.signals())
  claim identical(result.margins, sweep.run(result.signals, grid))

  // An order is never skipped, and it's checked on the whole plug.
  claim (result.lags is none) == plug.order.is_empty()
  claim if result.lags is some(lags) { identical(lags, order.run(plug, result.margins)) }

  signals = plug.signals()
  margins = sweep.run(signals, grid)
  lags: OrderSweep? = if plug.order.is_empty() { none } else { order.run(plug, margins) }
  Check { plug, signals, margins, worst: margins.worst(), lags }
}

pub fn Check.passes(self) -> Bool {
  claim result == (@margins.passes() and (if @lags is some(lags) { lags.passes() } else { true }))

  not @worst.is_failing() and (@lags?.passes() else true)
}
