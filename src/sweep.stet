// Measures a design over its whole cone, and finds the worst tilt.
import ./cone { Grid, Rings, Sample, Steps }
import ./design { Design }
import ./touch { Reading }

pub type Sweep {
  pub readonly grid: Grid,
  pub readonly samples: List<Sample>,
  pub readonly sampled: List<Reading>,  // one for each sample
}
  claim @sampled.size == @samples.size and @samples.size > 0

pub fn run(plug: Design, rings: Rings, steps: Steps) -> Sweep {
  // The design's own cone is swept, and each reading is of its sample's tilt.
  claim identical(result.grid, Grid { half_angle: plug.half_angle, rings, steps })
  claim identical(result.samples, result.grid.samples())
  claim every index, sample in result.samples { identical(result.sampled[index].tilt, sample.tilt) }

  grid = Grid { half_angle: plug.half_angle, rings, steps }
  samples = grid.samples()
  sampled = samples.map(sample => touch.measure(plug, sample.tilt))
  Sweep { grid, samples, sampled }
}

// Returns the reading with the smallest margin. A tie goes to the earliest.
pub fn worst_of(readings: [Reading]) -> Reading {
  require readings.size > 0
  claim every reading in readings { result.margin() <= reading.margin() }
  claim any reading in readings { identical(result, reading) }

  readings.min_by(reading => reading.margin()) else panic("there's a reading")
}

pub fn Sweep.worst(self) -> Reading { worst_of(@sampled) }

// Returns the reading at which one contact has its smallest margin.
pub fn Sweep.worst_for(self, contact: Int) -> Reading {
  @sampled.min_by(reading => reading.margin_of(contact)) else panic("there's a sample")
}

pub fn Sweep.passes(self) -> Bool {
  // A design passes exactly when no tip touched before the shield, at any tilt that was measured.
  claim result == every reading in @sampled {
    every tip in reading.tips { reading.shield <= tip }
  }

  not @worst().is_failing()
}
