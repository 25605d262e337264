// The tilts that a guide allows, and the grid of them that's sampled. Angles are in degrees.
import big

// At 90 degrees the plug would go in sideways.
pub type HalfAngle = F64 where 0.0 <= it < 90.0, "must be at least 0 and under 90 degrees"

// Every sample is kept in memory, so the grid has a limit.
pub const max_rings = 1000
pub type Rings = Int where 1 <= it <= max_rings
pub type Steps = Int where 4 <= it <= 3600

// The lean from one ring to the next.
pub type Spacing = F64 where 0.0 < it < 90.0, "must be above 0 and under 90 degrees"

// The lean of a ring that's short of the cone's edge, as a fraction of the half-angle. One that's
// any nearer to 1 only misses the edge by the noise of floats, as three thirds of a degree do.
type InnerFraction = F64 where 0.0 <= it < 0.9999999999999

pub data Tilt {
  lean: F64,    // from the guide's axis
  toward: F64,  // the side that the plug's nose leans to, from +x round to +y
}

pub fn Tilt.is_inside(self, half_angle: F64) -> Bool { 0.0 <= @lean <= half_angle }

// Ring 0 is the straight-in tilt alone. Rings 1 to `rings` have `steps` samples each. They're
// spread evenly unless there's a spacing, and either way the last is at the cone's edge.
pub data Grid { half_angle: HalfAngle, rings: Rings, steps: Steps, spacing: Spacing? = none }
  where spacing is not some(degrees) or ring_count(half_angle, degrees) == rings

// Returns a grid with as many rings as a spacing gives, or none if that's too many.
pub fn Grid.spaced(half_angle: HalfAngle, spacing: Spacing, steps: Steps) -> Grid? {
  Grid { half_angle, rings: try ring_count(half_angle, spacing), steps, spacing }
}

pub data Sample { ring: Int, step: Int, tilt: Tilt }

spec fn Grid.is_at(self, sample: Sample, ring: Int, step: Int, lean: F64) -> Bool {
  0 <= step < @steps
    and sample.ring == ring
    and sample.step == step
    and sample.tilt.lean == lean
    and identical(sample.tilt.toward, 360.0 * F64(step) / F64(@steps))
}

// The last samples are one full ring at the cone's edge, evenly spaced.
spec fn Grid.ends_with_edge_ring(self, samples: [Sample]) -> Bool {
  start = samples.size - @steps
  start >= 0
    and every i in start..samples.size { @is_at(samples[i], @rings, i - start, @half_angle) }
}

// No ring index and step appear twice.
spec fn has_no_repeats(samples: [Sample]) -> Bool {
  every i in 0..samples.size {
    every j in 0..i {
      samples[i].ring != samples[j].ring or samples[i].step != samples[j].step
    }
  }
}

// Returns every sample, ring by ring from the inside out.
pub fn Grid.samples(self) -> List<Sample> {
  // Every sampled tilt lies inside the cone.
  claim every sample in result { 0.0 <= sample.tilt.lean <= @half_angle }

  // The first is straight in.
  claim result.size == 1 + @rings * @steps
  claim result[0].ring == 0 and result[0].tilt.lean == 0.0

  claim @ends_with_edge_ring(result)
  claim has_no_repeats(result)

  var samples: List<Sample> = [Sample { ring: 0, step: 0, tilt: Tilt { lean: 0.0, toward: 0.0 } }]
  for ring in 1..@rings + 1 {
    lean = @lean_of(ring)
    spec start = samples.size
    for step in 0..@steps {
      // Each new sample comes after all the others, so it repeats none of them.
      invariant every sample in samples {
        sample.ring < ring or (sample.ring == ring and sample.step < step)
      }

      invariant every i in start..samples.size { @is_at(samples[i], ring, i - start, lean) }

      toward = 360.0 * F64(step) / F64(@steps)
      samples.push(Sample { ring, step, tilt: Tilt { lean, toward } })
    }
  }

  samples
}

fn Grid.lean_of(self, ring: Rings) -> F64 {
  require ring <= @rings
  claim 0.0 <= result <= @half_angle
  claim if ring == @rings { result == @half_angle }

  if @spacing is some(spacing) {
    fraction = inner_fraction(@half_angle, spacing, ring) else return @half_angle
    return @half_angle * fraction
  }

  // Dividing first makes the edge's fraction exactly 1, so rounding can't push it out of the cone.
  @half_angle * (F64(ring) / F64(@rings))
}

// Returns how many rings a spacing gives, or none if that's too many. The last is always at the
// cone's edge, even if no multiple of the spacing is.
pub fn ring_count(half_angle: HalfAngle, spacing: Spacing) -> Rings? {
  // The rings stop at the first that reaches the edge, so none is lost and the edge has just one.
  claim if result is some(last) {
    inner_fraction(half_angle, spacing, last) is none
      and every ring in 1..last { inner_fraction(half_angle, spacing, ring) is not none }
  }

  claim if result is none { inner_fraction(half_angle, spacing, 1000) is not none }

  for ring in 1..max_rings + 1 {
    if inner_fraction(half_angle, spacing, ring) is none { return ring }
  }

  none
}

// Returns where `ring` times the spacing lies in the cone, or none if it reaches the edge.
//
// This divides the decimals that the user wrote, and rounds only once. So it gives the very same
// float as any other grid that has a ring there, and a depth can't round another way.
fn inner_fraction(half_angle: HalfAngle, spacing: Spacing, ring: Rings) -> InnerFraction? {
  (lean_digits, lean_exponent) = spacing.decimal_digits() else panic("a spacing is finite")
  (edge_digits, edge_exponent) = half_angle.decimal_digits() else panic("a half-angle is finite")
  unit = min(lean_exponent, edge_exponent)
  lean = scaled(lean_digits, lean_exponent - unit).mul_int(ring)
  edge = scaled(edge_digits, edge_exponent - unit)

  // There's no quotient if the cone has no angle, or next to none.
  InnerFraction.of(try lean.divide_to_float(edge))
}

fn scaled(digits: Int, zeros: Size) -> big.Integer {
  big.Integer.from_int(10).pow(zeros).mul_int(digits)
}
