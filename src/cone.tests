test "rings are evenly spaced, from straight in out to the edge" {
  samples = Grid { half_angle: 6.0, rings: 2, steps: 4 }.samples()
  expect samples.map(sample => (sample.ring, sample.step, sample.tilt.lean, sample.tilt.toward))
    == [
      (0, 0, 0.0, 0.0),
      (1, 0, 3.0, 0.0),
      (1, 1, 3.0, 90.0),
      (1, 2, 3.0, 180.0),
      (1, 3, 3.0, 270.0),
      (2, 0, 6.0, 0.0),
      (2, 1, 6.0, 90.0),
      (2, 2, 6.0, 180.0),
      (2, 3, 6.0, 270.0),
    ]
}

test "rounding doesn't move the last ring off the cone's edge" {
  // 0.1 * 3 / 3 is more than 0.1.
  grid = Grid { half_angle: each(0.0, 0.1, 7.3, 89.999), rings: each(1, 3, 49), steps: 5 }
  samples = grid.samples()
  expect samples.all(sample => sample.tilt.is_inside(grid.half_angle))
  expect samples.last_items(5).all(sample => sample.tilt.lean == grid.half_angle)
}

// Returns the lean of each ring from ring 1, or none if the spacing is refused.
fn spaced_leans(half_angle: HalfAngle, spacing: Spacing) -> List<F64>? {
  samples = (try Grid.spaced(half_angle, spacing, 4)).samples()
  samples[1..].filter(sample => sample.step == 0).map(sample => sample.tilt.lean)
}

test "spaced rings lean by each multiple of the spacing, and end at the edge" {
  expect spaced_leans(6.0, 1.5) == [1.5, 3.0, 4.5, 6.0]
  expect spaced_leans(8.0, 3.0) == [3.0, 6.0, 8.0]
  expect spaced_leans(1.0, 0.9999999999) == [0.9999999999, 1.0]
}

test "a cone that's no wider than the spacing has just its edge ring" {
  half_angle = each(0.0, 5e-324, 2.0, 5.0)
  expect spaced_leans(half_angle, each(5.0, 89.999)) == [half_angle]
}

test "rounding neither loses a ring nor adds one" {
  // In floats, 0.3 / 0.1 is under 3, and 2.1 / 0.3 is over 7.
  expect ring_count(0.3, 0.1) == 3 and ring_count(2.1, 0.3) == 7
  expect ring_count(0.1 + 0.2, 0.1) == 3 and ring_count(1.0, 1.0 / 3.0) == 3
}

test "the edge ring counts toward the limit" {
  expect ring_count(5.0, 0.005) == 1000 and ring_count(4.999, 0.005) == 1000
  expect ring_count(5.001, 0.005) is none and ring_count(89.0, 5e-324) is none
}

// The model counts in whole thousandths of a degree.
type Thousandths = Int where 1 <= it < 90_000

fn degrees(thousandths: Int) -> F64 { F64(thousandths) / 1000.0 }

test "spaced rings match a model in whole numbers" (edge: Thousandths, spacing: Thousandths) {
  var expected = List<Int>()
  for lean in spacing..edge by spacing { expected.push(lean) }
  expected.push(edge)

  leans = spaced_leans(degrees(edge), degrees(spacing)) else {
    expect expected.size > 1000
    return
  }

  expect leans.size == expected.size and leans.size <= 1000
  for index, lean in leans { expect (lean - degrees(expected[index])).abs() < 1e-13 }
}

test "a lean is the same float, whichever grid has it" (edge: Thousandths, spacing: Thousandths) {
  half_angle = degrees(edge)
  leans = spaced_leans(half_angle, degrees(spacing)) else return
  for index, lean in leans {
    thousandths = min((index + 1) * spacing, edge)
    expect Grid.spaced(half_angle, degrees(thousandths), 4)?.lean_of(1) == lean

    // This is the coarsest even grid that has a ring there.
    apart = thousandths.gcd(edge)
    if Rings.of(edge / apart) is some(rings) {
      expect Grid { half_angle, rings, steps: 4 }.lean_of(thousandths / apart) == lean
    }
  }
}

test "any spacing is refused or has rings that rise to the edge" (
  half_angle: HalfAngle,
  spacing: Spacing,
) {
  leans = spaced_leans(half_angle, spacing) else {
    expect half_angle / spacing > 900.0  // The very smallest floats are far from their decimals.
    return
  }

  expect leans.is_sorted() and leans[0] >= 0.0 and leans.last() == half_angle
}
