test "rings are evenly spaced, from straight in out to the edge" {
  samples = Grid { half_angle: 6.0, rings: 2, steps: 4 }.samples()
  expect samples.map(sample => (sample.ring, sample.step, sample.tilt.lean, sample.tilt.toward))
    == [
      (0, 0, 0.0, 0.0),
      (1, 0, 3.0, 0.0),
      (1, 1, 3.0, 90.0),
      (1, 2, 3.0, 180.0),
      (1, 3, 3.0, 270.0),
      (2, 0, 6.0, 0.0),
      (2, 1, 6.0, 90.0),
      (2, 2, 6.0, 180.0),
      (2, 3, 6.0, 270.0),
    ]
}

test "rounding doesn't move the last ring off the cone's edge" {
  // 0.1 * 3 / 3 is more than 0.1.
  grid = Grid { half_angle: each(0.0, 0.1, 7.3, 89.999), rings: each(1, 3, 49), steps: 5 }
  samples = grid.samples()
  expect samples.all(sample => sample.tilt.is_inside(grid.half_angle))
  expect samples.last_items(5).all(sample => sample.tilt.lean == grid.half_angle)
}
