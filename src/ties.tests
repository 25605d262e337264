fn exact(depth: F64) -> Arrival { Arrival { depth, error: 0.0 } }

test "a tie is a picometer wide, or as wide as the floats' error" {
  (excess, expected) = each((-2e-9, Timing.early), (-0.5e-9, :tied), (0.5e-9, :tied), (2e-9, :late))
  expect timing(exact(5.25 + excess), exact(5.0), gap: 0.25) == expected

  tip = Arrival { depth: 5.0 + excess, error: 1.5e-9 }
  expect timing(tip, Arrival { depth: 5.0, error: 1.5e-9 }) == :tied
}

test settled {
  4.999999, 5, :tied  => 5
  5.000001, 5, :tied  => 5
  5.000002, 5, :tied  => 5.000002
  5, 5, :early        => 4.999999
  4.999999, 5, :early => 4.999999
  5, 5, :late         => 5
  5.000001, 5, :late  => 5.000001
}

test are_level {
  5.0000004, 4.9999996       => true
  5.0000004999, 5.0000005001 => true
  5.000000495, 5.000000505   => false
}
