test "the formulas give UNESCO's check values" {
  expect surface_density(0.0, 5.0).to_fixed(5) == "999.96675"
  expect surface_density(35.0, 5.0).to_fixed(5) == "1027.67547"
  expect surface_density(35.0, 25.0).to_fixed(5) == "1023.34306"
  expect (lapse_rate(40.0, 40.0, 10_000.0) * 1e4).to_fixed(6) == "3.255976"
  expect potential_temperature(40.0, 40.0, 10_000.0).to_fixed(4) == "36.8907"
}

test "sigma-theta takes today's temperature scale, and undoes the warming by pressure" {
  expect sigma_theta(0, 24.994, 35) == 23.3431  // This is 25 degrees on the old scale.
  expect sigma_theta(10_000, 39.9904, 40) == 22.9302
}

test "every reading in range has a density" (p: Pressure, t: Temperature, s: Salinity) {
  expect -11 < sigma_theta(p, t, s) < 42
}

test "depth is a little less than pressure" {
  expect depth(0) == 0
  expect depth(100) == 99.123
  expect depth(10_000) == 9693.55
  expect depth(-1) == -0.991
}
