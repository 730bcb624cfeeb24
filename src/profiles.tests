test "a sample is three numbers, which may have spaces around them or extra places" {
  expected = Sample { pressure: 10.5, temperature: -1.2, salinity: 35.1235 }
  expect Sample.parse("10.5,-1.2,35.1235") == expected
  expect Sample.parse(" 1.05e1 , -1.20000001,\t35.123456 ") == expected
}

test "what isn't a measurement is refused" {
  expect Sample.parse(each("", "1,2", "1,2,3,4", "1 2 3")) fails :not_three_values
  bad = each("", "deep", "-999", "NaN", "inf", "1e300", "12000.001")
  expect Sample.parse("{bad},10,35") fails :bad_pressure
  expect Sample.parse("5,{bad},35") fails :bad_temperature
  expect Sample.parse("5,10,{bad}") fails :bad_salinity
}

test "a sample reads back exactly as it was written" (sample: Sample) {
  expect Sample.parse("{sample.pressure},{sample.temperature},{sample.salinity}") == sample
}

type Level = Int where 0 <= it <= 5  // With so few, pressures often repeat.

test "a profile has the first sample that was sent at each pressure" (
  readings: List<(Level, Temperature)>,
) {
  sent = readings.map(((level, temperature)) => {
    Sample { pressure: Decibars(level), temperature, salinity: 35 }
  })

  var expected = List<Sample>()
  for level in 0..=5 {
    if sent.first_where(sample => sample.pressure == Decibars(level)) is some(first) {
      expected.push(first)
    }
  }

  if stitch(sent) is some(profile) {
    expect profile.samples == expected
    expect profile.left_out == sent.size - expected.size
  } else {
    expect sent.is_empty()
  }
}

test "a profile is written as CSV, with depth and density" {
  profile = stitch(["10000,39.9904,40", "0,24.994,35"].map(line => Sample.parse(line)))
  expect profile?.csv() == """
    pressure_dbar,depth_m,temperature_c,salinity,sigma_theta_kg_m3
    0.000,0.000,24.9940,35.0000,23.3431
    10000.000,9693.550,39.9904,40.0000,22.9302

    """
}
