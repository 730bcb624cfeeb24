test "a sample is three numbers, which may have spaces around them or extra places" {
  expected = Sample { pressure: 10.5, temperature: -1.2, salinity: 35.1235 }
  expect Sample.parse("10.5,-1.2,35.1235") == expected
  expect Sample.parse(" 1.05e1 , -1.20000001,\t35.123456 ") == expected
}

test "what isn't a measurement is refused" {
  expect Sample.parse(each("", "1,2", "1,2,3,4", "1 2 3")) fails :not_three_values
  bad = each("", "deep", "-999", "NaN", "inf", "1e300", "12000.001")
  expect Sample.parse("{bad},10,35") fails :bad_pressure
  expect Sample.parse("5,{bad},35") fails :bad_temperature
  expect Sample.parse("5,10,{bad}") fails :bad_salinity
}

type Column = pressure | temperature | salinity
type Shift = Int where -5 <= it <= 29
type Zeros = Int where 0 <= it <= 25

// Writes three digits times 10 to the -31. `shift` moves the decimal point, and `zeros` pads the
// end.
fn spelling(digits: Str, shift: Shift, zeros: Zeros) -> Text {
  mantissa = if shift < 0 {
    "{digits}{"0".repeat(-shift)}."
  } else {
    "0.{"0".repeat(shift)}{digits}"
  }

  exponent = if shift < 0 { shift - 31 } else { shift - 28 }
  "{mantissa}{"0".repeat(zeros)}{if exponent == 0 { "" } else { "e{exponent}" }}"
}

fn line_with(column: Column, value: Str) -> Text {
  Column.all.map(other => if other == column { "{value}" } else { "5" }).join(",")
}

test "the bad-value flag is refused in any column and any spelling" (shift: Shift, zeros: Zeros) {
  column = each(Column.all)
  flag = "{each("", " ")}-{spelling("999", shift, zeros).replace("e", each("e", "E"))}"
  sample = Sample.parse(line_with(column, flag)) catch e {
    expect e.message == "the {column.name} is flagged as bad"
    return
  }

  panic("{flag} was read as {sample}")
}

test "any other tiny number is a measurement of 0" (shift: Shift, zeros: Zeros) {
  column = each(Column.all)
  (sign, digits) = each(("", "999"), ("-", "998"), ("-", "000"), ("", "000"))
  expect Sample.parse(line_with(column, "{sign}{spelling(digits, shift, zeros)}"))
    == Sample.parse(line_with(column, "0"))
}

type Offset = Int where -200_000 <= it <= 200_000

test "the flag is any number from -9.991e-29 to -9.989e-29, and no other" (drawn: Offset) {
  offset = each(drawn, -100_001, -100_000, 100_000, 100_001)
  line = line_with(each(Column.all), "-{999_000_000 + offset}e-37")
  if offset.abs() <= 100_000 {
    expect Sample.parse(line) fails :flagged_pressure | :flagged_temperature | :flagged_salinity
  } else {
    expect Sample.parse(line) succeeds
  }
}

test "a sample reads back exactly as it was written" (sample: Sample) {
  expect Sample.parse("{sample.pressure},{sample.temperature},{sample.salinity}") == sample
}

type Level = Int where 0 <= it <= 5  // With so few, pressures often repeat.

test "a profile has the first sample that was sent at each pressure" (
  readings: List<(Level, Temperature)>,
) {
  sent = readings.map(((level, temperature)) => {
    Sample { pressure: Decibars(level), temperature, salinity: 35 }
  })

  var expected = List<Sample>()
  for level in 0..=5 {
    if sent.first_where(sample => sample.pressure == Decibars(level)) is some(first) {
      expected.push(first)
    }
  }

  if stitch(sent) is some(profile) {
    expect profile.samples == expected
    expect profile.repeats == sent.size - expected.size
  } else {
    expect sent.is_empty()
  }
}

test "a profile is written as CSV, with depth and density" {
  profile = stitch(["10000,39.9904,40", "0,24.994,35"].map(line => Sample.parse(line)))
  expect profile?.csv() == """
    pressure_dbar,depth_m,temperature_c,salinity,sigma_theta_kg_m3
    0.000,0.000,24.9940,35.0000,23.3431
    10000.000,9693.550,39.9904,40.0000,22.9302

    """
}
