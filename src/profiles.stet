// Samples, and the profile that they're stitched into.
import ./seawater { Decibars, Density, Meters, Pressure, Reading, Salinity, Temperature }

pub data Sample { pressure: Pressure, temperature: Temperature, salinity: Salinity }

pub table SampleError | message: Str {
  not_three_values    | "expected pressure, temperature and salinity, with commas between them"
  bad_pressure        | "the pressure isn't a number from -20 to 12000"
  bad_temperature     | "the temperature isn't a number from -5 to 45"
  bad_salinity        | "the salinity isn't a number from 0 to 50"
  flagged_pressure    | "the pressure is flagged as bad"
  flagged_temperature | "the temperature is flagged as bad"
  flagged_salinity    | "the salinity is flagged as bad"
}

spec fn reads_as_flag(column: Str) -> Bool {
  column.trim().to_float() is some(number) and -9.991e-29 <= number <= -9.989e-29
}

// Reads a line such as "10.5,18.2031,35.1200".
pub fn Sample.parse(line: Str) -> Sample {
  // Sea-Bird's flag for a bad value is never taken for a measurement, and nothing else is taken for
  // the flag.
  claim if succeeds {
    every column in line.split(',').list() { not reads_as_flag(column) }
  }

  claim if fails SampleError.flagged_pressure
      or fails SampleError.flagged_temperature
      or fails SampleError.flagged_salinity {
    any column in line.split(',').list() { reads_as_flag(column) }
  }

  [pressure, temperature, salinity] = line.split(',').list() else fail SampleError.not_three_values
  Sample {
    pressure: parse_pressure(pressure) else fail SampleError.bad_pressure,
    temperature: parse_temperature(temperature) else fail SampleError.bad_temperature,
    salinity: parse_salinity(salinity) else fail SampleError.bad_salinity,
  }
}

fn parse_pressure(text: Str) -> Pressure? {
  Pressure.of(try parse_rounded<Decibars>(text, :flagged_pressure))
}

fn parse_temperature(text: Str) -> Temperature? {
  Temperature.of(try parse_rounded<Reading>(text, :flagged_temperature))
}

fn parse_salinity(text: Str) -> Salinity? {
  Salinity.of(try parse_rounded<Reading>(text, :flagged_salinity))
}

// The flag is -9.990e-29, but a 32-bit float can only hold a number near that.
fn is_bad_value_flag(number: F64) -> Bool { -9.991e-29 <= number <= -9.989e-29 }

// Software often prints more places than an instrument can measure, so those are rounded off. That
// would turn the flag into 0, so it's looked for first.
fn parse_rounded<D: Decimal>(text: Str, if_flagged: SampleError) -> D? {
  number = try text.trim().to_float()
  if is_bad_value_flag(number) { fail if_flagged }
  D.from_float(number, :half_even)
}

pub fn Sample.depth(self) -> Meters { seawater.depth(@pressure) }
pub fn Sample.density(self) -> Density { seawater.sigma_theta(@pressure, @temperature, @salinity) }

pub spec fn is_air(sample: Sample) -> Bool { sample.pressure < 1 and sample.salinity < 2 }

pub fn Sample.is_in_water(self) -> Bool {
  claim result == not is_air(self)

  @pressure >= 1 or @salinity >= 2
}

// `repeats` counts the samples that were dropped for having the same pressure as an earlier one.
pub type Profile { pub readonly samples: List<Sample>, pub readonly repeats: Int }
  claim @samples.size > 0
  claim is_descending(@samples)

// Each sample is deeper than all before it.
pub spec fn is_descending(samples: [Sample]) -> Bool {
  every j in 0..samples.size {
    every i in 0..j { samples[i].pressure < samples[j].pressure }
  }
}

pub fn Profile.of(take samples: List<Sample>) -> Profile {
  proved require samples.size > 0, is_descending(samples)

  Profile { samples, repeats: 0 }
}

// Puts the samples in order, and keeps the first that was sent at each pressure.
pub fn stitch(sent: [Sample]) -> Profile? {
  claim (result is none) == sent.is_empty()

  // No sample is made up, and no pressure is lost.
  claim if result is some(profile) {
    every sample in profile.samples { sent.has(sample) }
  }

  claim if result is some(profile) {
    every sample in sent {
      profile.samples.any(kept => kept.pressure == sample.pressure)
    }
  }

  // At a repeated pressure, the one that's kept is the first.
  claim if result is some(profile) {
    every kept in profile.samples {
      sent.first_where(sample => sample.pressure == kept.pressure) == kept
    }
  }

  claim if result is some(profile) { profile.samples.size + profile.repeats == sent.size }

  if sent.is_empty() { return none }
  var samples = sent.sorted_by(sample => sample.pressure.units)
  samples.dedup_by(sample => sample.pressure.units)
  Profile { repeats: sent.size - samples.size, samples }
}

pub fn Profile.top(self) -> Sample { @samples[0] }
pub fn Profile.bottom(self) -> Sample { @samples[@samples.size - 1] }

pub fn Profile.csv(self) -> Text {
  var csv = "pressure_dbar,depth_m,temperature_c,salinity,sigma_theta_kg_m3\n"
  for sample in @samples {
    csv.add("{sample.pressure},{sample.depth()},{sample.temperature},{sample.salinity},")
    csv.add("{sample.density()}\n")
  }

  csv
}
