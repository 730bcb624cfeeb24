// Works out depth and density from what a CTD instrument measures.

// These ranges are a little wider than any ocean's, so a value outside them, such as the fill
// value -999, isn't a measurement. An instrument that's still on deck may read below 0 dbar.
pub type Decibars = Decimal(3)
pub type Pressure = Decibars where -20 <= it <= 12_000
pub type Reading = Decimal(4)
pub type Temperature = Reading where -5 <= it <= 45  // degrees Celsius, on the ITS-90 scale
pub type Salinity = Reading where 0 <= it <= 50      // practical salinity

pub type Meters = Decimal(3)
pub type Density = Decimal(4)  // kg/m3

// Saunders (1981) at 45 degrees of latitude: 0.991455 p - 0.00000221 p^2. At any other latitude,
// the true depth is within 0.3% of this.
pub fn depth(pressure: Pressure) -> Meters {
  millibars = pressure.units
  Meters.units((99_145_500_000 * millibars - 221 * millibars * millibars) / 100_000_000_000)
}

pub proof fn depth_grows_with_pressure(upper: Pressure, lower: Pressure) {
  require upper <= lower
  claim depth(upper) <= depth(lower)
}

// The density that the water would have at the surface, less 1000 kg/m3. Density in place is no use
// for finding a mixed layer, since pressure alone adds 0.03 kg/m3 every 7 m.
pub fn sigma_theta(pressure: Pressure, temperature: Temperature, salinity: Salinity) -> Density {
  temperature_68 = F64(temperature) * 1.00024  // The formulas use the scale of 1968.
  theta = potential_temperature(F64(salinity), temperature_68, F64(pressure))
  Density.from_float(surface_density(F64(salinity), theta) - 1000.0, :half_even)
    else panic("the density is finite for every reading in range")
}

// The formulas below are EOS-80, from UNESCO Technical Papers in Marine Science 44 (1983), where s
// is salinity, t is temperature and p is pressure.
fn surface_density(s: F64, t: F64) -> F64 {
  pure_water =
    polynomial(t, [999.842594, 6.793952e-2, -9.095290e-3, 1.001685e-4, -1.120083e-6, 6.536332e-9])
  pure_water
    + s * polynomial(t, [8.24493e-1, -4.0899e-3, 7.6438e-5, -8.2467e-7, 5.3875e-9])
    + s * s.sqrt() * polynomial(t, [-5.72466e-3, 1.0227e-4, -1.6546e-6])
    + s * s * 4.8314e-4
}

// Follows the lapse rate up to the surface, in one Runge-Kutta step.
fn potential_temperature(s: F64, t: F64, p: F64) -> F64 {
  k1 = -p * lapse_rate(s, t, p)
  k2 = -p * lapse_rate(s, t + k1 / 2.0, p / 2.0)
  k3 = -p * lapse_rate(s, t + k2 / 2.0, p / 2.0)
  k4 = -p * lapse_rate(s, t + k3, 0.0)
  t + (k1 + 2.0 * k2 + 2.0 * k3 + k4) / 6.0
}

// How much the water warms as it's compressed, in degrees for each decibar.
fn lapse_rate(s: F64, t: F64, p: F64) -> F64 {
  polynomial(t, [3.5803e-5, 8.5258e-6, -6.836e-8, 6.6228e-10])
    + (s - 35.0) * polynomial(t, [1.8932e-6, -4.2393e-8])
    + p * polynomial(t, [1.8741e-8, -6.7795e-10, 8.733e-12, -5.4481e-14])
    + p * (s - 35.0) * polynomial(t, [-1.1351e-10, 2.7759e-12])
    + p * p * polynomial(t, [-4.6206e-13, 1.8676e-14, -2.1687e-16])
}

// The constant term comes first.
fn polynomial(x: F64, coefficients: [F64]) -> F64 {
  var total = 0.0
  for coefficient in reverse coefficients { total = total * x + coefficient }
  total
}
