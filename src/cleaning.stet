// Leaves out the samples of a raw cast that aren't part of its steady way down.
import ./profiles { Profile, Sample }
import ./seawater { Decibars, Density }

pub type Step = bad | air | upcast | soak | heave | spike

pub data LeftOut { step: Step, count: Int }

// `left_out` has every step, in order.
pub data Cleaned { profile: Profile, left_out: List<LeftOut> }

// `lines` are in the order that they were sent, with none for each that has a bad value. Returns
// none if no sample is kept.
pub fn clean(lines: [Sample?]) -> Cleaned? {
  measured = lines.filter_map(line => line)
  in_water = measured.filter(sample => sample.is_in_water())
  downcast = in_water[..upcast_start(in_water)]
  soaked = downcast[soak_end(downcast)..]
  descending = without_heave(soaked)
  kept = without_spikes(descending)
  if kept.is_empty() { return none }

  left_out: List<LeftOut> = [
    LeftOut { step: :bad, count: lines.size - measured.size },
    LeftOut { step: :air, count: measured.size - in_water.size },
    LeftOut { step: :upcast, count: in_water.size - downcast.size },
    LeftOut { step: :soak, count: downcast.size - soaked.size },
    LeftOut { step: :heave, count: soaked.size - descending.size },
    LeftOut { step: :spike, count: descending.size - kept.size },
  ]
  Cleaned { profile: Profile.of(kept), left_out }
}

// Returns the position after the first sample at the greatest pressure.
fn upcast_start(samples: [Sample]) -> Size {
  deepest = samples.find_max_by(sample => sample.pressure.units) else return 0
  deepest + 1
}

const deepest_soak: Decibars = 30
const least_rise: Decibars = 3

// An instrument is left to soak a little way down, and is then raised before the cast begins.
// Returns the position of the top of that rise, or 0 if there's none.
fn soak_end(samples: [Sample]) -> Size {
  var deepest: Size = 0, top: Size? = none
  for at, sample in samples {
    if sample.pressure > deepest_soak { break }
    if sample.pressure > samples[deepest].pressure { deepest = at }
    if samples[deepest].pressure - sample.pressure < least_rise { continue }
    if top is some(other) and samples[other].pressure < sample.pressure { continue }
    top = at
  }

  top else 0
}

// Keeps each sample that's deeper than all before it.
fn without_heave(samples: [Sample]) -> List<Sample> {
  var kept = List<Sample>()
  for sample in samples {
    if kept.last() is some(deepest) and sample.pressure <= deepest.pressure { continue }
    kept.push(sample)
  }

  kept
}

// A sample is compared with both of its neighbors, even if they're spikes too.
fn without_spikes(samples: [Sample]) -> List<Sample> {
  densities = samples.map(sample => sample.density())
  var kept = List<Sample>()
  for at, sample in samples {
    is_inner = 0 < at < samples.size - 1
    if is_inner and is_spike(densities[at - 1], densities[at], densities[at + 1]) { continue }
    kept.push(sample)
  }

  kept
}

const least_spike: Density = 0.02

fn is_spike(above: Density, density: Density, below: Density) -> Bool {
  density - max(above, below) >= least_spike or min(above, below) - density >= least_spike
}
