// Leaves out the samples of a raw cast that aren't part of its steady way down.
import ./profiles { Profile, Sample, is_air, is_descending }
import ./seawater { Decibars, Density }

pub type Step = bad | air | upcast | soak | heave | spike

pub data LeftOut { step: Step, count: Int }

// `left_out` has every step, in order.
pub data Cleaned { profile: Profile, left_out: List<LeftOut> }

pub spec fn Cleaned.line_count(self) -> Int {
  @profile.samples.size + @left_out.sum(left_out => left_out.count)
}

// `measured` is in the order that it was sent, and `bad` counts the lines that had a bad value.
// Returns none if no sample is kept.
pub fn clean(measured: [Sample], bad: Size) -> Cleaned? {
  claim (result is none) == every sent in measured { is_air(sent) }

  // A line is kept unchanged, or else it's counted once.
  claim if result is some(cleaned) {
    every sample in cleaned.profile.samples { measured.has(sample) and not is_air(sample) }
  }

  claim if result is some(cleaned) { cleaned.line_count() == measured.size + bad }
  claim if result is some(cleaned) {
    cleaned.left_out.size == Step.all.size and every at, left_out in cleaned.left_out {
      Int(left_out.step) == at and left_out.count >= 0
    }
  }

  // Nobody loses the bottom of a cast to cleaning.
  claim if result is some(cleaned) {
    every sent in measured {
      if not is_air(sent) { sent.pressure <= cleaned.profile.bottom().pressure }
    }
  }

  in_water = measured.filter(sample => sample.is_in_water())
  downcast = in_water[..upcast_start(in_water)]
  soaked = downcast[soak_end(downcast)..]
  descending = without_heave(soaked)
  kept = without_spikes(descending)
  if kept.is_empty() { return none }

  // The first sample at the greatest pressure ends the downcast, and no later step leaves it out.
  spec bottom = downcast[downcast.size - 1]

  // A soak ends no later than that sample, and no earlier one is as deep.
  prove soaked[soaked.size - 1] == bottom and is_deepest_yet(soaked, soaked.size - 1)
  prove descending[descending.size - 1] == bottom  // So it isn't heave.
  prove kept.has(bottom)                           // The last sample is never a spike.

  left_out: List<LeftOut> = [
    LeftOut { step: :bad, count: bad },
    LeftOut { step: :air, count: measured.size - in_water.size },
    LeftOut { step: :upcast, count: in_water.size - downcast.size },
    LeftOut { step: :soak, count: downcast.size - soaked.size },
    LeftOut { step: :heave, count: soaked.size - descending.size },
    LeftOut { step: :spike, count: descending.size - kept.size },
  ]
  Cleaned { profile: Profile.of(kept), left_out }
}

// Returns the position after the first sample at the greatest pressure.
fn upcast_start(samples: [Sample]) -> Size {
  claim result <= samples.size and (result == 0) == samples.is_empty()
  claim every sample in samples { sample.pressure <= samples[result - 1].pressure }
  claim every i in 0..result - 1 { samples[i].pressure < samples[result - 1].pressure }

  deepest = samples.find_max_by(sample => sample.pressure.units) else return 0
  deepest + 1
}

const deepest_soak: Decibars = 30
const least_rise: Decibars = 3

spec fn has_risen(samples: [Sample], at: Int) -> Bool {
  0 <= at < samples.size
    and (every i in 0..=at { samples[i].pressure <= 30 })
    and any i in 0..at { samples[i].pressure - samples[at].pressure >= 3 }
}

// An instrument is left to soak a little way down, and is then raised before the cast begins.
// Returns the position of the top of that rise, or 0 if there's none.
fn soak_end(samples: [Sample]) -> Size {
  claim result == 0 or has_risen(samples, result)
  claim every i in 0..samples.size {
    if has_risen(samples, i) {
      result > 0
        and (samples[result].pressure < samples[i].pressure
          or (samples[result].pressure == samples[i].pressure and i <= result))
    }
  }

  var deepest: Size = 0, top: Size? = none
  for at, sample in samples {
    if sample.pressure > deepest_soak { break }
    if sample.pressure > samples[deepest].pressure { deepest = at }
    if samples[deepest].pressure - sample.pressure < least_rise { continue }
    if top is some(other) and samples[other].pressure < sample.pressure { continue }
    top = at
  }

  top else 0
}

spec fn is_deepest_yet(samples: [Sample], at: Int) -> Bool {
  0 <= at < samples.size and every i in 0..at { samples[i].pressure < samples[at].pressure }
}

fn without_heave(samples: [Sample]) -> List<Sample> {
  claim is_descending(result) and result.size <= samples.size
  claim every at, sample in samples {
    if is_deepest_yet(samples, at) { result.has(sample) }
  }

  claim every sample in result {
    any at in 0..samples.size { samples[at] == sample and is_deepest_yet(samples, at) }
  }

  var kept = List<Sample>()
  for sample in samples {
    if kept.last() is some(deepest) and sample.pressure <= deepest.pressure { continue }
    kept.push(sample)
  }

  kept
}

spec fn stands_out(samples: [Sample], at: Int) -> Bool {
  if not (0 < at < samples.size - 1) { return false }
  from_above = samples[at].density().units - samples[at - 1].density().units
  from_below = samples[at].density().units - samples[at + 1].density().units
  (from_above >= 200 and from_below >= 200) or (from_above <= -200 and from_below <= -200)
}

// A sample is compared with both of its neighbors, even if they're spikes too.
fn without_spikes(samples: [Sample]) -> List<Sample> {
  proved require is_descending(samples)
  claim is_descending(result) and result.size <= samples.size
  claim every at, sample in samples { result.has(sample) == not stands_out(samples, at) }
  claim every sample in result { samples.has(sample) }

  densities = samples.map(sample => sample.density())
  var kept = List<Sample>()
  for at, sample in samples {
    is_inner = 0 < at < samples.size - 1
    if is_inner and is_spike(densities[at - 1], densities[at], densities[at + 1]) { continue }
    kept.push(sample)
  }

  kept
}

const least_spike: Density = 0.02

fn is_spike(above: Density, density: Density, below: Density) -> Bool {
  density - max(above, below) >= least_spike or min(above, below) - density >= least_spike
}
