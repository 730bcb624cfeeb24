// Finds the bottom of the mixed layer in a profile.
import ./profiles { Profile, Sample }
import ./seawater { Decibars, Density, Pressure }

pub type Threshold = Density where it > 0

// The near-surface sample is the deepest one in the water whose pressure is at most `near_surface`.
// That skips the top few meters, which the ship stirs and the sun warms.
pub data Criterion { threshold: Threshold, near_surface: Pressure }

pub type MixedLayer =
  | found(base: Sample, reference: Sample)  // The mixed-layer depth is the base's.
  | not_reached(reference: Sample)          // The cast ends before the water is dense enough.
  | starts_too_deep
  | only_air  // There are samples near the surface, but none is in the water.

pub spec fn is_air(sample: Sample) -> Bool { sample.pressure < 1 and sample.salinity < 2 }

spec fn is_reference(profile: Profile, criterion: Criterion, reference: Sample) -> Bool {
  profile.samples.has(reference)
    and reference.pressure <= criterion.near_surface
    and not is_air(reference)
    and every sample in profile.samples {
      sample.pressure <= reference.pressure
        or sample.pressure > criterion.near_surface
        or is_air(sample)
    }
}

spec fn is_past(sample: Sample, reference: Sample, criterion: Criterion) -> Bool {
  sample.pressure > reference.pressure
    and not is_air(sample)
    and sample.density().units >= reference.density().units + criterion.threshold.units
}

pub fn find(profile: Profile, criterion: Criterion) -> MixedLayer {
  claim match result {
    :found(base, reference) => is_reference(profile, criterion, reference)
      and profile.samples.has(base)
      and is_past(base, reference, criterion)
      and every sample in profile.samples {
        if sample.pressure < base.pressure { not is_past(sample, reference, criterion) }
      }
    :not_reached(reference) => is_reference(profile, criterion, reference)
      and every sample in profile.samples { not is_past(sample, reference, criterion) }
    :starts_too_deep => every sample in profile.samples { sample.pressure > criterion.near_surface }
    :only_air => profile.top().pressure <= criterion.near_surface
      and every sample in profile.samples {
        sample.pressure > criterion.near_surface or is_air(sample)
      }
  }

  // Whatever the criterion, nobody is given a depth that the instrument didn't pass through.
  claim if result is :found(base, _) {
    profile.top().depth() <= base.depth() <= profile.bottom().depth()
  }

  // Nor one that's measured from a reading in the air, or at one.
  claim if result is :found(base, reference) { not is_air(reference) and not is_air(base) }

  samples = profile.samples
  if profile.top().pressure > criterion.near_surface { return :starts_too_deep }
  at = samples.find_last_where(
    sample => sample.pressure <= criterion.near_surface and sample.is_in_water()
  ) else return :only_air
  reference = samples[at]
  surface_density = reference.density()
  for i in at + 1..samples.size {
    if samples[i].is_in_water() and samples[i].density() - surface_density >= criterion.threshold {
      // The base is at or below the top in pressure, and so in depth too.
      proof seawater.depth_grows_with_pressure(profile.top().pressure, samples[i].pressure)

      // The same goes for the bottom.
      proof seawater.depth_grows_with_pressure(samples[i].pressure, profile.bottom().pressure)
      return :found(samples[i], reference)
    }
  }

  :not_reached(reference)
}

const widest_step: Decibars = 5

// Returns the sample just above the base, if it's so far above that the layer may end anywhere
// between the two.
pub fn gap_top(profile: Profile, base: Sample) -> Sample? {
  claim if result is some(above) {
    profile.samples.has(above)
      and base.pressure - above.pressure > 5
      and every sample in profile.samples { not (above.pressure < sample.pressure < base.pressure) }
  }

  // One depth alone is only given if a sample lies within 5 dbar above it.
  claim if result is none and profile.top().pressure < base.pressure {
    any sample in profile.samples { 0 < base.pressure - sample.pressure <= 5 }
  }

  above = try profile.samples.last_where(sample => sample.pressure < base.pressure)
  if base.pressure - above.pressure > widest_step { above } else { none }
}
