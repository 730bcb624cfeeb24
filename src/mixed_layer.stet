// Finds the bottom of the mixed layer in a profile.
import ./profiles { Profile, Sample }
import ./seawater { Density, Meters, Pressure }

pub type Threshold = Density where it > 0

// The near-surface sample is the deepest one in the water whose pressure is at most `near_surface`.
// That skips the top few meters, which the ship stirs and the sun warms.
pub data Criterion { threshold: Threshold, near_surface: Pressure }

pub type MixedLayer =
  | found(depth: Meters, reference: Sample)
  | not_reached(reference: Sample)  // The cast ends before the water is dense enough.
  | starts_too_deep
  | only_air  // There are samples near the surface, but none is in the water.

spec fn is_air(sample: Sample) -> Bool { sample.pressure < 1 and sample.salinity < 2 }

spec fn is_reference(profile: Profile, criterion: Criterion, reference: Sample) -> Bool {
  profile.samples.has(reference)
    and reference.pressure <= criterion.near_surface
    and not is_air(reference)
    and every sample in profile.samples {
      sample.pressure <= reference.pressure
        or sample.pressure > criterion.near_surface
        or is_air(sample)
    }
}

spec fn is_past(sample: Sample, reference: Sample, criterion: Criterion) -> Bool {
  sample.pressure > reference.pressure
    and not is_air(sample)
    and sample.density().units >= reference.density().units + criterion.threshold.units
}

pub fn find(profile: Profile, criterion: Criterion) -> MixedLayer {
  claim match result {
    :found(depth, reference) => is_reference(profile, criterion, reference)
      and any base in profile.samples {
        base.depth() == depth
          and is_past(base, reference, criterion)
          and every sample in profile.samples {
            if sample.pressure < base.pressure { not is_past(sample, reference, criterion) }
          }
      }
    :not_reached(reference) => is_reference(profile, criterion, reference)
      and every sample in profile.samples { not is_past(sample, reference, criterion) }
    :starts_too_deep => every sample in profile.samples { sample.pressure > criterion.near_surface }
    :only_air => profile.top().pressure <= criterion.near_surface
      and every sample in profile.samples {
        sample.pressure > criterion.near_surface or is_air(sample)
      }
  }

  // Whatever the criterion, nobody is given a depth that the instrument didn't pass through.
  claim if result is :found(depth, _) { profile.top().depth() <= depth <= profile.bottom().depth() }

  // Nor one that's measured from a reading in the air, or at one.
  claim if result is :found(depth, reference) {
    not is_air(reference)
      and any base in profile.samples { base.depth() == depth and not is_air(base) }
  }

  samples = profile.samples
  if profile.top().pressure > criterion.near_surface { return :starts_too_deep }
  at = samples.find_last_where(
    sample => sample.pressure <= criterion.near_surface and sample.is_in_water()
  ) else return :only_air
  reference = samples[at]
  surface_density = reference.density()
  for i in at + 1..samples.size {
    if samples[i].is_in_water() and samples[i].density() - surface_density >= criterion.threshold {
      proof seawater.depth_grows_with_pressure(profile.top().pressure, samples[i].pressure)
      proof seawater.depth_grows_with_pressure(samples[i].pressure, profile.bottom().pressure)
      return :found(samples[i].depth(), reference)
    }
  }

  :not_reached(reference)
}
