// Finds the bottom of the mixed layer in a profile.
import ./profiles { Profile, Sample, is_air }
import ./seawater { Decibars, Density, Pressure }

pub type Threshold = Density where it > 0

// Which of the samples in the water is the near-surface one.
pub type NearSurface =
  | top  // The shallowest, however deep that is.
  // The deepest whose pressure is at most this. That skips the top few meters, which the ship stirs
  // and the sun warms.
  | down_to(limit: Pressure)

pub NearSurface is Shown, FromText {
  misfit = "must be -20 to 12000, with at most 3 decimal places, or the word top"

  fn text(self) -> Text {
    match self {
      :top => "top"
      :down_to(limit) => limit.text()
    }
  }

  fn read(text: Str) -> NearSurface? {
    if text == "top" { return :top }
    :down_to(try Pressure.of(try Decibars.read(text)))
  }
}

pub data Criterion { threshold: Threshold, near_surface: NearSurface }

pub type MixedLayer =
  | found(base: Sample, reference: Sample)  // The mixed-layer depth is the base's.
  | not_reached(reference: Sample)          // The cast ends before the water is dense enough.
  | starts_too_deep
  | only_air  // There are samples near the surface, but none is in the water.

spec fn is_too_deep(sample: Sample, criterion: Criterion) -> Bool {
  criterion.near_surface is :down_to(limit) and sample.pressure > limit
}

spec fn is_reference(profile: Profile, criterion: Criterion, reference: Sample) -> Bool {
  profile.samples.has(reference)
    and not is_too_deep(reference, criterion)
    and not is_air(reference)
    and every sample in profile.samples {
      is_air(sample) or match criterion.near_surface {
        :top => sample.pressure >= reference.pressure
        :down_to(limit) => sample.pressure <= reference.pressure or sample.pressure > limit
      }
    }
}

spec fn is_past(sample: Sample, reference: Sample, criterion: Criterion) -> Bool {
  sample.pressure > reference.pressure
    and not is_air(sample)
    and sample.density().units >= reference.density().units + criterion.threshold.units
}

pub fn find(profile: Profile, criterion: Criterion) -> MixedLayer {
  claim match result {
    :found(base, reference) => is_reference(profile, criterion, reference)
      and profile.samples.has(base)
      and is_past(base, reference, criterion)
      and every sample in profile.samples {
        if sample.pressure < base.pressure { not is_past(sample, reference, criterion) }
      }
    :not_reached(reference) => is_reference(profile, criterion, reference)
      and every sample in profile.samples { not is_past(sample, reference, criterion) }
    :starts_too_deep => every sample in profile.samples { is_too_deep(sample, criterion) }
    :only_air => not is_too_deep(profile.top(), criterion)
      and every sample in profile.samples { is_too_deep(sample, criterion) or is_air(sample) }
  }

  // Whatever the criterion, nobody is given a depth that the instrument didn't pass through.
  claim if result is :found(base, _) {
    profile.top().depth() <= base.depth() <= profile.bottom().depth()
  }

  // Nor one that's measured from a reading in the air, or at one.
  claim if result is :found(base, reference) { not is_air(reference) and not is_air(base) }

  // From the top, a cast that has water is always measured, however deep it begins.
  claim if criterion.near_surface is :top and profile.samples.any(sample => not is_air(sample)) {
    result is :found(_, _) | :not_reached(_)
  }

  // And it's measured from its first row, unless that's in the air.
  claim if criterion.near_surface is :top and not is_air(profile.top()) {
    result is :found(_, reference) | :not_reached(reference) and reference == profile.top()
  }

  samples = profile.samples
  position = match criterion.near_surface {
    :top => samples.find_where(sample => sample.is_in_water())
    :down_to(limit) => {
      if profile.top().pressure > limit { return :starts_too_deep }
      samples.find_last_where(sample => sample.pressure <= limit and sample.is_in_water())
    }
  }

  at = position else return :only_air
  reference = samples[at]
  surface_density = reference.density()
  for i in at + 1..samples.size {
    if samples[i].is_in_water() and samples[i].density() - surface_density >= criterion.threshold {
      // The base is at or below the top in pressure, and so in depth too.
      proof seawater.depth_grows_with_pressure(profile.top().pressure, samples[i].pressure)

      // The same goes for the bottom.
      proof seawater.depth_grows_with_pressure(samples[i].pressure, profile.bottom().pressure)
      return :found(samples[i], reference)
    }
  }

  :not_reached(reference)
}

const widest_step: Decibars = 5

// Returns the sample just above the base, if it's so far above that the layer may end anywhere
// between the two.
pub fn gap_top(profile: Profile, base: Sample) -> Sample? {
  claim if result is some(above) {
    profile.samples.has(above)
      and base.pressure - above.pressure > 5
      and every sample in profile.samples { not (above.pressure < sample.pressure < base.pressure) }
  }

  // One depth alone is only given if a sample lies within 5 dbar above it.
  claim if result is none and profile.top().pressure < base.pressure {
    any sample in profile.samples { 0 < base.pressure - sample.pressure <= 5 }
  }

  above = try profile.samples.last_where(sample => sample.pressure < base.pressure)
  if base.pressure - above.pressure > widest_step { above } else { none }
}
