// Turns a cast's parts into a profile, as they were sent or cleaned, or says why the cast is held.
import ./casts { Cast }
import ./cleaning { Cleaned }
import ./parts { Part }
import ./profiles { Profile, Sample, SampleError, is_air }

// Why a cast is held. `line` counts from the first sample of the part.
pub type Hold =
  | incomplete
  | repeated(part: Int, earlier: Int)
  | bad_sample(part: Int, line: Int, error: SampleError)
  | no_samples
  | nothing_kept  // Cleaning left out every line.

pub fn profile(cast: Cast) -> Profile fails Hold {
  claim (fails Hold.incomplete) == not cast.is_complete()

  // Nobody gets a profile from a cast that has a hole in it, or two versions of a part.
  claim if succeeds {
    every part in cast.parts {
      every number in 1..=part.place.total { cast.has_number(number) }
        and every other in cast.parts {
          if other.place.number == part.place.number { other.text == part.text }
        }
    }
  }

  // Nor from a cast in which one chunk stands in for two parts.
  claim if succeeds {
    every a in cast.parts {
      every b in cast.parts { a == b or a.text != b.text or a.text.is_empty() }
    }
  }

  // Each sample is a line of one of the parts.
  claim if succeeds {
    every sample in result.samples {
      any part in cast.parts { has_sample(part, sample) }
    }
  }

  // No part or line is skipped: each is a sample, and the profile has one at its pressure.
  claim if succeeds {
    every part in cast.parts {
      every line in part.text.lines() {
        sample_in(line) is some(sent) and result.samples.any(kept => kept.pressure == sent.pressure)
      }
    }
  }

  // A complete cast is only held for a repeated chunk, for a line that isn't a sample, or for
  // having no lines.
  claim if fails Hold.repeated(number, earlier) { repeats_earlier(cast, number, earlier) }
  claim if fails Hold.bad_sample(number, line, _) {
    any part in cast.parts {
      part.place.number == number and is_held_for(part, line, :holds_cast)
    }
  }

  claim if fails Hold.no_samples {
    every part in cast.parts { part.text.lines().is_empty() }
  }

  claim never (fails Hold.nothing_kept)

  profiles.stitch(lines_of_cast(cast, :holds_cast).samples) else fail Hold.no_samples
}

pub fn cleaned(cast: Cast) -> Cleaned fails Hold {
  claim (fails Hold.incomplete) == not cast.is_complete()

  // Cleaning never hides a hole in a cast, two versions of a part, or a chunk that stands in for
  // two.
  claim if succeeds {
    every part in cast.parts {
      every number in 1..=part.place.total { cast.has_number(number) }
        and every other in cast.parts {
          other == part or (other.place.number != part.place.number and not repeats(part, other))
        }
    }
  }

  // Each kept sample is a line of one of the parts, and the other lines are all counted.
  claim if succeeds {
    every sample in result.profile.samples {
      any part in cast.parts { has_sample(part, sample) }
    }
  }

  claim if succeeds {
    cast.parts_in_order() is some(ordered) and result.line_count() == line_count(ordered)
  }

  claim if succeeds {
    every part in cast.parts {
      every line in part.text.lines() { has_three_columns(line) }
    }
  }

  // A complete cast is only held for a repeated chunk, for a line without three columns, or for
  // having no sample in the water.
  claim if fails Hold.repeated(number, earlier) { repeats_earlier(cast, number, earlier) }
  claim if fails Hold.bad_sample(number, line, _) {
    any part in cast.parts {
      part.place.number == number and is_held_for(part, line, :is_left_out)
    }
  }

  claim if fails Hold.no_samples or fails Hold.nothing_kept {
    every part in cast.parts {
      every line in part.text.lines() {
        if sample_in(line) is some(sent) { is_air(sent) }
      }
    }
  }

  lines = lines_of_cast(cast, :is_left_out)
  if lines.samples.is_empty() and lines.bad == 0 { fail Hold.no_samples }
  cleaning.clean(lines.samples, lines.bad) else fail Hold.nothing_kept
}

// What becomes of a line that has three columns, but a bad value in one of them.
type BadValue = holds_cast | is_left_out

// The samples in the order that they were sent, and how many lines were left out as bad.
data Lines { samples: List<Sample>, bad: Size }

fn lines_of_cast(cast: Cast, bad_value: BadValue) -> Lines fails Hold {
  ordered = distinct_parts(cast)
  var samples = List<Sample>(), bad: Size = 0
  for at, part in ordered {
    invariant samples.size + bad == line_count(ordered[..at])
    invariant every sample in samples {
      any done in cast.parts { has_sample(done, sample) }
    }

    invariant every done in ordered[..at] {
      every line in done.text.lines() {
        is_allowed(line, bad_value) and if sample_in(line) is some(sent) { samples.has(sent) }
      }
    }

    lines = lines_of_part(part, bad_value)
    bad += lines.bad
    samples += lines.samples
  }

  Lines { samples, bad }
}

fn lines_of_part(part: Part, bad_value: BadValue) -> Lines fails Hold {
  claim if succeeds {
    result.samples == part.text.lines().filter_map(line => sample_in(line))
      and result.samples.size + result.bad == part.text.lines().size
      and every line in part.text.lines() { is_allowed(line, bad_value) }
  }

  claim if fails {
    fails Hold.bad_sample(number, line, _)
      and number == part.place.number
      and is_held_for(part, line, bad_value)
  }

  var samples = List<Sample>(), bad: Size = 0
  for index, line in part.text.lines() {
    invariant samples == part.text.lines()[..index].filter_map(done => sample_in(done))
    invariant samples.size + bad == index

    sample = Sample.parse(line) catch e {
      if bad_value is :holds_cast or e is :not_three_values {
        fail Hold.bad_sample(part.place.number, index + 1, e)
      }

      bad += 1
      continue
    }

    samples.push(sample)
  }

  Lines { samples, bad }
}

// Returns the parts in order, if the cast is complete and no chunk stands in for two of them.
fn distinct_parts(cast: Cast) -> List<Part> fails Hold {
  claim if succeeds {
    every part in cast.parts { result[part.place.number - 1] == part }
  }

  ordered = cast.parts_in_order() else fail Hold.incomplete
  if first_repeat(ordered) is some((at, earlier)) { fail Hold.repeated(at + 1, earlier + 1) }
  ordered
}

// Returns the positions of the first part that has an earlier one's samples, and of that one.
fn first_repeat(ordered: [Part]) -> (Size, Size)? {
  claim (result is none) == has_no_repeat(ordered)
  claim if result is some((at, earlier)) {
    earlier < at < ordered.size
      and repeats(ordered[at], ordered[earlier])
      and has_no_repeat(ordered[..at])
  }

  var positions = Map<Text, Size>()
  for at, part in ordered {
    invariant every text, i in positions { i < at and ordered[i].text == text }
    invariant every done in ordered[..at] { done.text.is_empty() or positions.has(done.text) }

    if part.text.is_empty() { continue }
    if positions.get(part.text) is some(earlier) { return (at, earlier) }
    positions[part.text] = at
  }

  none
}

// The terms that the claims above use.

spec fn sample_in(line: Str) -> Sample? {
  if Sample.parse(line) returns sample { sample } else { none }
}

spec fn has_sample(part: Part, sample: Sample) -> Bool {
  any line in part.text.lines() { sample_in(line) == sample }
}

spec fn has_three_columns(line: Str) -> Bool { line.split(',').list().size == 3 }

spec fn is_allowed(line: Str, bad_value: BadValue) -> Bool {
  match bad_value {
    :holds_cast => sample_in(line) is not none
    :is_left_out => has_three_columns(line)
  }
}

// `line` counts from 1.
spec fn is_held_for(part: Part, line: Int, bad_value: BadValue) -> Bool {
  part.text.lines().get(line - 1) is some(text) and not is_allowed(text, bad_value)
}

spec fn line_count(ordered: [Part]) -> Int { ordered.sum(part => part.text.lines().size) }

spec fn repeats(part: Part, other: Part) -> Bool {
  part.text == other.text and not part.text.is_empty()
}

spec fn repeats_earlier(cast: Cast, number: Int, earlier: Int) -> Bool {
  earlier < number and any a in cast.parts {
    any b in cast.parts {
      a.place.number == number and b.place.number == earlier and repeats(a, b)
    }
  }
}

spec fn has_no_repeat(ordered: [Part]) -> Bool {
  every j in 0..ordered.size {
    every i in 0..j { not repeats(ordered[j], ordered[i]) }
  }
}
