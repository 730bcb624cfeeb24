// Gathers the parts of one cast, and finds which are missing or conflict.
import json { Json }
import ./parts { Ordinal, Part, Place }

// `parts` has each different copy that passed its check, so a conflict is never settled by which
// came first. `announced` is the largest total in any subject, even that of a damaged part.
pub type Cast { pub readonly parts: Set<Part> = Set(), announced: Ordinal = 1 }

pub Cast is Json

pub fn Cast.new() -> Cast { Cast {} }

// Returns false for an identical copy, which is dropped.
pub fn Cast.add(edit self, part: Part) -> Bool {
  claim result == not (old @parts).has(part)
  claim every other: Part {
    @parts.has(other) == (other == part or (old @parts).has(other))
  }

  @announce(part.place)
  @parts.add(part)
}

pub fn Cast.announce(edit self, place: Place) {
  claim identical(@parts, old @parts)

  @announced = max(@announced, place.total)
}

pub fn Cast.merge(edit self, other: Cast) {
  claim every part: Part {
    @parts.has(part) == ((old @parts).has(part) or other.parts.has(part))
  }

  @announced = max(@announced, other.announced)
  @parts.add_all(other.parts)
}

// Drops every copy of a part. Returns false if there was none.
pub fn Cast.discard(edit self, number: Ordinal) -> Bool {
  claim result == (old self).has_number(number)
  claim every part: Part {
    @parts.has(part) == ((old @parts).has(part) and part.place.number != number)
  }

  had_part = @parts.any(part => part.place.number == number)
  @parts.retain(part => part.place.number != number)
  had_part
}

// The totals that the parts give, of which there should be only one.
pub fn Cast.totals(self) -> List<Int> {
  claim every total: Int {
    result.has(total) == any part in @parts { part.place.total == total }
  }

  claim is_increasing(result)
  claim (result.size <= 1) == @agrees_on_total()

  totals = Set.of(@parts.map(part => Int(part.place.total))).into_list().sorted()
  prove every part in @parts { totals.has(part.place.total) }
  prove if totals.size > 1 { totals.has(totals[0]) and totals.has(totals[1]) }
  totals
}

// A damaged part's subject only counts until an intact part has come.
pub fn Cast.total(self) -> Ordinal {
  claim every part in @parts { part.place.total <= result }
  claim @parts.is_empty() or any part in @parts { part.place.total == result }

  @parts.map(part => part.place.total).max() else @announced
}

pub fn Cast.is_whole(self) -> Bool {
  claim result == @is_complete()

  @parts_in_order() is not none
}

pub fn Cast.parts_in_order(self) -> List<Part>? {
  claim (result is not none) == @is_complete()
  claim if result is some(ordered) {
    ordered.size == @total()
      and every i, part in ordered { part.place.number == i + 1 and @parts.has(part) }
  }

  total = @total()
  var by_number = Map<Int, Part>()
  for part in @parts {
    invariant every number, kept in by_number {
      kept.place.number == number and @parts.has(kept) and not _rest.has(kept)
    }

    invariant every seen in @parts {
      _rest.has(seen) or (seen.place.total == total and by_number.get(seen.place.number) == seen)
    }

    if part.place.total != total or by_number.has(part.place.number) { return none }
    by_number[part.place.number] = part
  }

  var ordered = List<Part>()
  for i in 0..total {
    invariant ordered.size == i
    invariant every at, part in ordered { part.place.number == at + 1 and @parts.has(part) }
    invariant every number in 1..=i { @has_number(number) }

    ordered.push(try by_number.get(i + 1))
  }

  ordered
}

pub data Span { first: Int, last: Int }

// These are spans, since a subject can announce more parts than any list could hold.
pub fn Cast.missing(self) -> List<Span> {
  claim every span in result { 1 <= span.first <= span.last <= @total() }
  claim are_apart(result)
  claim every number in 1..=@total() {
    result.any(span => span.first <= number <= span.last) == not @has_number(number)
  }

  claim result.is_empty() == @has_every_number()

  gaps(@numbers(), @total())
}

// Returns the numbers of the parts that came in more than one version.
pub fn Cast.conflicting(self) -> List<Int> {
  claim every number: Int { result.has(number) == @has_two_versions(number) }
  claim is_increasing(result)
  claim result.is_empty() == @has_one_version_each()

  var seen = Set<Int>(), repeated = Set<Int>()
  for part in @parts {
    invariant every number: Int {
      seen.has(number) == any done in @parts { not _rest.has(done) and done.place.number == number }
    }

    invariant every number in repeated { @has_two_versions(number) }
    invariant every a in @parts {
      every b in @parts {
        if a != b and a.place.number == b.place.number {
          _rest.has(a) or _rest.has(b) or repeated.has(a.place.number)
        }
      }
    }

    if not seen.add(part.place.number) { repeated.add(part.place.number) }
  }

  repeated.into_list().sorted()
}

fn Cast.numbers(self) -> List<Int> {
  claim result.is_sorted()
  claim every number: Int { result.has(number) == @has_number(number) }

  @parts.map(part => Int(part.place.number)).sorted()
}

fn gaps(numbers: [Int], total: Ordinal) -> List<Span> {
  proved require numbers.is_sorted(), every number in numbers { 1 <= number <= total }
  claim every span in result { 1 <= span.first <= span.last <= total }
  claim are_apart(result)
  claim every number in 1..=total {
    result.any(span => span.first <= number <= span.last) == not numbers.has(number)
  }

  claim result.is_empty() or not numbers.has(result[0].first)

  var spans = List<Span>(), previous = 0
  for at, number in numbers {
    invariant previous == if at == 0 { 0 } else { numbers[at - 1] }

    // The spans so far end below the last number that was seen, so the next can't touch them.
    invariant every span in spans { 1 <= span.first <= span.last < previous }
    invariant every done in 1..=previous {
      spans.any(span => span.first <= done <= span.last) == not numbers.has(done)
    }

    if number - previous > 1 { spans.push(Span { first: previous + 1, last: number - 1 }) }
    previous = number
  }

  if previous < total { spans.push(Span { first: previous + 1, last: total }) }
  spans
}

// The terms that claims about a cast use, and a lemma.

// Every part from 1 to n is present exactly once, and they all agree on n.
pub spec fn Cast.is_complete(self) -> Bool {
  @agrees_on_total() and @has_every_number() and @has_one_version_each()
}

spec fn Cast.agrees_on_total(self) -> Bool {
  every part in @parts { part.place.total == @total() }
}

spec fn Cast.has_every_number(self) -> Bool {
  every number in 1..=@total() { @has_number(number) }
}

spec fn Cast.has_one_version_each(self) -> Bool {
  every a in @parts {
    every b in @parts { a == b or a.place.number != b.place.number }
  }
}

pub spec fn Cast.has_number(self, number: Int) -> Bool {
  any part in @parts { part.place.number == number }
}

spec fn Cast.has_two_versions(self, number: Int) -> Bool {
  any a in @parts {
    any b in @parts {
      a != b and a.place.number == number and b.place.number == number
    }
  }
}

pub spec fn Cast.includes(self, other: Cast) -> Bool {
  every part in other.parts { @parts.has(part) }
}

spec fn is_increasing(numbers: [Int]) -> Bool {
  every j in 0..numbers.size {
    every i in 0..j { numbers[i] < numbers[j] }
  }
}

// The spans are in order, and no two of them overlap or touch.
spec fn are_apart(spans: [Span]) -> Bool {
  every j in 0..spans.size {
    every i in 0..j { spans[i].last + 1 < spans[j].first }
  }
}

// Any new part conflicts with a complete cast.
pub proof fn complete_cast_cannot_grow(cast: Cast, grown: Cast) {
  require cast.is_complete(), grown.is_complete(), grown.includes(cast)
  claim cast.includes(grown)

  prove cast.has_number(1)
  prove every part in grown.parts { cast.has_number(part.place.number) }
}
