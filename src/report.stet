// The words that the scientist reads.
import json
import ./casts { Cast, Span }
import ./cleaning { Cleaned }
import ./labels { CastNumber, Label }
import ./mailbox { Delivery, Refusal }
import ./mixed_layer { Criterion }
import ./processing { Hold }
import ./profiles { Profile, Sample }

// The options that change what's printed about a cast. The store never sees them.
pub data View { criterion: Criterion, is_cleaned: Bool }

// What a view makes of a cast.
pub type Finding = held(reason: Text) | stitched(Profile) | cleaned(Cleaned)

pub fn View.finding(self, cast: Cast) -> Finding {
  {
    if @is_cleaned {
      :cleaned(processing.cleaned(cast))
    } else {
      :stitched(processing.profile(cast))
    }
  } catch hold {
    :held(hold_reason(cast, hold))
  }
}

pub fn View.cast_line(self, number: CastNumber, finding: Finding) -> Text {
  text = match finding {
    :held(reason) => "held: {reason}"
    :stitched(profile) => stitched_text(profile, @criterion)
    :cleaned(cleaned) => cleaned_text(cleaned, @criterion)
  }

  "cast {number}: {text}\n"
}

pub fn unreadable_line(number: CastNumber) -> Text { "cast {number}: its archive can't be read\n" }

fn stitched_text(profile: Profile, criterion: Criterion) -> Text {
  layer = mixed_layer_text(profile, criterion, base => "{base.depth()}")
  "{layer}; {extent(profile)}{repeats_text(profile)}"
}

fn cleaned_text(cleaned: Cleaned, criterion: Criterion) -> Text {
  profile = cleaned.profile
  layer = mixed_layer_text(profile, criterion, base => depth_or_gap(profile, base))
  "{layer}; {extent(profile)}{left_out_text(cleaned)}"
}

// `depth_text` words the depth of the layer's base.
fn mixed_layer_text(
  profile: Profile,
  criterion: Criterion,
  depth_text: fn(Sample) -> Text,
) -> Text {
  rise = "+{criterion.threshold.text().without_trailing_zeros()} kg/m3"
  searched = match criterion.near_surface {
    :top => "the cast"
    :down_to(limit) => "the top {limit.text().without_trailing_zeros()} dbar"
  }

  match mixed_layer.find(profile, criterion) {
    :found(base, reference) =>
      "mixed-layer depth {depth_text(base)} m ({rise} from {reference.depth()} m)"
    :not_reached(reference) => "no mixed-layer depth (never {rise} from {reference.depth()} m)"
    :starts_too_deep => "no mixed-layer depth (no sample in {searched})"
    :only_air => "no mixed-layer depth (only readings in the air in {searched})"
  }
}

fn depth_or_gap(profile: Profile, base: Sample) -> Text {
  above = mixed_layer.gap_top(profile, base) else return "{base.depth()}"
  "between {above.depth()} and {base.depth()}"
}

fn extent(profile: Profile) -> Text {
  count = profile.samples.size.with_noun("sample", "samples")
  "{count}, {profile.top().depth()} to {profile.bottom().depth()} m"
}

fn repeats_text(profile: Profile) -> Text {
  if profile.repeats == 0 { return "" }
  "; {profile.repeats.with_commas()} left out for repeating a pressure"
}

fn left_out_text(cleaned: Cleaned) -> Text {
  counts = cleaned.left_out
    .filter(left_out => left_out.count > 0)
    .map(left_out => "{left_out.count.with_commas()} {left_out.step.name}")
  if counts.is_empty() { "" } else { "; left out {counts.join(", ")}" }
}

fn hold_reason(cast: Cast, hold: Hold) -> Text {
  match hold {
    :incomplete => faults(cast).join("; ")
    :repeated(part, earlier) => "part {part} has the same samples as part {earlier}"
    :bad_sample(part, line, error) => "part {part}, sample {line}: {error.message}"
    :no_samples => "its parts have no samples"
    :nothing_kept => "cleaning leaves no samples"
  }
}

fn faults(cast: Cast) -> List<Text> {
  // Nobody is left with a cast that's held as incomplete, and no reason why.
  claim result.is_empty() == cast.is_complete()

  var faults = List<Text>()
  missing = cast.missing()
  if not missing.is_empty() {
    faults.push("missing {part_list(missing)} of {cast.total()}")
  }

  conflicting = cast.conflicting().map(number => Span { first: number, last: number })
  if not conflicting.is_empty() {
    faults.push("conflicting copies of {part_list(conflicting)}")
  }

  totals = cast.totals().map(total => "{total}")
  if totals.size > 1 {
    faults.push("its parts disagree on the total ({totals.join(" or ")})")
  }

  faults
}

// Returns "part 2", or "parts 2, 4-6".
fn part_list(spans: [Span]) -> Text {
  if spans is [only] and only.first == only.last { return "part {only.first}" }
  "parts {spans.map(span => span_text(span)).join(", ")}"
}

fn span_text(span: Span) -> Text {
  if span.first == span.last { "{span.first}" } else { "{span.first}-{span.last}" }
}

pub fn summary_line(delivery: Delivery, new_parts: Int) -> Text {
  counts = [
    new_parts.with_noun("new part", "new parts"),
    (delivery.intact_parts - new_parts).with_noun("duplicate", "duplicates"),
    "{delivery.refusals.size.with_commas()} refused",
    "{delivery.unrelated_messages.with_commas()} unrelated",
  ]
  "{delivery.messages.with_noun("message", "messages")}: {counts.join(", ")}"
}

pub fn withdrawal_line(number: CastNumber, cast: Cast) -> Text {
  reason = if cast.is_whole() { "is now held" } else { "a new part conflicts with it" }
  "cast {number} was finished, but {reason}, so its profile is removed"
}

pub fn refusal_line(refusal: Refusal) -> Text {
  reason = match refusal.reason {
    :damaged(label, damage) => "{label_text(label)}: {damage.message()}"
    :contradicted(label, other) =>
      "{label_text(label)}: it has another message in it, with the subject {json.quote(other)}"
    :unlabeled(subject) => "no clear \"cast C part K of N\" in the subject {json.quote(subject)}"
  }

  "message {refusal.message} refused: {reason}"
}

fn label_text(label: Label) -> Text {
  "cast {label.cast} part {label.place.number} of {label.place.total}"
}
