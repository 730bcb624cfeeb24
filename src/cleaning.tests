import ./seawater { Salinity }

// A plain version, from the ticket's words. It gives each line the step that leaves it out.
data Line { sample: Sample?, step: Step? = none }

fn leave_out(edit lines: List<Line>, step: Step, goes: fn([Sample], Int) -> Bool) {
  left = lines.filter(line => line.step is none).filter_map(line => line.sample)
  var at = 0
  for edit line in lines {
    if line.step is not none { continue }
    if goes(left, at) { line.step = step }
    at += 1
  }
}

fn is_soak(left: [Sample], at: Int) -> Bool {
  end = left.find_where(sample => sample.pressure > 30) else left.size
  risen = List
    .filled_by(end, i => i)
    .filter(i => left[..i].any(earlier => earlier.pressure - left[i].pressure >= 3))
  risen.any(i => at < i and risen.all(other => left[i].pressure <= left[other].pressure))
}

fn plainly_cleaned(sent: [Sample?]) -> List<Line> {
  var lines = sent.map(sample => Line { sample, step: if sample is none { :bad } else { none } })
  leave_out(edit lines, :air, (left, at) => left[at].pressure < 1 and left[at].salinity < 2)
  leave_out(edit lines, :upcast, (left, at) => {
    left[..at].any(earlier => left.all(other => other.pressure <= earlier.pressure))
  })

  leave_out(edit lines, :soak, is_soak)
  leave_out(edit lines, :heave, (left, at) => {
    left[..at].any(earlier => left[at].pressure <= earlier.pressure)
  })

  leave_out(edit lines, :spike, (left, at) => {
    if at == 0 or at == left.size - 1 { return false }
    rises = [at - 1, at + 1].map(i => left[at].density() - left[i].density())
    rises.all(rise => rise >= 0.02) or rises.all(rise => rise <= -0.02)
  })

  lines
}

fn expect_plain_answer(sent: [Sample?]) {
  lines = plainly_cleaned(sent)
  kept = lines.filter(line => line.step is none).filter_map(line => line.sample)
  cleaned = clean(sent.filter_map(line => line), sent.count(line => line is none)) else {
    expect kept.is_empty()
    return
  }

  expect cleaned.profile.samples == kept
  expect cleaned.left_out
    == Step.all.map(step => LeftOut { step, count: lines.count(line => line.step == step) })
}

// These lie on both sides of each limit, and there are so few that they often tie.
const pressures: List<Decibars> = [-0.5, 0.999, 1, 2, 4, 7, 7.001, 10, 27, 30, 30.001, 33, 40]
const salinities: List<Salinity> = [1.999, 2, 34.9, 35, 35.026, 35.027, 35.1]

type Choice = Int where 0 <= it < 13 * 7

fn chosen(choice: Choice) -> Sample {
  Sample.parse("{pressures[choice % 13]},18,{salinities[choice / 13]}")
}

test "cleaning agrees with the plain version" (choices: List<Choice?>) {
  sent = choices.map(choice => choice.map(chosen))
  expect_plain_answer(sent)

  // Few samples of a random cast get as far as the later steps.
  expect_plain_answer(sent.filter(line => line is some(sample) and sample.pressure < 30.001))
  expect_plain_answer(sent.sorted_by(line => line?.pressure.units else 0))
}

test "cleaning agrees with the plain version on any samples" (sent: List<Sample?>) {
  expect_plain_answer(sent)
}

test "cleaning agrees with the plain version on every short way down" {
  levels = [2, 5, 8, 30, 31].map(pressure => Sample.parse("{pressure},18,35"))
  for path in 0..5.pow(6) {
    expect_plain_answer(List.filled_by(6, i => some(levels[path / 5.pow(i) % 5])))
  }
}

fn kept_pressures(lines: Str) -> Text {
  cleaned = clean(lines.words().map(line => Sample.parse(line)), 0) else return ""
  cleaned.profile.samples.map(sample => sample.pressure.text().without_trailing_zeros()).join(" ")
}

test "a spike is judged by both of its neighbors, even if one is a spike too" {
  expect kept_pressures("2,18,35 4,18,35.1 6,18,34.9 8,18,35") == "2 8"
  expect kept_pressures("2,18,35 4,18,35.1 6,18,35 8,18,35.1 10,18,35") == "2 10"
  expect kept_pressures("2,18,36 4,18,35 6,18,35 8,18,34") == "2 4 6 8"
}

test "a difference of exactly 0.02 makes a spike, in either direction" {
  expect is_spike(25, 25.02, 24) and is_spike(26, 24.98, 25)
  expect not is_spike(25, 25.0199, 24) and not is_spike(26, 24.9801, 25)
  expect not is_spike(24, 25, 26)
}

test "the rules miss what README.md says that they do" {
  expect kept_pressures("2,18,35 4,18,36 6,18,36 8,18,35") == "2 4 6 8"
  expect kept_pressures("2,18,35 900,18,35 6,18,35 8,18,35") == "2 900"
  expect kept_pressures("2,18,35 45,18,35 6,18,35 8,18,35 50,18,35") == "2 45 50"
  expect kept_pressures("2,18,35 20,18,35 1,18,35 22,18,35") == "1 22"
  expect kept_pressures("40,15,35 20,17,35 2,18,35") == "40"
  expect kept_pressures("2,18,33 10,18,34 11,18,35 20,18,35") == "2 10 11 20"
}
