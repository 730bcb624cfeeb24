// Drawn runs of commands, compared with a plain model of the folder.
import server/scenarios { read_file, run_command }
import ../main { read, with_tool }
import ../ship

// A small world, in which duplicates, conflicts and whole casts are all common.
table Sent     | number: Int | total: Int | samples: Str {
  top          | 1           | 2          | "2,20,35 10,20,35"
  bottom       | 2           | 2          | "30,19.8,35 100,15,35"
  other_bottom | 2           | 2          | "100,15,35"
  stray        | 3           | 3          | "200,5,35"
}

type Fate = intact | garbled | last_of_the_day
type Sending { is_second_cast: Bool, sent: Sent, fate: Fate }
type Sendings = List<Sending> where it.size <= 12

// What the spec says of a cast, given every intact part that has come.
fn expected_line(cast: Int, came: [Sent], largest_total: Int) -> Text {
  total = if came.is_empty() { largest_total } else if came.has(:stray) { 3 } else { 2 }
  missing = [1, 2, 3].filter(k => k <= total and not came.any(sent => sent.number == k))
  var faults = List<Text>()
  match missing[..] {
    [] => {}
    [k] => faults.push("missing part {k} of {total}")
    else => faults.push("missing parts 1-{missing.size} of {total}")
  }

  if came.has(:bottom) and came.has(:other_bottom) { faults.push("conflicting copies of part 2") }
  if came.has(:stray) and came.any(sent => sent != :stray) {
    faults.push("its parts disagree on the total (2 or 3)")
  }

  if not faults.is_empty() { return "cast {cast}: held: {faults.join("; ")}\n" }
  (depth, count) = if came.has(:bottom) { ("29.741", 4) } else { ("99.123", 3) }
  "cast {cast}: mixed-layer depth {depth} m (+0.03 kg/m3 from 9.914 m); "
    + "{count} samples, 1.982 to 99.123 m\n"
}

test "the outcome depends only on which parts came, and not on when" (sendings: Sendings)
    with scenarios {
  set_time_limit(120s)
  with_tool(() => {
    var today = List<Text>()
    for Sending { is_second_cast, sent, fate } in sendings {
      message = ship.part(if is_second_cast { 2 } else { 1 }, sent.number, sent.total, sent.samples)
      today.push(if fate == :garbled { message.replace(",35\n", ",36\n") } else { message })
      if fate == :last_of_the_day { expect read(replace(edit today, [])).exit_code == 0 }
    }

    expect read(today).exit_code == 0

    var expected = ""
    for cast in 1..=2 {
      own = sendings.filter(sending => sending.is_second_cast == (cast == 2))
      largest_total = own.map(sending => sending.sent.total).max() else continue
      came = own.filter(sending => sending.fate != :garbled).map(sending => sending.sent)
      line = expected_line(cast, came, largest_total)
      expected.add(line)
      expect (read_file("cruise/profiles/{cast}.csv") is none) == line.contains("held")
    }

    expect run_command("status cruise").stdout == expected
  })
}

type Number = Int where 1 <= it <= 2
type PartNumber = Int where 1 <= it <= 3

type Step =
  | receive(cast: Number, sent: Sent)
  | receive_whole(cast: Number)
  | receive_garbled(cast: Number, sent: Sent)
  | discard_part(cast: Number, part: PartNumber)
  | discard_cast(cast: Number)

type Steps = List<Step> where it.size <= 10

// The intact parts of a cast that haven't been discarded, and the largest total in its subjects.
data Kept { came: List<Sent> = [], largest_total: Int = 0 }

fn Kept.line(self, cast: Int) -> Text {
  if @largest_total == 0 { "" } else { expected_line(cast, @came, @largest_total) }
}

fn Kept.is_held(self) -> Bool { @line(1).contains("held") }

// The pressures in its profile, if it has one.
fn Kept.pressures(self) -> Text? {
  if @largest_total == 0 or @is_held() { return none }
  if @came.has(:bottom) { "2.000 10.000 30.000 100.000" } else { "2.000 10.000 100.000" }
}

fn Kept.receive(edit self, cast: Int, parts: [Sent], is_garbled: Bool = false) {
  messages = parts.map(sent => ship.part(cast, sent.number, sent.total, sent.samples))
  arrived = if is_garbled { messages.map(text => text.replace(",35\n", ",36\n")) } else { messages }
  if not is_garbled { @came.extend(parts) }
  for sent in parts { @largest_total = max(@largest_total, sent.total) }
  expect read(arrived).stdout.contains(@line(cast))
}

fn Kept.discard_part(edit self, cast: Int, part: Int) {
  is_allowed = @is_held() and @came.any(sent => sent.number == part)
  if is_allowed { @came.retain(sent => sent.number != part) }
  result = run_command("discard cruise {cast} --part {part}")
  expect (result.exit_code, result.stdout) == if is_allowed { (0, @line(cast)) } else { (2, "") }
}

fn Kept.discard_cast(edit self, cast: Int) {
  expect run_command("discard cruise {cast}").exit_code == if @is_held() { 0 } else { 2 }
  if @is_held() { self = Kept {} }
}

fn saved_pressures(cast: Int) -> Text? {
  csv = try read_file("cruise/profiles/{cast}.csv")
  csv.lines()[1..].map(row => row.cut(',').0).join(" ")
}

test "every part counts until it's discarded, and no longer" (steps: Steps) with scenarios {
  set_time_limit(120s)
  with_tool(() => {
    _ = read([])
    var model = Map.of_pairs([(1, Kept {}), (2, Kept {})])
    for step in steps {
      match step {
        :receive(cast, sent) => model[cast].receive(cast, [sent])
        :receive_whole(cast) => model[cast].receive(cast, [:bottom, :top])
        :receive_garbled(cast, sent) => model[cast].receive(cast, [sent], is_garbled: true)
        :discard_part(cast, part) => model[cast].discard_part(cast, part)
        :discard_cast(cast) => model[cast].discard_cast(cast)
      }

      expect run_command("status cruise").stdout == model[1].line(1) + model[2].line(2)
      for cast, kept in model { expect saved_pressures(cast) == kept.pressures() }
    }
  })
}
