// These tests run the real main on a simulated machine.
import server/scenarios {
  CommandResult, check_all_or_nothing, check_concurrent, main_host, power_loss, read_file,
  remove_file, run_command, write_file,
}
import ./ship

pub fn with_tool(scene: fn()) { scenarios.run(main, autostart: false, scene) }

// Reads the messages into the folder named cruise.
pub fn read(messages: [Text], options: Str = "") -> CommandResult {
  run_command("read cruise - {options}", input: messages.join(""))
}

pub fn refusal(reason: Str) -> CommandResult {
  CommandResult { exit_code: 2, stderr: "casts: {reason}\n" }
}

pub fn saved_file(name: Str) -> Text { read_file("cruise/{name}") else panic("the file was saved") }

pub fn all_files() -> Map<Text, List<u8>> { main_host().edit_disk(disk => copy disk.files) }

// The two parts of cast 7, and a copy that conflicts with the second.
pub fn upper() -> Text { ship.part(7, 1, 2, "2,20,35 10,20,35") }
pub fn lower() -> Text { ship.part(7, 2, 2, "30,19.8,35 100,15,35") }
pub fn other_lower() -> Text { ship.part(7, 2, 2, "30,20,35 100,15,35") }

// What's reported once cast 7 has upper() and lower().
pub const extent = "4 samples, 1.982 to 99.123 m"
pub const finished = "cast 7: mixed-layer depth 29.741 m (+0.03 kg/m3 from 9.914 m); {extent}\n"

// Two chunks for any other cast, and what's reported of one that has both.
pub const mixed_water = "2,18,35 10,18,35 20,18,35"
pub const cooler_water = "30,18,35 40,15,35 50,14,35"

pub const six_samples =
  "mixed-layer depth 39.654 m (+0.03 kg/m3 from 9.914 m); 6 samples, 1.982 to 49.567 m"

// Every part of a cast, last first.
pub fn whole_cast(cast: Int, chunks: [Text]) -> List<Text> {
  List.filled_by(chunks.size, i => ship.part(cast, i + 1, chunks.size, chunks[i])).reversed()
}

// Cast 7 is finished, cast 8 lacks a part, and cast 9 has a stray one.
pub fn with_cruise(scene: fn()) {
  with_tool(() => {
    stray = [ship.part(9, 1, 1, "5,20,35"), ship.part(9, 2, 2, "6,20,35")]
    _ = read([upper(), lower(), ship.part(8, 1, 2, "5,20,35")] + stray)
    write_file("finishing", ship.part(8, 2, 2, "50,15,35") + ship.part(10, 1, 3, "5,20,35"))
    write_file("conflicting", other_lower() + ship.part(8, 2, 2, "50,16,35"))
    scene()
  })
}

// Commands to run on that cruise.
pub table Invocation | arguments: Str {
  finishing          | "read cruise finishing"
  conflicting        | "read cruise conflicting"
  discard_part       | "discard cruise 9 --part 2"
  discard_cast       | "discard cruise 8"
  status             | "status cruise"
  profile            | "profile cruise 7"
}

// A small world, in which duplicates, conflicts and whole casts are all common.
table Sent     | number: Int | total: Int | samples: Str {
  top          | 1           | 2          | "2,20,35 10,20,35"
  bottom       | 2           | 2          | "30,19.8,35 100,15,35"
  other_bottom | 2           | 2          | "100,15,35"
  stray        | 3           | 3          | "200,5,35"
}

type Fate = intact | garbled | last_of_the_day
type Sending { is_second_cast: Bool, sent: Sent, fate: Fate }
type Sendings = List<Sending> where it.size <= 12

// What the spec says of a cast, given every intact part that has come.
fn expected_line(cast: Int, came: [Sent], largest_total: Int) -> Text {
  total = if came.is_empty() { largest_total } else if came.has(:stray) { 3 } else { 2 }
  missing = [1, 2, 3].filter(k => k <= total and not came.any(sent => sent.number == k))
  var faults = List<Text>()
  match missing[..] {
    [] => {}
    [k] => faults.push("missing part {k} of {total}")
    else => faults.push("missing parts 1-{missing.size} of {total}")
  }

  if came.has(:bottom) and came.has(:other_bottom) { faults.push("conflicting copies of part 2") }
  if came.has(:stray) and came.any(sent => sent != :stray) {
    faults.push("its parts disagree on the total (2 or 3)")
  }

  if not faults.is_empty() { return "cast {cast}: held: {faults.join("; ")}\n" }
  (depth, count) = if came.has(:bottom) { ("29.741", 4) } else { ("99.123", 3) }
  "cast {cast}: mixed-layer depth {depth} m (+0.03 kg/m3 from 9.914 m); "
    + "{count} samples, 1.982 to 99.123 m\n"
}

test "the outcome depends only on which parts came, and not on when" (sendings: Sendings)
    with scenarios {
  set_time_limit(120s)
  with_tool(() => {
    var today = List<Text>()
    for Sending { is_second_cast, sent, fate } in sendings {
      message = ship.part(if is_second_cast { 2 } else { 1 }, sent.number, sent.total, sent.samples)
      today.push(if fate == :garbled { message.replace(",35\n", ",36\n") } else { message })
      if fate == :last_of_the_day { expect read(replace(edit today, [])).exit_code == 0 }
    }

    expect read(today).exit_code == 0

    var expected = ""
    for cast in 1..=2 {
      own = sendings.filter(sending => sending.is_second_cast == (cast == 2))
      largest_total = own.map(sending => sending.sent.total).max() else continue
      came = own.filter(sending => sending.fate != :garbled).map(sending => sending.sent)
      line = expected_line(cast, came, largest_total)
      expected.add(line)
      expect (read_file("cruise/profiles/{cast}.csv") is none) == line.contains("held")
    }

    expect run_command("status cruise").stdout == expected
  })
}

type Number = Int where 1 <= it <= 2
type PartNumber = Int where 1 <= it <= 3

type Step =
  | receive(cast: Number, sent: Sent)
  | receive_whole(cast: Number)
  | receive_garbled(cast: Number, sent: Sent)
  | discard_part(cast: Number, part: PartNumber)
  | discard_cast(cast: Number)

type Steps = List<Step> where it.size <= 10

// The intact parts of a cast that haven't been discarded, and the largest total in its subjects.
data Kept { came: List<Sent> = [], largest_total: Int = 0 }

fn Kept.line(self, cast: Int) -> Text {
  if @largest_total == 0 { "" } else { expected_line(cast, @came, @largest_total) }
}

fn Kept.is_held(self) -> Bool { @line(1).contains("held") }

// The pressures in its profile, if it has one.
fn Kept.pressures(self) -> Text? {
  if @largest_total == 0 or @is_held() { return none }
  if @came.has(:bottom) { "2.000 10.000 30.000 100.000" } else { "2.000 10.000 100.000" }
}

fn Kept.receive(edit self, cast: Int, parts: [Sent], is_garbled: Bool = false) {
  messages = parts.map(sent => ship.part(cast, sent.number, sent.total, sent.samples))
  arrived = if is_garbled { messages.map(text => text.replace(",35\n", ",36\n")) } else { messages }
  if not is_garbled { @came.extend(parts) }
  for sent in parts { @largest_total = max(@largest_total, sent.total) }
  expect read(arrived).stdout.contains(@line(cast))
}

fn Kept.discard_part(edit self, cast: Int, part: Int) {
  is_allowed = @is_held() and @came.any(sent => sent.number == part)
  if is_allowed { @came.retain(sent => sent.number != part) }
  result = run_command("discard cruise {cast} --part {part}")
  expect (result.exit_code, result.stdout) == if is_allowed { (0, @line(cast)) } else { (2, "") }
}

fn Kept.discard_cast(edit self, cast: Int) {
  expect run_command("discard cruise {cast}").exit_code == if @is_held() { 0 } else { 2 }
  if @is_held() { self = Kept {} }
}

fn saved_pressures(cast: Int) -> Text? {
  csv = try read_file("cruise/profiles/{cast}.csv")
  csv.lines()[1..].map(row => row.cut(',').0).join(" ")
}

test "every part counts until it's discarded, and no longer" (steps: Steps) with scenarios {
  set_time_limit(120s)
  with_tool(() => {
    _ = read([])
    var model = Map.of_pairs([(1, Kept {}), (2, Kept {})])
    for step in steps {
      match step {
        :receive(cast, sent) => model[cast].receive(cast, [sent])
        :receive_whole(cast) => model[cast].receive(cast, [:bottom, :top])
        :receive_garbled(cast, sent) => model[cast].receive(cast, [sent], is_garbled: true)
        :discard_part(cast, part) => model[cast].discard_part(cast, part)
        :discard_cast(cast) => model[cast].discard_cast(cast)
      }

      expect run_command("status cruise").stdout == model[1].line(1) + model[2].line(2)
      for cast, kept in model { expect saved_pressures(cast) == kept.pressures() }
    }
  })
}

// Some of these hold a cast only without cleaning, some only with it, and some either way.
table RawChunk | samples: Str {
  steady       | "2,20,35 10,20,35"
  with_upcast  | "30,19,35 40,15,35 20,20,35"
  with_fill    | "50,-999,35 60,14,35"
  in_the_air   | "0,22,0.01"
  two_columns  | "70,14"
}

type RawStep =
  | receive(cast: Number, part: Number, total: Number, chunk: RawChunk)
  | discard_part(cast: Number, part: Number)
  | discard_cast(cast: Number)

type RawSteps = List<RawStep> where it.size <= 6

fn RawStep.run(self, folder: Str, options: Str) -> CommandResult {
  match self {
    :receive(cast, part, total, chunk) => run_command(
      "read {folder} - {options}",
      input: ship.part(cast, min(part, total), total, chunk.samples),
    )
    :discard_part(cast, part) => run_command("discard {folder} {cast} --part {part} {options}")
    :discard_cast(cast) => run_command("discard {folder} {cast} {options}")
  }
}

fn files_in(folder: Str) -> Map<Text, List<u8>> {
  var files = Map<Text, List<u8>>()
  for path, contents in all_files() {
    if path.strip_prefix("{folder}/") is some(name) { files[name] = contents }
  }

  files
}

test "the folder ends the same with or without cleaning" (steps: RawSteps) with scenarios {
  set_time_limit(120s)
  with_tool(() => {
    for step in [RawStep.receive(1, 1, 2, :steady)] + steps {
      expect step.run("plain", "").exit_code == step.run("cleaned", "--clean").exit_code
      expect files_in("plain").has("pending.json") and files_in("plain") == files_in("cleaned")
    }

    // And profile refuses just the casts that status doesn't list, or calls held.
    for options in ["", "--clean"] {
      lines = run_command("status cleaned {options}").stdout.lines().map(line => "{line}")
      for cast in 1..=2 {
        is_shown =
          lines.any(line => line.starts_with("cast {cast}: ") and not line.contains("held"))
        result = run_command("profile cleaned {cast} {options}")
        expect (result.exit_code, result.stdout.is_empty())
          == if is_shown { (0, false) } else { (2, true) }
      }
    }

    expect files_in("plain") == files_in("cleaned")
  })
}

test "the folder ends the same with or without top" (steps: RawSteps, is_cleaned: Bool)
    with scenarios {
  set_time_limit(120s)
  usual = if is_cleaned { "--clean" } else { "" }
  from_top = "{usual} --near-surface top"
  with_tool(() => {
    for step in [RawStep.receive(1, 1, 2, :steady)] + steps {
      (plain, topped) = (step.run("plain", usual), step.run("topped", from_top))
      expect (plain.exit_code, plain.stderr) == (topped.exit_code, topped.stderr)
      expect held_lines(plain) == held_lines(topped)
      expect files_in("plain").has("pending.json") and files_in("plain") == files_in("topped")
    }

    for cast in 1..=2 {
      expect run_command("profile plain {cast} {usual}")
        == run_command("profile topped {cast} {from_top}")
    }

    _ = run_command("status topped {from_top}")
    expect files_in("plain") == files_in("topped")
  })
}

fn held_lines(result: CommandResult) -> Text {
  result.stdout.lines().filter(line => line.contains(": held: ")).join("\n")
}
