// These tests run the real main on a simulated machine.
import server/scenarios {
  CommandResult, check_all_or_nothing, check_concurrent, main_host, power_loss, read_file,
  remove_file, run_command, write_file,
}
import ./ship

pub fn with_tool(scene: fn()) { scenarios.run(main, autostart: false, scene) }

// Reads the messages into the folder named cruise.
pub fn read(messages: [Text], options: Str = "") -> CommandResult {
  run_command("read cruise - {options}", input: messages.join(""))
}

pub fn refusal(reason: Str) -> CommandResult {
  CommandResult { exit_code: 2, stderr: "casts: {reason}\n" }
}

pub fn saved_file(name: Str) -> Text { read_file("cruise/{name}") else panic("the file was saved") }

pub fn all_files() -> Map<Text, List<u8>> { main_host().edit_disk(disk => copy disk.files) }

// The two parts of cast 7, and a copy that conflicts with the second.
pub fn upper() -> Text { ship.part(7, 1, 2, "2,20,35 10,20,35") }
pub fn lower() -> Text { ship.part(7, 2, 2, "30,19.8,35 100,15,35") }
pub fn other_lower() -> Text { ship.part(7, 2, 2, "30,20,35 100,15,35") }

// What's reported once cast 7 has upper() and lower().
pub const extent = "4 samples, 1.982 to 99.123 m"
pub const finished = "cast 7: mixed-layer depth 29.741 m (+0.03 kg/m3 from 9.914 m); {extent}\n"

// Two chunks for any other cast, and what's reported of one that has both.
pub const mixed_water = "2,18,35 10,18,35 20,18,35"
pub const cooler_water = "30,18,35 40,15,35 50,14,35"

pub const six_samples =
  "mixed-layer depth 39.654 m (+0.03 kg/m3 from 9.914 m); 6 samples, 1.982 to 49.567 m"

// Every part of a cast, last first.
pub fn whole_cast(cast: Int, chunks: [Text]) -> List<Text> {
  List.filled_by(chunks.size, i => ship.part(cast, i + 1, chunks.size, chunks[i])).reversed()
}

test "a damaged pending file is neither used nor replaced" with scenarios {
  with_tool(() => {
    _ = read([lower()])
    saved = read_file("cruise/pending.json") else panic("a cast is held")
    for damaged in ["", saved[..saved.size / 2], saved.replace("19.8", "19.9")] {
      write_file("cruise/pending.json", damaged)
      result = read([upper()])
      expect result.exit_code == 2 and result.stdout == ""
      expect result.stderr.starts_with("casts: pending.json can't be read: ")
      expect read_file("cruise/pending.json") == damaged
    }
  })
}

const no_pending_file = "casts: pending.json is missing, but the folder has archived casts; "
  + "restore it or read the mail into a new folder\n"

test "a deleted pending file doesn't let another version replace a finished cast" with scenarios {
  with_tool(() => {
    _ = read([upper(), lower(), ship.part(8, 1, 2, "5,20,35")])
    (pending, profile) = (saved_file("pending.json"), saved_file("profiles/7.csv"))
    remove_file("cruise/pending.json")
    expect read([upper(), other_lower()]) == CommandResult { exit_code: 2, stderr: no_pending_file }
    expect saved_file("profiles/7.csv") == profile

    write_file("cruise/pending.json", pending)
    expect run_command("status cruise").stdout == "{finished}cast 8: held: missing part 2 of 2\n"
  })
}

// Expects every command that needs cast 7's archive to fail, and to change none of its files.
// `others` is what status says of the other casts.
fn expect_unreadable_archive(others: Str = "") {
  files = ["cruise/pending.json", "cruise/archive/7.json", "cruise/profiles/7.csv"]
  contents = files.map(file => read_file(file))
  for result in [read([lower()]), read([other_lower()]), run_command("profile cruise 7")] {
    expect result.exit_code == 2 and result.stdout == ""
    expect result.stderr.starts_with("casts: archive/7.json can't be read: ")
    expect result.stderr.ends_with("; restore the archive or discard the cast\n")
  }

  status = run_command("status cruise")
  expect status.exit_code == 2 and status.stdout == "cast 7: its archive can't be read\n{others}"
  expect status.stderr.starts_with("casts: archive/7.json can't be read: ")
  expect files.map(file => read_file(file)) == contents
}

test "a damaged or missing archive is neither used nor replaced" with scenarios {
  with_tool(() => {
    _ = read([upper(), lower()])
    saved = saved_file("archive/7.json")
    for damaged in ["", saved[..saved.size / 2], saved.replace("19.8", "19.9")] {
      write_file("cruise/archive/7.json", damaged)
      expect_unreadable_archive()
    }

    remove_file("cruise/archive/7.json")
    expect_unreadable_archive()
    expect read([ship.part(8, 1, 2, "5,20,35")]).stdout == "cast 8: held: missing part 2 of 2\n"

    write_file("cruise/archive/7.json", saved)
    expect read([lower()]).stdout == "{finished}cast 8: held: missing part 2 of 2\n"
  })
}

test "an archive is damaged if it isn't a whole cast, even with good checksums" with scenarios {
  with_tool(() => {
    _ = read([upper(), lower()])
    saved = saved_file("archive/7.json")
    renumbered = saved.replace(`"number": 2`, `"number": 1`)
    for damaged in [`{"cast": {}}`, renumbered, saved.replace(`"total": 2`, `"total": 3`)] {
      write_file("cruise/archive/7.json", damaged)
      expect_unreadable_archive()
    }
  })
}

test "another cast's archive isn't taken for this one's" with scenarios {
  with_tool(() => {
    _ = read([upper(), lower()] + whole_cast(8, [mixed_water, cooler_water]))
    write_file("cruise/archive/7.json", saved_file("archive/8.json"))
    expect_unreadable_archive("cast 8: {six_samples}\n")
    expect run_command("status cruise").stderr
      == "casts: archive/7.json can't be read: it's the archive of cast 8\n"
  })
}

test "an archive from before numbers were saved is still read" with scenarios {
  with_tool(() => {
    _ = read([upper(), lower()])
    saved = saved_file("archive/7.json")
    expect saved.contains(`"number": 7,`)
    write_file("cruise/archive/7.json", saved.replace(`"number": 7,`, ""))
    expect run_command("status cruise") == CommandResult { stdout: finished }
  })
}

test "a cast whose archive is lost hides no other, and can be read afresh" with scenarios {
  with_tool(() => {
    first = whole_cast(1, [mixed_water, cooler_water])
    _ = read(first + [upper(), lower(), ship.part(8, 1, 2, mixed_water)])
    remove_file("cruise/archive/1.json")
    held = "cast 8: held: missing part 2 of 2\n"
    cause = `casts: archive/1.json can't be read: "cruise/archive/1.json": no such file or folder`
    expect run_command("status cruise") == CommandResult {
      exit_code: 2,
      stdout: "cast 1: its archive can't be read\n{finished}{held}",
      stderr: "{cause}\n",
    }

    expect read(first) == CommandResult {
      exit_code: 2,
      stderr: "{cause}; restore the archive or discard the cast\n",
    }

    expect run_command("discard cruise 1") == CommandResult { stdout: "cast 1: discarded\n" }
    expect read(first).stdout == "cast 1: {six_samples}\n{held}"
  })
}

// One that's only `denied` can't be read just now, but may well be sound.
type ArchiveState = sound | missing | emptied | cut_short | altered | another_casts | denied

fn ArchiveState.apply(self, cast: Int) {
  (path, saved) = ("cruise/archive/{cast}.json", saved_file("archive/{cast}.json"))
  match self {
    :sound => {}
    :missing => remove_file(path)
    :emptied => write_file(path, "")
    :cut_short => write_file(path, saved[..saved.size / 2])
    :altered => write_file(path, saved.replace("40,15", "40,16"))
    :another_casts => write_file(path, saved.replace(": {cast},", ": 9,"))
    :denied => main_host().edit_disk(disk => disk.denied.push(path))
  }
}

test "each cast is reported and discarded by the state of its own archive" (
  states: [ArchiveState; 3],
) with scenarios {
  set_time_limit(120s)
  with_tool(() => {
    casts = [4, 5, 6]
    _ = read(casts.flat_map(cast => whole_cast(cast, [mixed_water, cooler_water])))
    var expected = "", causes = List<Text>()
    for at, cast in casts {
      states[at].apply(cast)
      is_sound = states[at] == :sound
      expected.add(
        "cast {cast}: {if is_sound { six_samples } else { "its archive can't be read" }}\n"
      )
      if not is_sound { causes.push("casts: archive/{cast}.json") }
    }

    status = run_command("status cruise")
    expect status.stdout == expected and status.exit_code == if causes.is_empty() { 0 } else { 2 }
    expect status.stderr.lines().map(line => "{line.cut_text(" can't be read: ").0}") == causes

    for at, cast in casts {
      files = all_files()
      expect run_command("discard cruise {cast} --part 1").exit_code == 2 and all_files() == files

      result = run_command("discard cruise {cast}")
      if states[at] is :sound | :denied {
        expect result.exit_code == 2 and all_files() == files
      } else {
        expect result == CommandResult { stdout: "cast {cast}: discarded\n" }
        expect read_file("cruise/profiles/{cast}.csv") is none
        expect read(whole_cast(cast, [mixed_water])).stdout
          .starts_with("cast {cast}: no mixed-layer")
      }
    }
  })
}

test "a run that stops at a damaged archive finishes no other cast" with scenarios {
  with_tool(() => {
    _ = read([ship.part(1, 1, 2, "5,20,35"), upper(), lower()])
    saved = saved_file("archive/7.json")
    write_file("cruise/archive/7.json", "damaged")
    expect read([ship.part(1, 2, 2, "50,15,35"), lower()]).exit_code == 2
    expect read_file("cruise/profiles/1.csv") is none

    write_file("cruise/archive/7.json", saved)
    expect read([ship.part(1, 1, 2, "6,20,35"), lower()]).stdout
      == "cast 1: held: missing part 2 of 2; conflicting copies of part 1\n{finished}"
    expect read_file("cruise/profiles/1.csv") is none
  })
}

// Cast 7 is finished, cast 8 lacks a part, and cast 9 has a stray one.
fn with_cruise(scene: fn()) {
  with_tool(() => {
    stray = [ship.part(9, 1, 1, "5,20,35"), ship.part(9, 2, 2, "6,20,35")]
    _ = read([upper(), lower(), ship.part(8, 1, 2, "5,20,35")] + stray)
    write_file("finishing", ship.part(8, 2, 2, "50,15,35") + ship.part(10, 1, 3, "5,20,35"))
    write_file("conflicting", other_lower() + ship.part(8, 2, 2, "50,16,35"))
    scene()
  })
}

table Invocation | arguments: Str {
  finishing      | "read cruise finishing"
  conflicting    | "read cruise conflicting"
  discard_part   | "discard cruise 9 --part 2"
  discard_cast   | "discard cruise 8"
  status         | "status cruise"
  profile        | "profile cruise 7"
}

test "two runs at once act as if one ran after the other" (first: Invocation, second: Invocation)
    with scenarios {
  set_time_limit(120s)
  with_cruise(() => check_concurrent(first.arguments, second.arguments))
}

test "a crash or a failing disk loses no part" with scenarios {
  set_time_limit(120s)
  run = each(Invocation.finishing, :conflicting, :discard_part, :discard_cast)
  with_cruise(() => check_all_or_nothing(run.arguments, reads: ["status cruise"]))
}

test "discarding a cast whose archive is lost can be run again after a crash" with scenarios {
  set_time_limit(120s)
  with_cruise(() => {
    remove_file("cruise/archive/7.json")
    check_all_or_nothing("discard cruise 7", reads: ["status cruise"])
  })
}

test "a crash or a failing disk never lets a sound archive's cast be discarded" with scenarios {
  set_time_limit(120s)
  with_cruise(() => {
    simulate(() => { _ = run_command("discard cruise 7") })
    expect run_command("status cruise").stdout.starts_with(finished)
    expect read_file("cruise/profiles/7.csv") is not none
  })
}

test "after a crash, the next run leaves no profile of a held or discarded cast" with scenarios {
  set_time_limit(120s)
  cut_short = each(Invocation.finishing, :discard_part)
  next = each("read cruise other", "discard cruise 8", "discard cruise 9")
  with_cruise(() => {
    write_file("other", ship.part(8, 1, 2, "6,20,35"))
    simulate(() => { _ = run_command(cut_short.arguments) })

    // A cast can't be discarded if the first run did finish it.
    result = run_command(next)
    expect result.exit_code == 0 or result.stderr.ends_with(" isn't held\n")
    power_loss()

    status = run_command("status cruise").stdout
    for cast in 7..=10 {
      is_finished = status.lines().any(line => {
        line.starts_with("cast {cast}: ") and not line.contains("held")
      })

      expect (read_file("cruise/profiles/{cast}.csv") is not none) == is_finished
    }
  })
}

test "no command does anything in a folder that has archives but no pending file" with scenarios {
  set_time_limit(120s)
  (earlier, next) = (each(Invocation.all), each(Invocation.all))
  with_cruise(() => {
    _ = run_command(earlier.arguments)
    remove_file("cruise/pending.json")
    files = all_files()
    expect run_command(next.arguments) == CommandResult { exit_code: 2, stderr: no_pending_file }
    expect all_files() == files
  })
}

test "a folder with other files, but no cast's archive, is a new cruise" with scenarios {
  with_tool(() => {
    write_file("cruise/{each("7.json", "archive/.7.json", "archive/notes.json", "archive/7")}", "")
    files = all_files()
    expect run_command("status cruise") == CommandResult {}
    expect all_files() == files
    expect read([upper(), lower()]).stdout == finished
  })
}

test "a first read can be run again, wherever it was cut short" with scenarios {
  set_time_limit(120s)
  with_tool(() => {
    write_file("first", upper() + lower() + ship.part(8, 1, 2, "5,20,35"))
    simulate(() => { _ = run_command("read cruise first") })

    expected = "{finished}cast 8: held: missing part 2 of 2\n"
    expect run_command("read cruise first").stdout == expected
    power_loss()
    expect run_command("status cruise") == CommandResult { stdout: expected }
  })
}

// A small world, in which duplicates, conflicts and whole casts are all common.
table Sent     | number: Int | total: Int | samples: Str {
  top          | 1           | 2          | "2,20,35 10,20,35"
  bottom       | 2           | 2          | "30,19.8,35 100,15,35"
  other_bottom | 2           | 2          | "100,15,35"
  stray        | 3           | 3          | "200,5,35"
}

type Fate = intact | garbled | last_of_the_day
type Sending { is_second_cast: Bool, sent: Sent, fate: Fate }
type Sendings = List<Sending> where it.size <= 12

// What the spec says of a cast, given every intact part that has come.
fn expected_line(cast: Int, came: [Sent], largest_total: Int) -> Text {
  total = if came.is_empty() { largest_total } else if came.has(:stray) { 3 } else { 2 }
  missing = [1, 2, 3].filter(k => k <= total and not came.any(sent => sent.number == k))
  var faults = List<Text>()
  match missing[..] {
    [] => {}
    [k] => faults.push("missing part {k} of {total}")
    else => faults.push("missing parts 1-{missing.size} of {total}")
  }

  if came.has(:bottom) and came.has(:other_bottom) { faults.push("conflicting copies of part 2") }
  if came.has(:stray) and came.any(sent => sent != :stray) {
    faults.push("its parts disagree on the total (2 or 3)")
  }

  if not faults.is_empty() { return "cast {cast}: held: {faults.join("; ")}\n" }
  (depth, count) = if came.has(:bottom) { ("29.741", 4) } else { ("99.123", 3) }
  "cast {cast}: mixed-layer depth {depth} m (+0.03 kg/m3 from 9.914 m); "
    + "{count} samples, 1.982 to 99.123 m\n"
}

test "the outcome depends only on which parts came, and not on when" (sendings: Sendings)
    with scenarios {
  set_time_limit(120s)
  with_tool(() => {
    var today = List<Text>()
    for Sending { is_second_cast, sent, fate } in sendings {
      message = ship.part(if is_second_cast { 2 } else { 1 }, sent.number, sent.total, sent.samples)
      today.push(if fate == :garbled { message.replace(",35\n", ",36\n") } else { message })
      if fate == :last_of_the_day { expect read(replace(edit today, [])).exit_code == 0 }
    }

    expect read(today).exit_code == 0

    var expected = ""
    for cast in 1..=2 {
      own = sendings.filter(sending => sending.is_second_cast == (cast == 2))
      largest_total = own.map(sending => sending.sent.total).max() else continue
      came = own.filter(sending => sending.fate != :garbled).map(sending => sending.sent)
      line = expected_line(cast, came, largest_total)
      expected.add(line)
      expect (read_file("cruise/profiles/{cast}.csv") is none) == line.contains("held")
    }

    expect run_command("status cruise").stdout == expected
  })
}

type Number = Int where 1 <= it <= 2
type PartNumber = Int where 1 <= it <= 3

type Step =
  | receive(cast: Number, sent: Sent)
  | receive_whole(cast: Number)
  | receive_garbled(cast: Number, sent: Sent)
  | discard_part(cast: Number, part: PartNumber)
  | discard_cast(cast: Number)

type Steps = List<Step> where it.size <= 10

// The intact parts of a cast that haven't been discarded, and the largest total in its subjects.
data Kept { came: List<Sent> = [], largest_total: Int = 0 }

fn Kept.line(self, cast: Int) -> Text {
  if @largest_total == 0 { "" } else { expected_line(cast, @came, @largest_total) }
}

fn Kept.is_held(self) -> Bool { @line(1).contains("held") }

// The pressures in its profile, if it has one.
fn Kept.pressures(self) -> Text? {
  if @largest_total == 0 or @is_held() { return none }
  if @came.has(:bottom) { "2.000 10.000 30.000 100.000" } else { "2.000 10.000 100.000" }
}

fn Kept.receive(edit self, cast: Int, parts: [Sent], is_garbled: Bool = false) {
  messages = parts.map(sent => ship.part(cast, sent.number, sent.total, sent.samples))
  arrived = if is_garbled { messages.map(text => text.replace(",35\n", ",36\n")) } else { messages }
  if not is_garbled { @came.extend(parts) }
  for sent in parts { @largest_total = max(@largest_total, sent.total) }
  expect read(arrived).stdout.contains(@line(cast))
}

fn Kept.discard_part(edit self, cast: Int, part: Int) {
  is_allowed = @is_held() and @came.any(sent => sent.number == part)
  if is_allowed { @came.retain(sent => sent.number != part) }
  result = run_command("discard cruise {cast} --part {part}")
  expect (result.exit_code, result.stdout) == if is_allowed { (0, @line(cast)) } else { (2, "") }
}

fn Kept.discard_cast(edit self, cast: Int) {
  expect run_command("discard cruise {cast}").exit_code == if @is_held() { 0 } else { 2 }
  if @is_held() { self = Kept {} }
}

fn saved_pressures(cast: Int) -> Text? {
  csv = try read_file("cruise/profiles/{cast}.csv")
  csv.lines()[1..].map(row => row.cut(',').0).join(" ")
}

test "every part counts until it's discarded, and no longer" (steps: Steps) with scenarios {
  set_time_limit(120s)
  with_tool(() => {
    _ = read([])
    var model = Map.of_pairs([(1, Kept {}), (2, Kept {})])
    for step in steps {
      match step {
        :receive(cast, sent) => model[cast].receive(cast, [sent])
        :receive_whole(cast) => model[cast].receive(cast, [:bottom, :top])
        :receive_garbled(cast, sent) => model[cast].receive(cast, [sent], is_garbled: true)
        :discard_part(cast, part) => model[cast].discard_part(cast, part)
        :discard_cast(cast) => model[cast].discard_cast(cast)
      }

      expect run_command("status cruise").stdout == model[1].line(1) + model[2].line(2)
      for cast, kept in model { expect saved_pressures(cast) == kept.pressures() }
    }
  })
}

// Some of these hold a cast only without cleaning, some only with it, and some either way.
table RawChunk | samples: Str {
  steady       | "2,20,35 10,20,35"
  with_upcast  | "30,19,35 40,15,35 20,20,35"
  with_fill    | "50,-999,35 60,14,35"
  in_the_air   | "0,22,0.01"
  two_columns  | "70,14"
}

type RawStep =
  | receive(cast: Number, part: Number, total: Number, chunk: RawChunk)
  | discard_part(cast: Number, part: Number)
  | discard_cast(cast: Number)

type RawSteps = List<RawStep> where it.size <= 6

fn RawStep.run(self, folder: Str, options: Str) -> CommandResult {
  match self {
    :receive(cast, part, total, chunk) => run_command(
      "read {folder} - {options}",
      input: ship.part(cast, min(part, total), total, chunk.samples),
    )
    :discard_part(cast, part) => run_command("discard {folder} {cast} --part {part} {options}")
    :discard_cast(cast) => run_command("discard {folder} {cast} {options}")
  }
}

fn files_in(folder: Str) -> Map<Text, List<u8>> {
  var files = Map<Text, List<u8>>()
  for path, contents in all_files() {
    if path.strip_prefix("{folder}/") is some(name) { files[name] = contents }
  }

  files
}

test "the folder ends the same with or without cleaning" (steps: RawSteps) with scenarios {
  set_time_limit(120s)
  with_tool(() => {
    for step in [RawStep.receive(1, 1, 2, :steady)] + steps {
      expect step.run("plain", "").exit_code == step.run("cleaned", "--clean").exit_code
      expect files_in("plain").has("pending.json") and files_in("plain") == files_in("cleaned")
    }

    // And profile refuses just the casts that status doesn't list, or calls held.
    for options in ["", "--clean"] {
      lines = run_command("status cleaned {options}").stdout.lines().map(line => "{line}")
      for cast in 1..=2 {
        is_shown =
          lines.any(line => line.starts_with("cast {cast}: ") and not line.contains("held"))
        result = run_command("profile cleaned {cast} {options}")
        expect (result.exit_code, result.stdout.is_empty())
          == if is_shown { (0, false) } else { (2, true) }
      }
    }

    expect files_in("plain") == files_in("cleaned")
  })
}

test "the folder ends the same with or without top" (steps: RawSteps, is_cleaned: Bool)
    with scenarios {
  set_time_limit(120s)
  usual = if is_cleaned { "--clean" } else { "" }
  from_top = "{usual} --near-surface top"
  with_tool(() => {
    for step in [RawStep.receive(1, 1, 2, :steady)] + steps {
      (plain, topped) = (step.run("plain", usual), step.run("topped", from_top))
      expect (plain.exit_code, plain.stderr) == (topped.exit_code, topped.stderr)
      expect held_lines(plain) == held_lines(topped)
      expect files_in("plain").has("pending.json") and files_in("plain") == files_in("topped")
    }

    for cast in 1..=2 {
      expect run_command("profile plain {cast} {usual}")
        == run_command("profile topped {cast} {from_top}")
    }

    _ = run_command("status topped {from_top}")
    expect files_in("plain") == files_in("topped")
  })
}

fn held_lines(result: CommandResult) -> Text {
  result.stdout.lines().filter(line => line.contains(": held: ")).join("\n")
}
