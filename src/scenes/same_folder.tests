// Drawn runs of commands, which show that --clean and top only change what's printed.
import server/scenarios { CommandResult, run_command }
import ../main { all_files, with_tool }
import ../ship

// Some of these hold a cast only without cleaning, some only with it, and some either way.
table RawChunk | samples: Str {
  steady       | "2,20,35 10,20,35"
  with_upcast  | "30,19,35 40,15,35 20,20,35"
  with_fill    | "50,-999,35 60,14,35"
  in_the_air   | "0,22,0.01"
  two_columns  | "70,14"
}

type Number = Int where 1 <= it <= 2

type RawStep =
  | receive(cast: Number, part: Number, total: Number, chunk: RawChunk)
  | discard_part(cast: Number, part: Number)
  | discard_cast(cast: Number)

type RawSteps = List<RawStep> where it.size <= 6

fn RawStep.run(self, folder: Str, options: Str) -> CommandResult {
  match self {
    :receive(cast, part, total, chunk) => run_command(
      "read {folder} - {options}",
      input: ship.part(cast, min(part, total), total, chunk.samples),
    )
    :discard_part(cast, part) => run_command("discard {folder} {cast} --part {part} {options}")
    :discard_cast(cast) => run_command("discard {folder} {cast} {options}")
  }
}

fn files_in(folder: Str) -> Map<Text, List<u8>> {
  var files = Map<Text, List<u8>>()
  for path, contents in all_files() {
    if path.strip_prefix("{folder}/") is some(name) { files[name] = contents }
  }

  files
}

fn held_lines(result: CommandResult) -> Text {
  result.stdout.lines().filter(line => line.contains(": held: ")).join("\n")
}

test "the folder ends the same with or without cleaning" (steps: RawSteps) with scenarios {
  set_time_limit(120s)
  with_tool(() => {
    for step in [RawStep.receive(1, 1, 2, :steady)] + steps {
      expect step.run("plain", "").exit_code == step.run("cleaned", "--clean").exit_code
      expect files_in("plain").has("pending.json") and files_in("plain") == files_in("cleaned")
    }

    // And profile refuses just the casts that status doesn't list, or calls held.
    for options in ["", "--clean"] {
      lines = run_command("status cleaned {options}").stdout.lines().map(line => "{line}")
      for cast in 1..=2 {
        is_shown =
          lines.any(line => line.starts_with("cast {cast}: ") and not line.contains("held"))
        result = run_command("profile cleaned {cast} {options}")
        expect (result.exit_code, result.stdout.is_empty())
          == if is_shown { (0, false) } else { (2, true) }
      }
    }

    expect files_in("plain") == files_in("cleaned")
  })
}

test "the folder ends the same with or without top" (steps: RawSteps, is_cleaned: Bool)
    with scenarios {
  set_time_limit(120s)
  usual = if is_cleaned { "--clean" } else { "" }
  from_top = "{usual} --near-surface top"
  with_tool(() => {
    for step in [RawStep.receive(1, 1, 2, :steady)] + steps {
      (plain, topped) = (step.run("plain", usual), step.run("topped", from_top))
      expect (plain.exit_code, plain.stderr) == (topped.exit_code, topped.stderr)
      expect held_lines(plain) == held_lines(topped)
      expect files_in("plain").has("pending.json") and files_in("plain") == files_in("topped")
    }

    for cast in 1..=2 {
      expect run_command("profile plain {cast} {usual}")
        == run_command("profile topped {cast} {from_top}")
    }

    _ = run_command("status topped {from_top}")
    expect files_in("plain") == files_in("topped")
  })
}
