// A folder whose pending.json or archives are missing or damaged.
import server/scenarios {
  CommandResult, main_host, read_file, remove_file, run_command, write_file,
}
import ../main {
  Invocation, all_files, cooler_water, finished, lower, mixed_water, other_lower, read, saved_file,
  six_samples, upper, whole_cast, with_cruise, with_tool,
}
import ../ship

test "a damaged pending file is neither used nor replaced" with scenarios {
  with_tool(() => {
    _ = read([lower()])
    saved = read_file("cruise/pending.json") else panic("a cast is held")
    for damaged in ["", saved[..saved.size / 2], saved.replace("19.8", "19.9")] {
      write_file("cruise/pending.json", damaged)
      result = read([upper()])
      expect result.exit_code == 2 and result.stdout == ""
      expect result.stderr.starts_with("casts: pending.json can't be read: ")
      expect read_file("cruise/pending.json") == damaged
    }
  })
}

const no_pending_file = "casts: pending.json is missing, but the folder has archived casts; "
  + "restore it or read the mail into a new folder\n"

test "a deleted pending file doesn't let another version replace a finished cast" with scenarios {
  with_tool(() => {
    _ = read([upper(), lower(), ship.part(8, 1, 2, "5,20,35")])
    (pending, profile) = (saved_file("pending.json"), saved_file("profiles/7.csv"))
    remove_file("cruise/pending.json")
    expect read([upper(), other_lower()]) == CommandResult { exit_code: 2, stderr: no_pending_file }
    expect saved_file("profiles/7.csv") == profile

    write_file("cruise/pending.json", pending)
    expect run_command("status cruise").stdout == "{finished}cast 8: held: missing part 2 of 2\n"
  })
}

test "no command does anything in a folder that has archives but no pending file" with scenarios {
  set_time_limit(120s)
  (earlier, next) = (each(Invocation.all), each(Invocation.all))
  with_cruise(() => {
    _ = run_command(earlier.arguments)
    remove_file("cruise/pending.json")
    files = all_files()
    expect run_command(next.arguments) == CommandResult { exit_code: 2, stderr: no_pending_file }
    expect all_files() == files
  })
}

test "a folder with other files, but no cast's archive, is a new cruise" with scenarios {
  with_tool(() => {
    write_file("cruise/{each("7.json", "archive/.7.json", "archive/notes.json", "archive/7")}", "")
    files = all_files()
    expect run_command("status cruise") == CommandResult {}
    expect all_files() == files
    expect read([upper(), lower()]).stdout == finished
  })
}

// Expects every command that needs cast 7's archive to fail, and to change none of its files.
// `others` is what status says of the other casts.
fn expect_unreadable_archive(others: Str = "") {
  files = ["cruise/pending.json", "cruise/archive/7.json", "cruise/profiles/7.csv"]
  contents = files.map(file => read_file(file))
  for result in [read([lower()]), read([other_lower()]), run_command("profile cruise 7")] {
    expect result.exit_code == 2 and result.stdout == ""
    expect result.stderr.starts_with("casts: archive/7.json can't be read: ")
    expect result.stderr.ends_with("; restore the archive or discard the cast\n")
  }

  status = run_command("status cruise")
  expect status.exit_code == 2 and status.stdout == "cast 7: its archive can't be read\n{others}"
  expect status.stderr.starts_with("casts: archive/7.json can't be read: ")
  expect files.map(file => read_file(file)) == contents
}

test "a damaged or missing archive is neither used nor replaced" with scenarios {
  with_tool(() => {
    _ = read([upper(), lower()])
    saved = saved_file("archive/7.json")
    for damaged in ["", saved[..saved.size / 2], saved.replace("19.8", "19.9")] {
      write_file("cruise/archive/7.json", damaged)
      expect_unreadable_archive()
    }

    remove_file("cruise/archive/7.json")
    expect_unreadable_archive()
    expect read([ship.part(8, 1, 2, "5,20,35")]).stdout == "cast 8: held: missing part 2 of 2\n"

    write_file("cruise/archive/7.json", saved)
    expect read([lower()]).stdout == "{finished}cast 8: held: missing part 2 of 2\n"
  })
}

test "an archive is damaged if it isn't a whole cast, even with good checksums" with scenarios {
  with_tool(() => {
    _ = read([upper(), lower()])
    saved = saved_file("archive/7.json")
    renumbered = saved.replace(`"number": 2`, `"number": 1`)
    for damaged in [`{"cast": {}}`, renumbered, saved.replace(`"total": 2`, `"total": 3`)] {
      write_file("cruise/archive/7.json", damaged)
      expect_unreadable_archive()
    }
  })
}

test "another cast's archive isn't taken for this one's" with scenarios {
  with_tool(() => {
    _ = read([upper(), lower()] + whole_cast(8, [mixed_water, cooler_water]))
    write_file("cruise/archive/7.json", saved_file("archive/8.json"))
    expect_unreadable_archive("cast 8: {six_samples}\n")
    expect run_command("status cruise").stderr
      == "casts: archive/7.json can't be read: it's the archive of cast 8\n"
  })
}

test "an archive from before numbers were saved is still read" with scenarios {
  with_tool(() => {
    _ = read([upper(), lower()])
    saved = saved_file("archive/7.json")
    expect saved.contains(`"number": 7,`)
    write_file("cruise/archive/7.json", saved.replace(`"number": 7,`, ""))
    expect run_command("status cruise") == CommandResult { stdout: finished }
  })
}

test "a cast whose archive is lost hides no other, and can be read afresh" with scenarios {
  with_tool(() => {
    first = whole_cast(1, [mixed_water, cooler_water])
    _ = read(first + [upper(), lower(), ship.part(8, 1, 2, mixed_water)])
    remove_file("cruise/archive/1.json")
    held = "cast 8: held: missing part 2 of 2\n"
    cause = `casts: archive/1.json can't be read: "cruise/archive/1.json": no such file or folder`
    expect run_command("status cruise") == CommandResult {
      exit_code: 2,
      stdout: "cast 1: its archive can't be read\n{finished}{held}",
      stderr: "{cause}\n",
    }

    expect read(first) == CommandResult {
      exit_code: 2,
      stderr: "{cause}; restore the archive or discard the cast\n",
    }

    expect run_command("discard cruise 1") == CommandResult { stdout: "cast 1: discarded\n" }
    expect read(first).stdout == "cast 1: {six_samples}\n{held}"
  })
}

// One that's only `denied` can't be read just now, but may well be sound.
type ArchiveState = sound | missing | emptied | cut_short | altered | another_casts | denied

fn ArchiveState.apply(self, cast: Int) {
  (path, saved) = ("cruise/archive/{cast}.json", saved_file("archive/{cast}.json"))
  match self {
    :sound => {}
    :missing => remove_file(path)
    :emptied => write_file(path, "")
    :cut_short => write_file(path, saved[..saved.size / 2])
    :altered => write_file(path, saved.replace("40,15", "40,16"))
    :another_casts => write_file(path, saved.replace(": {cast},", ": 9,"))
    :denied => main_host().edit_disk(disk => disk.denied.push(path))
  }
}

test "each cast is reported and discarded by the state of its own archive" (
  states: [ArchiveState; 3],
) with scenarios {
  set_time_limit(120s)
  with_tool(() => {
    casts = [4, 5, 6]
    _ = read(casts.flat_map(cast => whole_cast(cast, [mixed_water, cooler_water])))
    var expected = "", causes = List<Text>()
    for at, cast in casts {
      states[at].apply(cast)
      is_sound = states[at] == :sound
      expected.add(
        "cast {cast}: {if is_sound { six_samples } else { "its archive can't be read" }}\n"
      )
      if not is_sound { causes.push("casts: archive/{cast}.json") }
    }

    status = run_command("status cruise")
    expect status.stdout == expected and status.exit_code == if causes.is_empty() { 0 } else { 2 }
    expect status.stderr.lines().map(line => "{line.cut_text(" can't be read: ").0}") == causes

    for at, cast in casts {
      files = all_files()
      expect run_command("discard cruise {cast} --part 1").exit_code == 2 and all_files() == files

      result = run_command("discard cruise {cast}")
      if states[at] is :sound | :denied {
        expect result.exit_code == 2 and all_files() == files
      } else {
        expect result == CommandResult { stdout: "cast {cast}: discarded\n" }
        expect read_file("cruise/profiles/{cast}.csv") is none
        expect read(whole_cast(cast, [mixed_water])).stdout
          .starts_with("cast {cast}: no mixed-layer")
      }
    }
  })
}

test "a run that stops at a damaged archive finishes no other cast" with scenarios {
  with_tool(() => {
    _ = read([ship.part(1, 1, 2, "5,20,35"), upper(), lower()])
    saved = saved_file("archive/7.json")
    write_file("cruise/archive/7.json", "damaged")
    expect read([ship.part(1, 2, 2, "50,15,35"), lower()]).exit_code == 2
    expect read_file("cruise/profiles/1.csv") is none

    write_file("cruise/archive/7.json", saved)
    expect read([ship.part(1, 1, 2, "6,20,35"), lower()]).stdout
      == "cast 1: held: missing part 2 of 2; conflicting copies of part 1\n{finished}"
    expect read_file("cruise/profiles/1.csv") is none
  })
}
