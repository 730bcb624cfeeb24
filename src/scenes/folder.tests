// What the folder carries from one run to the next, and the commands that show or discard it.
import crc
import json
import server/scenarios { CommandResult, read_file, remove_file, run_command, write_file }
import ../main {
  all_files, extent, finished, lower, other_lower, read, refusal, saved_file, upper, whole_cast,
  with_tool,
}
import ../ship

test "a mailbox may be empty, but has to be a mailbox" with scenarios {
  with_tool(() => {
    expect read([]).exit_code == 0
    expect read(["Dear all\n"]).exit_code == 2
    expect run_command("read cruise absent")
      == CommandResult { exit_code: 2, stderr: "casts: \"absent\": no such file or folder\n" }
  })
}

test "a held cast is listed on every run, until its last part comes" with scenarios {
  with_tool(() => {
    held = "cast 7: held: missing part 1 of 2\n"
    expect read([lower(), upper().replace("2,20", "3,20")]).stdout == held
    expect read([]).stdout == held
    expect read_file("cruise/profiles/7.csv") is none

    expect read([upper()]).stdout == finished
    expect read_file("cruise/profiles/7.csv")?.lines().size == 5
    expect read([]).stdout == ""
  })
}

test "a late duplicate or damaged copy leaves a finished cast alone" with scenarios {
  with_tool(() => {
    _ = read([upper(), lower()])
    write_file("cruise/profiles/7.csv", "annotated")
    expect read([lower(), ship.email("Cast 7 part 3 of 3", "Oops")]).stdout == finished
    expect read_file("cruise/profiles/7.csv") == "annotated"
  })
}

test "a late duplicate writes a deleted profile again" with scenarios {
  with_tool(() => {
    _ = read([upper(), lower()])
    profile = saved_file("profiles/7.csv")
    remove_file("cruise/profiles/7.csv")
    expect read([lower()]).stdout == finished
    expect read_file("cruise/profiles/7.csv") == profile
  })
}

test "a late conflict holds a finished cast again" with scenarios {
  with_tool(() => {
    _ = read([upper(), lower()])
    result = read([other_lower()])
    expect result.stdout == "cast 7: held: conflicting copies of part 2\n"
    expect result.stderr.starts_with("cast 7 was finished, but a new part conflicts with it")
    expect read_file("cruise/profiles/7.csv") is none
  })
}

test "status covers every cast, and can use another threshold" with scenarios {
  with_tool(() => {
    expect run_command("status cruise").exit_code == 2
    _ = read([ship.part(10, 1, 2, "5,20,35"), upper(), lower()])
    held = "cast 10: held: missing part 2 of 2\n"
    expect run_command("status cruise") == CommandResult { stdout: finished + held }
    expect run_command("status cruise --threshold 0.125").stdout
      == "cast 7: mixed-layer depth 99.123 m (+0.125 kg/m3 from 9.914 m); {extent}\n{held}"
  })
}

test "a conflict ends when its part is discarded and sent again" with scenarios {
  with_tool(() => {
    _ = read([upper(), lower(), other_lower()])
    expect read([lower()]).stdout == "cast 7: held: conflicting copies of part 2\n"
    expect run_command("discard cruise 7 --part 2").stdout == "cast 7: held: missing part 2 of 2\n"
    expect read([lower()]).stdout == finished
  })
}

test "discarding a stray part finishes the cast" with scenarios {
  with_tool(() => {
    _ = read([upper(), lower(), ship.part(7, 3, 3, "200,5,35")])
    expect run_command("discard cruise 7 --part 3").stdout == finished
    expect read_file("cruise/profiles/7.csv") is not none
  })
}

test "only what's held can be discarded" with scenarios {
  with_tool(() => {
    _ = read([upper(), lower(), ship.part(8, 1, 2, "5,20,35")])
    expect run_command("discard cruise 7")
      == CommandResult { exit_code: 2, stderr: "casts: cast 7 isn't held\n" }
    expect run_command("discard cruise 8 --part 2")
      == CommandResult { exit_code: 2, stderr: "casts: cast 8 has no part 2\n" }
    expect run_command("discard cruise 8").stdout == "cast 8: discarded\n"
    expect run_command("status cruise").stdout == finished
  })
}

// Cast 7, as a release that didn't look for these faults finished it.
table OldCast | second_part: Str        | reason: Str {
  repeated    | "2,18,35"               | "part 2 has the same samples as part 1"
  flagged     | "30,-9.990e-29,35"      | "part 2, sample 1: the temperature is flagged as bad"
  near_flag   | "30,-9.99000024e-29,35" | "part 2, sample 1: the temperature is flagged as bad"
}

fn OldCast.save(self) {
  var parts = List<Text>()
  for at, text in ["2,18,35\n", "{@second_part}\n"] {
    place = `{"number": K, "total": 2}`.replace("K", "{at + 1}")
    header = `{"lines": 1, "crc32": C}`.replace("C", "{crc.crc32(0, text)}")
    parts.push("\{\"place\": {place}, \"header\": {header}, \"text\": {json.quote(text)}}")
  }

  archive = `{"number": 7, "cast": {"parts": [PARTS], "announced": 2}}`
  write_file("cruise/archive/7.json", archive.replace("PARTS", parts.join(", ")))
  write_file("cruise/profiles/7.csv", "the old profile")
  write_file("cruise/pending.json", `{"casts": [[7, "finished"]]}`)
}

test "a cast that was finished from a repeat or a flag is held now" with scenarios {
  cast = each(OldCast.all)
  with_tool(() => {
    cast.save()
    held = "cast 7: held: {cast.reason}\n"
    expect run_command("status cruise") == CommandResult { stdout: held }
    expect read([]).stdout == ""
    expect saved_file("profiles/7.csv") == "the old profile"

    expect read([ship.part(7, 1, 2, "2,18,35")]) == CommandResult {
      stdout: held,
      stderr: "cast 7 was finished, but is now held, so its profile is removed\n"
        + "1 message: 0 new parts, 1 duplicate, 0 refused, 0 unrelated\n",
    }

    expect read_file("cruise/profiles/7.csv") is none
    expect read([]).stdout == held
  })
}

test "a cast that was finished, but is held now, can be discarded" with scenarios {
  cast = each(OldCast.all)
  (option, line) = each(("", "discarded"), ("--part 2", "held: missing part 2 of 2"))
  with_tool(() => {
    cast.save()
    expect run_command("discard cruise 7 {option}") == CommandResult { stdout: "cast 7: {line}\n" }
    expect read_file("cruise/profiles/7.csv") is none
    expect read(whole_cast(7, ["2,18,35", "30,15,35"])).stdout
      .starts_with("cast 7: mixed-layer depth 29.741 m ")
  })
}

test "profile prints what a saved profile has, even if that file was changed" with scenarios {
  with_tool(() => {
    _ = read([upper(), ship.part(7, 2, 2, "100,15,35 10,5,35 0.2,22,0.01")])
    saved = saved_file("profiles/7.csv")
    write_file("cruise/profiles/7.csv", "annotated")
    expect run_command("profile cruise 7") == CommandResult { stdout: saved }

    remove_file("cruise/profiles/7.csv")
    files = all_files()
    expect run_command("profile cruise 007") == CommandResult { stdout: saved }
    expect all_files() == files
  })
}

test "profile only gives the reason for a cast that's unknown or held" with scenarios {
  old_cast = each(OldCast.all)
  with_tool(() => {
    old_cast.save()
    _ = read([ship.part(8, 1, 2, "5,20,35")])
    files = all_files()
    expect run_command("profile cruise 7") == refusal("cast 7 is held: {old_cast.reason}")
    expect run_command("profile cruise 8") == refusal("cast 8 is held: missing part 2 of 2")
    expect run_command("profile cruise 9") == refusal("cast 9 is unknown")
    expect run_command("profile absent 7") == refusal(`"absent/": no such file or folder`)
    expect all_files() == files
  })
}
