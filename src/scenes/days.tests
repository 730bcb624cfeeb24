// Several days' work in one folder, from start to end.
import server/scenarios { CommandResult, run_command, write_file }
import ../main { finished, lower, other_lower, read, refusal, upper, with_tool }
import ../ship

const monday: [u8] = embed "../../example/monday.mbox"
const tuesday: [u8] = embed "../../example/tuesday.mbox"

test "the example in README.md runs as shown" with scenarios {
  with_tool(() => {
    write_file("monday.mbox", monday)
    expect run_command("read cruise monday.mbox") == CommandResult {
      stderr: "message 4 refused: cast 42 part 3 of 3: its checksum is wrong\n"
        + "5 messages: 3 new parts, 1 duplicate, 1 refused, 0 unrelated\n",
      stdout: "cast 41: mixed-layer depth 39.654 m (+0.03 kg/m3 from 9.914 m); "
        + "6 samples, 1.982 to 59.479 m\n"
        + "cast 42: held: missing parts 2-3 of 3\n",
    }

    write_file("tuesday.mbox", tuesday)
    expect run_command("read cruise tuesday.mbox") == CommandResult {
      stderr: "2 messages: 2 new parts, 0 duplicates, 0 refused, 0 unrelated\n",
      stdout: "cast 42: mixed-layer depth 74.346 m (+0.03 kg/m3 from 9.914 m); "
        + "6 samples, 1.982 to 99.123 m\n",
    }
  })
}

test "a cruise goes on through a refusal, a late conflict and a discard" with scenarios {
  encoded = "Subject: R/V Petrel, cast=208 part 1=\n of 2\n\n"
    + "# lines=3D2 crc32=3D677a922e\n3,18,35\n9,18,35\n"
  content = ship.section(encoded, headers: [ship.quoted_printable_header])
  forwarded = ship.mime_email("Fwd: cast 8 part 1 of 2", content)
  damaged = ship.part(8, 2, 2, "20,18,35 45,16,35").replace("45,16", "45,17")
  held_8 = "cast 8: held: missing part 2 of 2\n"
  held_10 = "cast 10: held: missing parts 1, 3-6 of 6\n"
  with_tool(() => {
    first_day = [lower(), ship.email("Menu", "Fish"), upper(), lower(), forwarded, damaged]
    write_file("monday.mbox", first_day.join("") + ship.part(10, 2, 6, "5,20,35"))
    expect run_command("read cruise monday.mbox") == CommandResult {
      stdout: "{finished}{held_8}{held_10}",
      stderr: "message 6 refused: cast 8 part 2 of 2: its checksum is wrong\n"
        + "7 messages: 4 new parts, 1 duplicate, 1 refused, 1 unrelated\n",
    }

    expect read([other_lower()]) == CommandResult {
      stdout: "cast 7: held: conflicting copies of part 2\n{held_8}{held_10}",
      stderr: "cast 7 was finished, but a new part conflicts with it, so its profile is removed\n"
        + "1 message: 1 new part, 0 duplicates, 0 refused, 0 unrelated\n",
    }

    expect run_command("discard cruise 7 --part 2")
      == CommandResult { stdout: "cast 7: held: missing part 2 of 2\n" }

    (extent_7, extent_8) = ("4 samples, 1.982 to 99.123 m", "4 samples, 2.974 to 44.610 m")
    expect read([other_lower(), ship.part(8, 2, 2, "20,18,35 45,16,35")]) == CommandResult {
      stdout: "cast 7: mixed-layer depth 99.123 m (+0.03 kg/m3 from 9.914 m); {extent_7}\n"
        + "cast 8: mixed-layer depth 44.610 m (+0.03 kg/m3 from 8.922 m); {extent_8}\n{held_10}",
      stderr: "2 messages: 2 new parts, 0 duplicates, 0 refused, 0 unrelated\n",
    }

    expect run_command("discard cruise 7") == refusal("cast 7 isn't held")
    expect run_command("profile cruise 9") == refusal("cast 9 is unknown")
    expect read(["Dear all\n"]) is CommandResult { exit_code: 2, stdout: "", .. }
    expect run_command("status cruise --threshold 2 --near-surface 2.5") == CommandResult {
      stdout: "cast 7: no mixed-layer depth (never +2 kg/m3 from 1.982 m); {extent_7}\n"
        + "cast 8: no mixed-layer depth (no sample in the top 2.5 dbar); {extent_8}\n{held_10}",
    }
  })
}
