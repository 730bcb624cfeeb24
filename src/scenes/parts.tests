// When a cast's parts finish it, and what's said if they don't.
import server/scenarios { CommandResult, read_file, run_command }
import ../main {
  cooler_water, finished, lower, mixed_water, other_lower, read, six_samples, upper, whole_cast,
  with_tool,
}
import ../ship

test "a cast is finished from parts that came out of order and twice" with scenarios {
  with_tool(() => {
    expect read([lower(), ship.email("Menu", "Fish"), upper(), lower()]) == CommandResult {
      stdout: finished,
      stderr: "4 messages: 2 new parts, 1 duplicate, 0 refused, 1 unrelated\n",
    }
  })
}

test "each held cast says why" with scenarios {
  with_tool(() => {
    messages = [
      ship.part(10, 2, 6, "5,20,35"),
      ship.part(8, 1, 1, "5,20,35 6,20,-999"),
      upper(),
      lower(),
      other_lower(),
      ship.part(9, 1, 1, "5,20,35"),
      ship.part(9, 3, 3, "5,20,35"),
      ship.part(11, 1, 1, ""),
    ]
    expect read(messages).stdout == """
      cast 7: held: conflicting copies of part 2
      cast 8: held: part 1, sample 2: the salinity isn't a number from 0 to 50
      cast 9: held: missing part 2 of 3; its parts disagree on the total (1 or 3)
      cast 10: held: missing parts 1, 3-6 of 6
      cast 11: held: its parts have no samples

      """
  })
}

test "a damaged part is reported, and counts as missing" with scenarios {
  with_tool(() => {
    result = read([
      upper(),
      lower().replace("19.8", "19.9"),
      lower().replace("100,15,35\n", ""),
      ship.email("Cast 8 part 1 of 2", "Oops"),
      ship.email("Cast 8 part two", "Oops"),
    ])
    expect result.stdout
      == "cast 7: held: missing part 2 of 2\ncast 8: held: missing parts 1-2 of 2\n"
    expect result.stderr == """
      message 2 refused: cast 7 part 2 of 2: its checksum is wrong
      message 3 refused: cast 7 part 2 of 2: it has 1 line, but its header says 2
      message 4 refused: cast 8 part 1 of 2: no line begins with "# lines="
      message 5 refused: no clear "cast C part K of N" in the subject "Cast 8 part two"
      5 messages: 1 new part, 0 duplicates, 4 refused, 0 unrelated

      """
  })
}

test "a part that's sent again under another number holds the cast" with scenarios {
  with_tool(() => {
    messages = whole_cast(7, [mixed_water, mixed_water, "100,10,35 150,9,35"])
      + whole_cast(8, [mixed_water, "", cooler_water, ""])
      + whole_cast(9, [mixed_water, "30,-999,35", "30,-999,35", mixed_water])
      + [ship.part(10, 1, 3, mixed_water), ship.part(10, 2, 3, mixed_water)]
    expect read(messages).stdout == """
      cast 7: held: part 2 has the same samples as part 1
      cast 8: {six_samples}
      cast 9: held: part 3 has the same samples as part 2
      cast 10: held: missing part 3 of 3

      """
    expect read_file("cruise/profiles/7.csv") is none

    expect run_command("discard cruise 9").stdout == "cast 9: discarded\n"
    expect run_command("discard cruise 7 --part 2").stdout == "cast 7: held: missing part 2 of 3\n"
    expect read([ship.part(7, 2, 3, cooler_water)]).stdout
      .starts_with("cast 7: mixed-layer depth 39.654 m ")
  })
}
