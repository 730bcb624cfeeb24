// What --clean changes in the report, and what it leaves alone.
import server/scenarios { CommandResult, read_file, run_command }
import ../main { lower, other_lower, read, refusal, saved_file, upper, whole_cast, with_tool }
import ../ship

// The parts of a cast that has something for each step of cleaning.
const raw_cast: List<Text> = [
  "0,22,0.01 0.1,22,0.02 0.5,18,33 6,18,33.5 10,18,34 10.5,18,35 9.5,18,35 5,18,35",
  "2,18,35 6,18,35 10,18,35 14,18,35.1 18,18,35 17.5,18,35 18,18,35 22,18,35 24,-999,35",
  "26,17,35 31,16,35 40,15,35 40,15.1,35 28,16,35 15,17,35 8,17.5,35",
]

test "a raw cast is cleaned on request, and stays held in the folder" with scenarios {
  with_tool(() => {
    line = "cast 6: mixed-layer depth 25.776 m (+0.03 kg/m3 from 9.914 m); 8 samples, 1.982 to "
      + "39.654 m; left out 1 bad, 2 air, 4 upcast, 6 soak, 2 heave, 1 spike\n"
    expect read(whole_cast(6, raw_cast), "--clean").stdout == line
    expect run_command("status cruise --clean") == CommandResult { stdout: line }

    csv = """
      pressure_dbar,depth_m,temperature_c,salinity,sigma_theta_kg_m3
      2.000,1.982,18.0000,35.0000,25.2721
      6.000,5.948,18.0000,35.0000,25.2723
      10.000,9.914,18.0000,35.0000,25.2725
      18.000,17.845,18.0000,35.0000,25.2728
      22.000,21.810,18.0000,35.0000,25.2730
      26.000,25.776,17.0000,35.0000,25.5153
      31.000,30.732,16.0000,35.0000,25.7487
      40.000,39.654,15.0000,35.0000,25.9733

      """
    expect run_command("profile cruise 6 --clean") == CommandResult { stdout: csv }
    expect run_command("profile cruise 6")
      == refusal("cast 6 is held: part 2, sample 9: the temperature isn't a number from -5 to 45")
    expect read_file("cruise/profiles/6.csv") is none
  })
}

test "read --clean lists the casts that it mentions, and those that are still held" with scenarios {
  with_tool(() => {
    first = whole_cast(1, [
      "2,18,35 10,18,35 12,-999,-999 15,18,35",
      "20,17,35 25,-9.990e-29,35 30,16,35",
    ])
    messages = first
      + [ship.part(2, 1, 2, "2,18,35 10,NaN,35 20,17,35")]
      + whole_cast(3, ["2,18,35 10,18,35", "2,18,35 10,18,35"])
      + whole_cast(4, ["2,18,35 5,-999,35 10,18 20,17,35"])
      + whole_cast(5, ["0,22,0.01 0.2,22,0.01 -999,-999,-999"])
    cleaned = "cast 1: mixed-layer depth 19.828 m (+0.03 kg/m3 from 9.914 m); "
      + "5 samples, 1.982 to 29.741 m; left out 2 bad\n"
    held = """
      cast 3: held: part 2 has the same samples as part 1
      cast 4: held: part 1, sample 3: expected pressure, temperature and salinity, with commas between them
      cast 5: held: cleaning leaves no samples

      """
    expect read(messages, "--clean").stdout == "{cleaned}cast 2: held: missing part 2 of 2\n{held}"
    expect run_command("status cruise").stdout == """
      cast 1: held: part 1, sample 3: the temperature isn't a number from -5 to 45
      cast 2: held: missing part 2 of 2
      cast 3: held: part 2 has the same samples as part 1
      cast 4: held: part 1, sample 2: the temperature isn't a number from -5 to 45
      cast 5: held: part 1, sample 3: the pressure isn't a number from -20 to 12000

      """

    expect read([ship.part(2, 2, 2, "30,16,35")], "--clean").stdout
      == "cast 2: mixed-layer depth between 1.982 and 19.828 m (+0.03 kg/m3 from 1.982 m); "
        + "3 samples, 1.982 to 29.741 m; left out 1 bad\n{held}"
    expect read([first[0]], "--clean").stdout == cleaned + held
    expect read([]).stdout == run_command("status cruise").stdout
  })
}

test "a finished cast of which nothing is kept is only listed by a read of it" with scenarios {
  with_tool(() => {
    held = "cast 7: held: cleaning leaves no samples\n"
    expect read([ship.part(7, 1, 1, "0,22,0.01")], "--clean").stdout == held
    expect read([], "--clean").stdout == ""
    expect run_command("status cruise --clean").stdout == held
  })
}

test "a saved profile stays uncleaned" with scenarios {
  with_tool(() => {
    _ = read(whole_cast(15, ["9,18,34 2,18,34.5 8,18,35 2,18,35 10,18,35 12,17,35"]), "--clean")
    csv = """
      pressure_dbar,depth_m,temperature_c,salinity,sigma_theta_kg_m3
      2.000,1.982,18.0000,34.5000,24.8892
      8.000,7.931,18.0000,35.0000,25.2724
      9.000,8.922,18.0000,34.0000,24.5066
      10.000,9.914,18.0000,35.0000,25.2725
      12.000,11.897,17.0000,35.0000,25.5147

      """
    expect saved_file("profiles/15.csv") == csv
    expect run_command("profile cruise 15") == CommandResult { stdout: csv }
  })
}

// Expects cast 7 to be held even with cleaning, and to have no profile.
fn expect_still_held(messages: [Text], reason: Str) {
  with_tool(() => {
    expect read(messages, "--clean").stdout == "cast 7: held: {reason}\n"
    expect run_command("status cruise --clean").stdout == "cast 7: held: {reason}\n"
    expect run_command("profile cruise 7 --clean") == refusal("cast 7 is held: {reason}")
  })
}

test "cleaning doesn't make up for a missing, conflicting or repeated part" with scenarios {
  repeated = whole_cast(7, ["2,18,35 5,NaN,35", "2,18,35 5,NaN,35"])
  (messages, reason) = each(
    (upper(), "missing part 2 of 2"),
    (upper() + lower() + other_lower(), "conflicting copies of part 2"),
    (repeated.join(""), "part 2 has the same samples as part 1"),
  )
  expect_still_held([messages], reason)
}

test "the first line without three columns holds a cleaned cast" with scenarios {
  expect_still_held(
    whole_cast(7, ["2,18,35 5,,", "6,x,35 {each("7,18,35,1", "-999,18")} 8"]),
    "part 2, sample 2: expected pressure, temperature and salinity, with commas between them",
  )
}

test "a cleaned cast is held if it has no lines, or none is kept" with scenarios {
  (samples, reason) = each(
    ("", "its parts have no samples"),
    ("0,22,0.01", "cleaning leaves no samples"),
    ("p,t,s", "cleaning leaves no samples"),
  )
  expect_still_held(whole_cast(7, [samples, ""]), reason)
}

test "each step of cleaning, and a gap above the depth, begins at its limit" with scenarios {
  sent = [
    "2,18,35 10,18,35 15,17,35",
    "2,18,35 10,18,35 15.001,17,35",
    "1,18,35 10,18,35 7.001,18,35 12,17,35",
    "1,18,35 30,18,35 27,18,35 32,17,35",
    "1,18,35 30.001,18,35 5,18,35 32,17,35",
    "9,18,34 2,18,34.5 8,18,35 2,18,35 10,18,35 12,17,35",
    "40,15,35 20,17,35 10,18,35 2,18,35",
    "2,18,35 10,18,35 12,18,35.1 14,18,34.9 16,18,35 18,17,35",
    "10,18,35 12,18,35.0262 14,18,35 16,17,35",
    "10,18,35 12,18,35.026 14,18,35 16,17,35",
  ]
  messages = List.filled_by(sent.size, i => ship.part(10 + i, 1, 1, sent[i]))
  (depth, rise) = ("mixed-layer depth", "m (+0.03 kg/m3 from 9.914 m)")
  no_depth = "no mixed-layer depth (no sample in the top 10 dbar)"
  with_tool(() => {
    expect read(messages, "--clean").stdout == """
      cast 10: {depth} 14.871 {rise}; 3 samples, 1.982 to 14.871 m
      cast 11: {depth} between 9.914 and 14.872 {rise}; 3 samples, 1.982 to 14.872 m
      cast 12: {depth} 11.897 {rise}; 3 samples, 0.991 to 11.897 m; left out 1 heave
      cast 13: {no_depth}; 2 samples, 26.767 to 31.724 m; left out 2 soak
      cast 14: {depth} 31.724 m (+0.03 kg/m3 from 0.991 m); 3 samples, 0.991 to 31.724 m; left out 1 heave
      cast 15: {depth} 11.897 {rise}; 3 samples, 1.982 to 11.897 m; left out 3 soak
      cast 16: {no_depth}; 1 sample, 39.654 to 39.654 m; left out 3 upcast
      cast 17: {depth} 17.845 {rise}; 4 samples, 1.982 to 17.845 m; left out 2 spike
      cast 18: {depth} between 9.914 and 15.862 {rise}; 2 samples, 9.914 to 15.862 m; left out 2 spike
      cast 19: {depth} 15.862 {rise}; 4 samples, 9.914 to 15.862 m

      """
  })
}

test "a cleaned cast's counts have commas, and replace the words about repeats" with scenarios {
  with_tool(() => {
    samples = "2,18,35 2,18,35 10,18,35 {"3,18,35 ".repeat(1200)}"
    expect read(whole_cast(7, [samples]), "--clean").stdout
      .ends_with("; 2 samples, 1.982 to 9.914 m; left out 1,200 upcast, 1 heave\n")
  })
}

test "discard cleans its line on request, but goes by what's held in the folder" with scenarios {
  with_tool(() => {
    stray = ship.part(7, 2, 2, "5,20,35")
    _ = read([ship.part(7, 1, 1, "10,18,35 11,NaN,35"), stray, ship.part(8, 1, 1, "0,22,0.01")])
    expect run_command("discard cruise 7 --part 2 --clean").stdout
      .ends_with("; 1 sample, 9.914 to 9.914 m; left out 1 bad\n")
    expect run_command("discard cruise 7 --clean").stdout == "cast 7: discarded\n"
    expect run_command("discard cruise 8 --clean") == refusal("cast 8 isn't held")
  })
}
