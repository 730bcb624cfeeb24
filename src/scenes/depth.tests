// Which readings count, and the depth that they give.
import server/scenarios { run_command }
import ../main { extent, finished, lower, mixed_water, read, saved_file, upper, with_tool }
import ../ship

test "a reading that's flagged as bad holds the cast, and a real zero doesn't" with scenarios {
  with_tool(() => {
    flagged_salinity = ship.chunk_of("30,18,35\n40,15, -9.99E-29\n")
    messages = [
      ship.part(8, 1, 1, "2,18,35 10,18,35 30,-9.990e-29,35 100,12,35"),
      ship.part(9, 1, 2, mixed_water),
      ship.email("Cast 9 part 2 of 2", flagged_salinity),
      ship.part(10, 1, 1, "-9.990e-29,18,35 10,18,35 40,15,35"),
      ship.part(11, 1, 1, "0,0,33 10,-0.0,33 40,0.000e+00,34"),
    ]
    expect read(messages).stdout == """
      cast 8: held: part 1, sample 3: the temperature is flagged as bad
      cast 9: held: part 2, sample 2: the salinity is flagged as bad
      cast 10: held: part 1, sample 1: the pressure is flagged as bad
      cast 11: mixed-layer depth 39.654 m (+0.03 kg/m3 from 9.914 m); 3 samples, 0.000 to 39.654 m

      """
  })
}

test "the flag is still known once it has been through a 32-bit float" with scenarios {
  lines = [
    "30,-9.99000024e-29,35",
    "30,18,-9.9900002E-29",
    "-9.991e-29,18,35",
    "30,-9.989e-29,35",
    "30,-9.98e-29,35",
  ]
  messages =
    List.filled_by(lines.size, i => ship.part(i + 1, 1, 1, "2,18,35 10,18,35 {lines[i]} 40,15,35"))
  rise = "m (+0.03 kg/m3 from 9.914 m)"
  with_tool(() => {
    expect read(messages).stdout == """
      cast 1: held: part 1, sample 3: the temperature is flagged as bad
      cast 2: held: part 1, sample 3: the salinity is flagged as bad
      cast 3: held: part 1, sample 3: the pressure is flagged as bad
      cast 4: held: part 1, sample 3: the temperature is flagged as bad
      cast 5: mixed-layer depth 29.741 {rise}; 4 samples, 1.982 to 39.654 m

      """

    cleaned = "mixed-layer depth between 9.914 and 39.654 {rise}; 3 samples, 1.982 to 39.654 m"
    expect run_command("status cruise --clean").stdout
      == [1, 2, 3, 4].map(cast => "cast {cast}: {cleaned}; left out 1 bad\n").join("")
        + "cast 5: {cleaned}; left out 1 spike\n"
  })
}

test "a reading in the air stays in the profile, but isn't the near-surface one" with scenarios {
  with_tool(() => {
    deeper = "15,18,35 30,18,35 60,14,35"
    messages = [
      ship.part(1, 1, 1, "0.2,22,0.01 {deeper}"),
      ship.part(2, 1, 1, "-0.3,22,0 5,18,35 {deeper}"),
      ship.part(3, 1, 1, "0,18,35 {deeper}"),
      ship.part(4, 1, 1, "1,18,0.5 15,18,0.5 60,14,0.5"),
    ]
    no_depth = "no mixed-layer depth (only readings in the air in the top"
    depth = "mixed-layer depth 59.479 m (+0.03 kg/m3 from"
    expect read(messages).stdout == """
      cast 1: {no_depth} 10 dbar); 4 samples, 0.198 to 59.479 m
      cast 2: {depth} 4.957 m); 5 samples, -0.297 to 59.479 m
      cast 3: {depth} 0.000 m); 4 samples, 0.000 to 59.479 m
      cast 4: {depth} 0.991 m); 3 samples, 0.991 to 59.479 m

      """
    expect saved_file("profiles/1.csv").lines()[1].starts_with("0.200,0.198,22.0000,0.0100,")
    expect run_command("status cruise --near-surface 2.5").stdout.lines()[1]
      == "cast 2: {no_depth} 2.5 dbar); 5 samples, -0.297 to 59.479 m"
  })
}

test "a repeated pressure is reported" with scenarios {
  with_tool(() => {
    expect read([upper(), ship.part(7, 2, 2, "10,5,35 30,19.8,35 100,15,35")]).stdout
      == "{finished.trim_end()}; 1 left out for repeating a pressure\n"
  })
}

test "the threshold and the near-surface pressure can be set" with scenarios {
  with_tool(() => {
    both = [upper(), lower()]
    expect read(both, "--threshold 0.125 --near-surface 5").stdout
      == "cast 7: mixed-layer depth 99.123 m (+0.125 kg/m3 from 1.982 m); {extent}\n"
    expect read(both, "--threshold 2").stdout
      == "cast 7: no mixed-layer depth (never +2 kg/m3 from 9.914 m); {extent}\n"
    expect read(both, "--near-surface 1").stdout
      == "cast 7: no mixed-layer depth (no sample in the top 1 dbar); {extent}\n"
    expect read(both, "--threshold 0").exit_code == 2
  })
}
