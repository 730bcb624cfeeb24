// Measuring each cast from its own top, with --near-surface top.
import server/scenarios { CommandResult, run_command }
import ../main { all_files, read, refusal, upper, whole_cast, with_tool }
import ../ship

// The first begins at 12 dbar, the second in river water, and the last far below the mixed layer.
fn rough_cruise() -> List<Text> {
  whole_cast(1, ["12,18,35 20,18,35", "40,17.5,35 60,15,35"])
    + whole_cast(2, ["2,18,33 4,18,33.01 6,18,33.1 8,18,35 10,18,35 30,18,35 50,16,35"])
    + [ship.part(3, 1, 2, "14,18,35 20,18,35")]
    + whole_cast(4, ["300,8,35 320,7.5,35"])
}

test "each cast is measured from its own top on request" with scenarios {
  with_tool(() => {
    expect read(rough_cruise(), "--near-surface top").stdout == """
      cast 1: mixed-layer depth 39.654 m (+0.03 kg/m3 from 11.897 m); 4 samples, 11.897 to 59.479 m
      cast 2: mixed-layer depth 5.948 m (+0.03 kg/m3 from 1.982 m); 7 samples, 1.982 to 49.567 m
      cast 3: held: missing part 2 of 2
      cast 4: mixed-layer depth 317.039 m (+0.03 kg/m3 from 297.237 m); 2 samples, 297.237 to 317.039 m

      """
    expect run_command("status cruise").stdout == """
      cast 1: no mixed-layer depth (no sample in the top 10 dbar); 4 samples, 11.897 to 59.479 m
      cast 2: mixed-layer depth 49.567 m (+0.03 kg/m3 from 9.914 m); 7 samples, 1.982 to 49.567 m
      cast 3: held: missing part 2 of 2
      cast 4: no mixed-layer depth (no sample in the top 10 dbar); 2 samples, 297.237 to 317.039 m

      """
    expect run_command("status cruise --near-surface top --threshold 0.125").stdout == """
      cast 1: mixed-layer depth 59.479 m (+0.125 kg/m3 from 11.897 m); 4 samples, 11.897 to 59.479 m
      cast 2: mixed-layer depth 7.931 m (+0.125 kg/m3 from 1.982 m); 7 samples, 1.982 to 49.567 m
      cast 3: held: missing part 2 of 2
      cast 4: no mixed-layer depth (never +0.125 kg/m3 from 297.237 m); 2 samples, 297.237 to 317.039 m

      """

    csv = """
      pressure_dbar,depth_m,temperature_c,salinity,sigma_theta_kg_m3
      12.000,11.897,18.0000,35.0000,25.2726
      20.000,19.828,18.0000,35.0000,25.2729
      40.000,39.654,17.5000,35.0000,25.3959
      60.000,59.479,15.0000,35.0000,25.9740

      """
    expect run_command("profile cruise 1 --near-surface top") == CommandResult { stdout: csv }
  })
}

test "a cleaned cast's top is the shallowest sample that's kept" with scenarios {
  messages = whole_cast(5, ["12,18,35"])
    + whole_cast(6, ["12,18,35 30,18,35 50,18.5,35"])
    + whole_cast(7, ["8,18,35 3,19,35 3,17,35", "5,18.95,35 40,15,35"])
    + whole_cast(8, [
      "1,-999,35 6,18,34 10,18,34.5 4,18,35 7,18,35 9,18,35 25,17,35 40,15,35 2,19,35",
    ])
    + [ship.part(9, 1, 1, "15,18,35 18,18,35 21,17,35"), ship.part(9, 2, 2, "70,12,35")]
  (depth, rise) = ("mixed-layer depth", "m (+0.03 kg/m3 from")
  no_depth = "no mixed-layer depth (never +0.03 kg/m3 from 11.897 m)"
  with_tool(() => {
    expect read(messages, "--near-surface top --clean").stdout == """
      cast 5: {no_depth}; 1 sample, 11.897 to 11.897 m
      cast 6: {no_depth}; 3 samples, 11.897 to 49.567 m
      cast 7: {depth} between 2.974 and 39.654 {rise} 2.974 m); 2 samples, 2.974 to 39.654 m; left out 2 soak, 1 spike
      cast 8: {depth} between 8.922 and 24.784 {rise} 3.965 m); 5 samples, 3.965 to 39.654 m; left out 1 bad, 1 upcast, 2 soak
      cast 9: held: its parts disagree on the total (1 or 2)

      """
    expect run_command("status cruise --near-surface top").stdout == """
      cast 5: {no_depth}; 1 sample, 11.897 to 11.897 m
      cast 6: {no_depth}; 3 samples, 11.897 to 49.567 m
      cast 7: {depth} 7.931 {rise} 2.974 m); 4 samples, 2.974 to 39.654 m; 1 left out for repeating a pressure
      cast 8: held: part 1, sample 1: the temperature isn't a number from -5 to 45
      cast 9: held: its parts disagree on the total (1 or 2)

      """
    expect run_command("discard cruise 9 --part 2 --near-surface top").stdout
      == "cast 9: {depth} 20.819 {rise} 14.871 m); 3 samples, 14.871 to 20.819 m\n"
  })
}

test "top passes over the air, and a cast that's all air gets no depth" with scenarios {
  messages = [
    ship.part(1, 1, 1, "0.2,22,0.01 2,18,35 10,18,35 30,15,35"),
    ship.part(2, 1, 1, "0.2,22,0.01 15,18,35 30,18,35 60,14,35"),
    ship.part(3, 1, 1, "0.2,22,0.01 15,18,35"),
    ship.part(4, 1, 1, "0.2,22,0.01"),
    ship.part(5, 1, 1, "0.1,22,0.01 0.2,22,0.01"),
  ]
  with_tool(() => {
    expect read(messages, "--near-surface top").stdout == """
      cast 1: mixed-layer depth 29.741 m (+0.03 kg/m3 from 1.982 m); 4 samples, 0.198 to 29.741 m
      cast 2: mixed-layer depth 59.479 m (+0.03 kg/m3 from 14.871 m); 4 samples, 0.198 to 59.479 m
      cast 3: no mixed-layer depth (never +0.03 kg/m3 from 14.871 m); 2 samples, 0.198 to 14.871 m
      cast 4: no mixed-layer depth (only readings in the air in the cast); 1 sample, 0.198 to 0.198 m
      cast 5: no mixed-layer depth (only readings in the air in the cast); 2 samples, 0.099 to 0.198 m

      """
  })
}

test "any other near-surface setting is refused before anything is read or saved" with scenarios {
  word = each("bottom", "Top", "TOP", "tops", "", "-20.001", "12000.001", "10.0001")
  with_tool(() => {
    files = all_files()
    for command in ["read cruise -", "status cruise", "profile cruise 7", "discard cruise 7"] {
      expect run_command("{command} --near-surface={word}", input: upper()) == refusal(
        "--near-surface must be -20 to 12000, with at most 3 decimal places, or the word top "
          + "(see --help)"
      )
    }

    expect all_files() == files
  })
}

test "the help mentions top, and the default" with scenarios {
  with_tool(() => {
    help = run_command("{each("", "read", "status", "profile", "discard")} --help").stdout
    expect help.contains("the word top (10.000 by default)")
  })
}

type Dbar = Int where 1 <= it <= 60
type Degrees = Int where 15 <= it <= 18
type WaterSamples = List<(Dbar, Degrees)> where 1 <= it.size <= 8

test "top gives what the pressure of the profile's first row would" (
  samples: WaterSamples,
  is_cleaned: Bool,
) with scenarios {
  set_time_limit(120s)
  options = if is_cleaned { "--clean" } else { "" }
  lines = samples.map(((pressure, temperature)) => "{pressure},{temperature},35")
  with_tool(() => {
    line = read(whole_cast(7, [lines.join(" ")]), "{options} --near-surface top").stdout
    csv = run_command("profile cruise 7 {options}").stdout
    [pressure, depth, ..] = csv.lines()[1].split(',').list() else panic("a row has five columns")
    expect line.contains(" from {depth} m); ")
    expect line == run_command("status cruise {options} --near-surface {pressure}").stdout
  })
}
