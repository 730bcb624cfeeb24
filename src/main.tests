// What the scenes share. A scene runs the real main on a simulated machine, and scenes/ has a file
// of them for each topic.
import server/scenarios { CommandResult, main_host, read_file, run_command, write_file }
import ./ship

pub fn with_tool(scene: fn()) { scenarios.run(main, autostart: false, scene) }

// Reads the messages into the folder named cruise.
pub fn read(messages: [Text], options: Str = "") -> CommandResult {
  run_command("read cruise - {options}", input: messages.join(""))
}

pub fn refusal(reason: Str) -> CommandResult {
  CommandResult { exit_code: 2, stderr: "casts: {reason}\n" }
}

pub fn saved_file(name: Str) -> Text { read_file("cruise/{name}") else panic("the file was saved") }

pub fn all_files() -> Map<Text, List<u8>> { main_host().edit_disk(disk => copy disk.files) }

// The two parts of cast 7, and a copy that conflicts with the second.
pub fn upper() -> Text { ship.part(7, 1, 2, "2,20,35 10,20,35") }
pub fn lower() -> Text { ship.part(7, 2, 2, "30,19.8,35 100,15,35") }
pub fn other_lower() -> Text { ship.part(7, 2, 2, "30,20,35 100,15,35") }

// What's reported once cast 7 has upper() and lower().
pub const extent = "4 samples, 1.982 to 99.123 m"
pub const finished = "cast 7: mixed-layer depth 29.741 m (+0.03 kg/m3 from 9.914 m); {extent}\n"

// Two chunks for any other cast, and what's reported of one that has both.
pub const mixed_water = "2,18,35 10,18,35 20,18,35"
pub const cooler_water = "30,18,35 40,15,35 50,14,35"

pub const six_samples =
  "mixed-layer depth 39.654 m (+0.03 kg/m3 from 9.914 m); 6 samples, 1.982 to 49.567 m"

// Every part of a cast, last first.
pub fn whole_cast(cast: Int, chunks: [Text]) -> List<Text> {
  List.filled_by(chunks.size, i => ship.part(cast, i + 1, chunks.size, chunks[i])).reversed()
}

// Cast 7 is finished, cast 8 lacks a part, and cast 9 has a stray one.
pub fn with_cruise(scene: fn()) {
  with_tool(() => {
    stray = [ship.part(9, 1, 1, "5,20,35"), ship.part(9, 2, 2, "6,20,35")]
    _ = read([upper(), lower(), ship.part(8, 1, 2, "5,20,35")] + stray)
    write_file("finishing", ship.part(8, 2, 2, "50,15,35") + ship.part(10, 1, 3, "5,20,35"))
    write_file("conflicting", other_lower() + ship.part(8, 2, 2, "50,16,35"))
    scene()
  })
}

// Commands to run on that cruise.
pub table Invocation | arguments: Str {
  finishing          | "read cruise finishing"
  conflicting        | "read cruise conflicting"
  discard_part       | "discard cruise 9 --part 2"
  discard_cast       | "discard cruise 8"
  status             | "status cruise"
  profile            | "profile cruise 7"
}
