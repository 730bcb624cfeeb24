import ./parts { Place }
import ./ship

// What the tests of labels and of sections share with these.
pub const label = Label { cast: 42, place: Place { number: 2, total: 5 } }
pub const chunk = Chunk { header_line: "# lines=1 crc32=0", text: "5,20,35\n" }
pub const chunk_text = "# lines=1 crc32=0\n5,20,35\n"
pub const own_subject = "Cast 42 part 2 of 5"

pub fn read_text(subject: Str, text: Str = chunk_text) -> Mail {
  read(ship.message(subject, ship.section(text)))
}

// Reads a message that has the label's subject.
pub fn read_content(content: Str) -> Mail { read(ship.message(own_subject, content)) }

pub fn typed_file(content_type: Str, contents: [u8]) -> Text {
  ship.attachment("chunk", contents, :base64, ["Content-Type: {content_type}"])
}

test "other mail is unrelated, unless it has a chunk" {
  expect read_text("Forecast 42 part 2 of 5", "Gales\n") == :unrelated
  expect read("") == :unrelated
  expect read(ship.section(chunk_text, headers: ["From: ship"])) == :unlabeled("")
}

test "what README.md and NOTES.md say isn't noticed leaves a part accepted" {
  quoted = each(
    "Subject: casts 42 and 8",
    "Subject: 8th cast",
    "Subject: CTDcast 8",
    "Subject: cast VIII",
    "Subject: station 8",
    "Subject: cast_42-8",
    "This is cast 8.",
    "> Subject: cast 8",
    "Betreff: cast 8",
    " Subject: cast 8",
    "Subject: CTD ca\nst 8",
    "Subject: CTD\nFwd:cast 8",
  )
  expect read_text(own_subject, "{quoted}\n\n{chunk_text}") == :part(label, [chunk])

  email = ship.message("data", ship.section(chunk_text))
  binary = "Content-Type: application/octet-stream"
  unnoticed = ship.attachment(each("a.txt", "a.mbox"), email, :plain, [binary])
  expect read_content(ship.multipart([unnoticed])) == :part(label, [chunk])
}

test "damaged mail doesn't stop the reader" (position: u16, byte: u8?) {
  content = ship.multipart([ship.section("Hello"), typed_file("text/csv", chunk_text)])
  var bytes = ship.message(own_subject, content).into_bytes()
  at = Int(position) % bytes.size
  if byte is some(changed) { bytes[at] = changed } else { bytes.truncate(at) }
  _ = read(bytes)
}
