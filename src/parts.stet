// One part of a cast, and the check of its chunk against the chunk's header.
import crc
import json { Json }

pub type Ordinal = Int where it >= 1

// Part `number` of `total`.
pub data Place { number: Ordinal, total: Ordinal } where number <= total

pub data Header { lines: Int, crc32: u32 }

// `text` is the chunk's sample lines, each ending in LF.
pub type Part { pub readonly place: Place, pub readonly header: Header, pub readonly text: Text }
  claim @text.bytes.count(byte => byte == '\n') == @header.lines
  claim crc.crc32(0, @text) == @header.crc32

pub Part is Json

pub type Damage = no_chunk | bad_header | wrong_line_count(stated: Int, found: Int) | wrong_checksum

pub fn Damage.message(self) -> Text {
  match self {
    :no_chunk => "no line begins with \"{header_start}\""
    :bad_header => "its header can't be read"
    :wrong_line_count(stated, found) =>
      "it has {found.with_noun("line", "lines")}, but its header says {stated}"
    :wrong_checksum => "its checksum is wrong"
  }
}

pub fn Part.checked(place: Place, header: Header, take text: Text) -> Part {
  claim succeeds
    == (old text.bytes.count(byte => byte == '\n') == header.lines
      and crc.crc32(0, old text) == header.crc32)
  claim if succeeds {
    result.place == place and result.header == header and result.text == old text
  }

  found = text.bytes.count(byte => byte == '\n')
  if found != header.lines { fail Damage.wrong_line_count(header.lines, found) }
  if crc.crc32(0, text) != header.crc32 { fail Damage.wrong_checksum }
  Part { place, header, text }
}

const header_start = "# lines="

pub fn is_header_line(line: Str) -> Bool { line.starts_with(header_start) }

// A header line and the lines below it, not yet checked.
pub data Chunk { header_line: Text, text: Text = "" }

// Finds the chunks in the text of a message or an attachment. A chunk ends at a blank line or a
// signature, since mail gateways add footers. If that cuts one short, it fails its check.
pub fn find_chunks(text: Str) -> List<Chunk> {
  var chunks = List<Chunk>(), is_in_chunk = false
  for line in text.lines() {
    if is_header_line(line) {
      chunks.push(Chunk { header_line: line })
      is_in_chunk = true
    } else if line.is_blank() or line.starts_with("--") {
      is_in_chunk = false
    } else if is_in_chunk {
      chunks[chunks.size - 1].text.add("{line}\n")
    }
  }

  chunks
}

pub fn Chunk.check(self, place: Place) -> Part {
  // A chunk is accepted exactly when it matches its own header, and then it's kept as it came.
  claim succeeds
    == (parse_header(@header_line) is some(header)
      and @text.bytes.count(byte => byte == '\n') == header.lines
      and crc.crc32(0, @text) == header.crc32)
  claim if succeeds {
    result.place == place and result.text == @text and parse_header(@header_line) == result.header
  }

  header = parse_header(@header_line) else fail Damage.bad_header
  Part.checked(place, header, @text)
}

// Takes off the space that format=flowed puts before a line. Some senders name that format and add
// none, so a chunk that already has its checksum stays as it is.
pub fn Chunk.without_added_spaces(self) -> Chunk {
  claim every place: Place {
    if @check(place) succeeds { result == self }
  }

  if parse_header(@header_line)?.crc32 == crc.crc32(0, @text) { return self }
  Chunk { ..self, text: @text.split('\n').map(line => line.trim_prefix(" ")).join("\n") }
}

// Reads a line such as "# lines=40 crc32=1a2b3c4d".
fn parse_header(line: Str) -> Header? {
  ["#", count, checksum] = line.words().list() else return none
  lines = try (try count.strip_prefix("lines=")).parse_digits(10)
  crc32 = try (try checksum.strip_prefix("crc32=")).parse_digits(16)
  Header { lines: try Int.of(lines), crc32: try u32.of(crc32) }
}
