const place = Place { number: 1, total: 2 }
const samples = "5,20,35\n10,19,35\n"
const header = "# lines=2 crc32=26959186"  // The checksum is from zlib.

fn only_part(text: Str) -> Part {
  [chunk] = find_chunks(text) else fail Damage.no_chunk
  chunk.check(place)
}

test "a chunk is found among other text, whatever its line endings" {
  before = each("", "Good morning,\n", "> # lines=1 crc32=0\n\n")
  after = each("", "\nCheers\n", "-- \nR/V Petrel\n", "-----\nSent by satellite")
  text = "{before}{header}\n{samples}{after}".replace("\n", each("\n", "\r\n"))
  expect only_part(text).text == samples
}

test "the last line needs no line ending" {
  expect only_part("{header}\n{samples.trim_end()}").text == samples
}

test "a chunk has to match its header" {
  expect only_part("{header}\n5,20,35\n") fails :wrong_line_count(2, 1)
  expect only_part("{header}\n{samples}15,18,35\n") fails :wrong_line_count(2, 3)
  expect only_part("{header}\n5,20,35\n\n10,19,35\n") fails :wrong_line_count(2, 1)
  expect only_part("{header}\n5,20,35\n10,18,35\n") fails :wrong_checksum
  expect only_part("{header}\n10,19,35\n5,20,35\n") fails :wrong_checksum
}

test "a header needs both of its numbers" {
  rest = each("", "2", "-2 crc32=0", "2 crc32=", "2 crc32=123456789", "{"9".repeat(19)} crc32=0")
  expect only_part("# lines={rest}\n{samples}") fails :bad_header
}

test "each header begins a new chunk" {
  expect find_chunks("# lines=a\n1\n# lines=b\n2\n").map(chunk => chunk.text) == ["1\n", "2\n"]
}

test "no changed byte gets into a part" (position: u8, byte: u8) {
  var sent = copy "{header}\n{samples}".bytes
  sent[Int(position) % sent.size] = byte
  part = only_part(sent.utf8_lossy()) catch _ { return }
  expect part.text == samples
}
