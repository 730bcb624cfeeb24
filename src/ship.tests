// Writes mail as the ship does, for tests.
import crc

pub fn chunk(samples: Str) -> Text {
  chunk_of(samples.words().map(sample => "{sample}\n").join(""))
}

pub fn chunk_of(text: Str) -> Text {
  "# lines={text.count("\n")} crc32={crc.crc32(0, text).hex(8)}\n{text}"
}

pub fn email(subject: Str, body: Str) -> Text {
  "From ship@example.org Thu Jan  7 06:00:00 2027\nSubject: {subject}\n\n{body}\n"
}

// `samples` has spaces between its lines.
pub fn part(cast: Int, number: Int, total: Int, samples: Str) -> Text {
  email("Cast {cast} part {number} of {total}", chunk(samples))
}
