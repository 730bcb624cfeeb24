// Writes mail as the ship does, for tests.
import codec
import crc

// `samples` has spaces between its lines.
pub fn part(cast: Int, number: Int, total: Int, samples: Str) -> Text {
  email("Cast {cast} part {number} of {total}", chunk(samples))
}

pub fn chunk(samples: Str) -> Text {
  chunk_of(samples.words().map(sample => "{sample}\n").join(""))
}

pub fn chunk_of(text: Str) -> Text {
  "# lines={text.count("\n")} crc32={crc.crc32(0, text).hex(8)}\n{text}"
}

// An email of plain text, as it stands in a mailbox.
pub fn email(subject: Str, body: Str) -> Text { mime_email(subject, section(body)) }

// `content` is a section, which may be an attachment or a multipart.
pub fn mime_email(subject: Str, content: Str) -> Text {
  "From ship@example.org Thu Jan  7 06:00:00 2027\n{message(subject, content)}\n"
}

// An email once it has been taken out of its mailbox.
pub fn message(subject: Str, content: Str) -> Text { "Subject: {subject}\n{content}" }

pub type Transfer = plain | quoted_printable | base64

pub const quoted_printable_header = "Content-Transfer-Encoding: quoted-printable"

// Writes header lines, a blank line and the encoded body.
pub fn section(body: [u8], transfer: Transfer = :plain, headers: [Text] = []) -> Text {
  text = body.utf8_lossy()
  headers.map(header => "{header}\n").join("") + match transfer {
    :plain => "\n{text}"
    :quoted_printable =>
      "{quoted_printable_header}\n\n{text.replace("=", "=3D").replace(" \n", "=20\n")}"
    :base64 => "Content-Transfer-Encoding: base64\n\n{codec.base64(body)}\n"
  }
}

pub fn attachment(name: Str, body: [u8], transfer: Transfer, headers: [Text] = []) -> Text {
  section(body, transfer, headers + ["Content-Disposition: attachment; filename={name}"])
}

pub fn multipart(sections: [Text], kind: Str = "mixed") -> Text {
  header = "Content-Type: multipart/{kind}; boundary=edge"
  section(multipart_body(sections, "edge"), headers: [header])
}

pub fn multipart_body(sections: [Text], boundary: Str) -> Text {
  sections.map(inner => "--{boundary}\n{inner}\n").join("") + "--{boundary}--\n"
}

// The contents that can carry a body: text in each encoding, and an attachment beside a note.
pub fn forms(body: Str, headers: [Text] = []) -> List<Text> {
  attached = multipart([section("See the file."), attachment("chunk", body, :base64, headers)])
  Transfer.all.map(transfer => section(body, transfer, headers)) + [attached]
}
