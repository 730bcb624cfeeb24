// Finds the subjects inside a message, which show that its chunks may be another message's.
import unicode
import extra/mime
import ./parts
import ./sections { Sections }

// Another message gets into this one in two ways, so there are two searches.
pub fn subjects(bytes: [u8], sections: Sections) -> List<Text> {
  raw_subjects(bytes, sections) + quoted_subjects(sections)
}

// A message that was cut short runs on into the next one. That one's subject may not survive being
// decoded as a part of the first, so it's looked for in the bytes. Two kinds of body are skipped:
// - An attached email's, since its subject doesn't count.
// - That of sound quoted-printable text, since `quoted_subjects` sees all that it says. In its
//   bytes, the space in "cast=20" would look like a number.
fn raw_subjects(bytes: [u8], sections: Sections) -> List<Text> {
  skipped = sections.emails + sections.searched.filter_map(searched => {
    if is_sound_quoted_printable(searched.section) { searched.section } else { none }
  })

  var found = List<Text>(), start = 0
  for section in skipped.sorted_by(section => section.body_start) {
    found += subjects_in(bytes[start..section.body_start], continues_field)
    start = section.end
  }

  found + subjects_in(bytes[start..], continues_field)
}

// A message that quotes another has that one's subject in its text, which may be encoded.
fn quoted_subjects(sections: Sections) -> List<Text> {
  sections.searched.flat_map(searched => subjects_in(searched.text, continues_quote))
}

fn is_sound_quoted_printable(section: mime.Part) -> Bool {
  if section.headers.transfer_encoding() != :quoted_printable { return false }
  _ = section.decoded_body_strict() catch _ { return false }
  true
}

// Reads each line that begins with "Subject:", along with the lines that continue it.
fn subjects_in(bytes: [u8], continues: fn(Str) -> Bool) -> List<Text> {
  var values = List<List<u8>>(), is_in_subject = false
  for line in bytes.split('\n') {
    if line.cut(':') is (name, some(value)) and name.equals_no_case_ascii("subject") {
      values.push(copy value.trim_end())
      is_in_subject = true
    } else if is_in_subject and continues(line.utf8_lossy()) {
      edit value = values[values.size - 1]
      if not is_indented(line) { value.push(' ') }
      value.extend(line.trim_end())
    } else {
      is_in_subject = false
    }
  }

  values.map(value => mime.decode_header_text(value.trim()))
}

fn is_indented(line: [u8]) -> Bool { line.first() is some(' ' | '\t') }

// In raw bytes, a line with no indent may be a boundary such as "--=_Part_123", or HTML.
fn continues_field(line: Str) -> Bool { is_indented(line) and not line.is_blank() }

// A mail program wraps a subject that it quotes like any other text, with no indent.
fn continues_quote(line: Str) -> Bool {
  not (line.is_blank() or parts.is_header_line(line) or begins_field(line))
}

// Whether the line begins with one word and a colon. A time such as 06:00 isn't a word.
fn begins_field(line: Str) -> Bool {
  (letters, rest) = unicode.split_prefix_where(line, unicode.is_letter)
  (_, after_word) =
    unicode.split_prefix_where(rest, c => unicode.is_letter(c) or c is '0'..='9' | '-' | '_')
  not letters.is_empty() and after_word.starts_with(":")
}
