// Reads which part an email says it is, and the chunks that it carries.
import unicode
import extra/mime
import ./labels { Label, parse_label, words_of }
import ./parts { Chunk }

pub type Mail =
  | part(label: Label, chunks: List<Chunk>)
  | mixed(label: Label, other_subject: Text)  // Its chunks may be those of another part.
  | unlabeled(subject: Text)  // It looks like a part, but doesn't say clearly which.
  | unrelated

pub fn read(bytes: [u8]) -> Mail {
  // Flaws in the MIME structure or encoding are put up with, since the checksum judges the result.
  (message, _) = mime.parse(bytes, mime.Limits {})
  subject = message.headers.get_text("subject") else ""
  words = words_of(subject)
  emails = emails_in(message)
  sections = searched_sections(message, emails)
  texts = sections.map(section => {
    TextSection { text: section.text_lossy(), is_flowed: is_flowed(section) }
  })

  chunks = texts.flat_map(section => section.chunks())
  if parse_label(words) is some(label) {
    // A checksum doesn't say whose chunk it is. A message that was cut short runs on into the next
    // one, which shows in its bytes, and one that quotes another shows that in its text.
    passed_over = emails + sections.filter(is_sound_quoted_printable)
    for other in raw_subjects(bytes, passed_over)
        + texts.flat_map(section => subjects_in(section.text, continues_quote)) {
      if label.is_contradicted_by(words_of(other)) { return :mixed(label, other) }
    }

    return :part(label, chunks)
  }

  if not chunks.is_empty() or (words.has("cast") and words.has("part")) {
    return :unlabeled(subject)
  }

  :unrelated
}

data TextSection { text: Text, is_flowed: Bool }

fn TextSection.chunks(self) -> List<Chunk> {
  chunks = parts.find_chunks(@text)
  if @is_flowed { chunks.map(chunk => chunk.without_added_spaces()) } else { chunks }
}

// The sections that may have chunks.
fn searched_sections(message: mime.Part, emails: [mime.Part]) -> List<mime.Part> {
  var sections = List<mime.Part>(), seen_starts = Set<Int>()
  for section in message.body_parts("text/plain") + message.attachments() {
    // HTML only repeats the text in a mangled form, and an attached email has a subject of its own.
    if section.headers.content_type() == "text/html" or is_email(section) { continue }

    // An email that's typed as a multipart or as text may have been split into sections.
    if emails.any(email => email.body_start <= section.body_start <= email.end) { continue }

    // Text that has a file name is in both lists.
    if seen_starts.add(section.body_start) { sections.push(section) }
  }

  sections
}

fn is_flowed(section: mime.Part) -> Bool {
  section.headers.param_lossy("content-type", "format")?.lower_ascii() == "flowed"
}

fn is_email(section: mime.Part) -> Bool {
  section.headers.content_type().starts_with("message/")
    or names_email(section.headers.params("content-disposition"), "filename")
    or names_email(section.headers.params("content-type"), "name")
}

// Headers.file_name gives nothing for a name that it can't decode, or that isn't safe to save.
fn names_email(params: [(Text, Text)], key: Str) -> Bool {
  params.any(((name, value)) => name.cut('*').0 == key and value.lower_ascii().ends_with(".eml"))
}

fn emails_in(section: mime.Part) -> List<mime.Part> {
  if is_email(section) { [section] } else { section.parts.flat_map(emails_in) }
}

// Such text says just what it decodes to. In its bytes, the space in "cast=20" looks like a number.
fn is_sound_quoted_printable(section: mime.Part) -> Bool {
  if section.headers.transfer_encoding() != :quoted_printable { return false }
  _ = section.decoded_body_strict() catch _ { return false }
  true
}

// The subjects anywhere in a message's bytes, except in the bodies of some of its sections.
fn raw_subjects(bytes: [u8], passed_over: [mime.Part]) -> List<Text> {
  var subjects = List<Text>(), start = 0
  for section in passed_over.sorted_by(section => section.body_start) {
    subjects += subjects_in(bytes[start..section.body_start], continues_field)
    start = section.end
  }

  subjects + subjects_in(bytes[start..], continues_field)
}

// Reads each line that begins with "Subject:", along with the lines that continue it.
fn subjects_in(bytes: [u8], continues: fn(Str) -> Bool) -> List<Text> {
  var values = List<List<u8>>(), is_in_subject = false
  for line in bytes.split('\n') {
    if line.cut(':') is (name, some(value)) and name.equals_no_case_ascii("subject") {
      values.push(copy value.trim_end())
      is_in_subject = true
    } else if is_in_subject and continues(line.utf8_lossy()) {
      edit value = values[values.size - 1]
      if not is_indented(line) { value.push(' ') }
      value.extend(line.trim_end())
    } else {
      is_in_subject = false
    }
  }

  values.map(value => mime.decode_header_text(value.trim()))
}

fn is_indented(line: [u8]) -> Bool { line.first() is some(' ' | '\t') }

// In raw bytes, a line with no indent may be a boundary such as "--=_Part_123", or HTML.
fn continues_field(line: Str) -> Bool { is_indented(line) and not line.is_blank() }

// A mail program wraps a subject that it quotes like any other text, with no indent.
fn continues_quote(line: Str) -> Bool {
  not (line.is_blank() or parts.is_header_line(line) or begins_field(line))
}

// Whether the line begins with one word and a colon. A time such as 06:00 isn't a word.
fn begins_field(line: Str) -> Bool {
  (letters, rest) = unicode.split_prefix_where(line, unicode.is_letter)
  (_, after_word) =
    unicode.split_prefix_where(rest, c => unicode.is_letter(c) or c is '0'..='9' | '-' | '_')
  not letters.is_empty() and after_word.starts_with(":")
}
