// Chooses the sections of a message that may have its chunks.
import extra/mime
import ./parts { Chunk }

pub data TextSection { section: mime.Part, text: Text }

// `searched` has the message's own text and files, and `emails` the emails that are attached to it.
pub data Sections { searched: List<TextSection>, emails: List<mime.Part> }

pub fn Sections.of(message: mime.Part) -> Sections {
  emails = emails_in(message)
  var searched = List<TextSection>(), seen_starts = Set<Int>()
  for section in message.body_parts("text/plain") + message.attachments() {
    // HTML only repeats the text in a mangled form, and an attached email has a subject of its own.
    if section.headers.content_type() == "text/html" or is_email(section) { continue }

    // An email that's typed as a multipart or as text may have been split into sections.
    if emails.any(email => email.body_start <= section.body_start <= email.end) { continue }

    // Text that has a file name is in both lists.
    if not seen_starts.add(section.body_start) { continue }
    searched.push(TextSection { section, text: section.text_lossy() })
  }

  Sections { searched, emails }
}

pub fn Sections.chunks(self) -> List<Chunk> { @searched.flat_map(searched => searched.chunks()) }

fn TextSection.chunks(self) -> List<Chunk> {
  chunks = parts.find_chunks(@text)
  if is_flowed(@section) { chunks.map(chunk => chunk.without_added_spaces()) } else { chunks }
}

fn is_flowed(section: mime.Part) -> Bool {
  section.headers.param_lossy("content-type", "format")?.lower_ascii() == "flowed"
}

fn is_email(section: mime.Part) -> Bool {
  section.headers.content_type().starts_with("message/")
    or names_email(section.headers.params("content-disposition"), "filename")
    or names_email(section.headers.params("content-type"), "name")
}

// Headers.file_name gives nothing for a name that it can't decode, or that isn't safe to save.
fn names_email(params: [(Text, Text)], key: Str) -> Bool {
  params.any(((name, value)) => name.cut('*').0 == key and value.lower_ascii().ends_with(".eml"))
}

fn emails_in(section: mime.Part) -> List<mime.Part> {
  if is_email(section) { [section] } else { section.parts.flat_map(emails_in) }
}
