// Reads which part an email says it is, and the chunks that it carries.
import extra/mime
import ./labels { Label }
import ./parts { Chunk }
import ./quotes
import ./sections { Sections }

pub type Mail =
  | part(label: Label, chunks: List<Chunk>)
  // Another subject in it names another cast or part, whose chunks these may be.
  | contradicted(label: Label, other_subject: Text)
  | unlabeled(subject: Text)  // It looks like a part, but doesn't say clearly which.
  | unrelated

pub fn read(bytes: [u8]) -> Mail {
  // Flaws in the MIME structure or encoding are put up with, since the checksum judges the result.
  (message, _) = mime.parse(bytes, mime.Limits {})
  subject = message.headers.get_text("subject") else ""
  words = labels.words_of(subject)
  sections = Sections.of(message)
  chunks = sections.chunks()
  label = labels.parse_label(words) else {
    looks_like_part = not chunks.is_empty() or (words.has("cast") and words.has("part"))
    return if looks_like_part { :unlabeled(subject) } else { :unrelated }
  }

  // A checksum doesn't say whose chunk it is, so no subject in the message may name another.
  for other in quotes.subjects(bytes, sections) {
    if label.is_contradicted_by(labels.words_of(other)) { return :contradicted(label, other) }
  }

  :part(label, chunks)
}
