// Reads which part an email says it is, and the chunks that it carries.
import extra/mime
import ./parts { Chunk, Ordinal, Place }

pub type CastNumber = Int where it >= 0

pub data Label { cast: CastNumber, place: Place }

pub type Mail =
  | part(label: Label, chunks: List<Chunk>)
  | unlabeled(subject: Text)  // It looks like a part, but doesn't say clearly which.
  | unrelated

pub fn read(bytes: [u8]) -> Mail {
  // Flaws in the MIME structure or encoding are put up with, since the checksum judges the result.
  (message, _) = mime.parse(bytes, mime.Limits {})
  subject = message.headers.get_text("subject") else ""
  words = words_of(subject)
  chunks = chunks_in(message)
  if parse_label(words) is some(label) { return :part(label, chunks) }
  if not chunks.is_empty() or (words.has("cast") and words.has("part")) {
    return :unlabeled(subject)
  }

  :unrelated
}

fn chunks_in(message: mime.Part) -> List<Chunk> {
  var chunks = List<Chunk>(), seen_starts = Set<Int>()
  for section in message.body_parts("text/plain") + message.attachments() {
    // HTML only repeats the text in a mangled form, and an attached email has a subject of its own.
    content_type = section.headers.content_type()
    if content_type == "text/html" or content_type.starts_with("message/") { continue }

    // Text that has a file name is in both lists.
    if seen_starts.add(section.body_start) { chunks += parts.find_chunks(section.text_lossy()) }
  }

  chunks
}

const punctuation = ascii_set(",.:;#()[]")

// Punctuation inside a word stays, so that cast 42.1 or 42-b is never taken for cast 42.
fn words_of(subject: Str) -> List<Text> {
  subject.words()
    .map(word => word.trim_chars(punctuation).lower_ascii())
    .filter(word => not word.is_empty())
}

// Returns none unless the words name exactly one cast and one part.
fn parse_label(words: [Text]) -> Label? {
  var casts = Set<CastNumber>(), places = Set<(Int, Int)>()
  for at in 0..words.size {
    if words[at..] is ["cast", word, ..] and parse_number(word) is some(cast) { casts.add(cast) }
    if words[at..] is ["part", k, "of", n, ..] {
      places.add((try parse_number(k), try parse_number(n)))
    }
  }

  [cast] = casts.into_list() else return none
  [(number, total)] = places.into_list() else return none
  if not (1 <= number <= total) { return none }
  Label { cast, place: Place { number, total } }
}

fn parse_number(word: Str) -> CastNumber? { CastNumber.of(try word.parse_digits(10)) }
