// Reads which part an email says it is, and the chunks that it carries.
import extra/mime
import ./parts { Chunk, Ordinal, Place }

pub type CastNumber = Int where it >= 0

pub data Label { cast: CastNumber, place: Place }

pub type Mail =
  | part(label: Label, chunks: List<Chunk>)
  | mixed(label: Label, other_subject: Text)  // Its chunks may be those of another part.
  | unlabeled(subject: Text)  // It looks like a part, but doesn't say clearly which.
  | unrelated

pub fn read(bytes: [u8]) -> Mail {
  // Flaws in the MIME structure or encoding are put up with, since the checksum judges the result.
  (message, _) = mime.parse(bytes, mime.Limits {})
  subject = message.headers.get_text("subject") else ""
  words = words_of(subject)
  sections = searched_sections(message)
  texts = sections.map(section => {
    TextSection { text: section.text_lossy(), is_flowed: is_flowed(section) }
  })

  chunks = texts.flat_map(section => section.chunks())
  if parse_label(words) is some(label) {
    // A checksum doesn't say whose chunk it is. A message that was cut short runs on into the next
    // one, which shows in its bytes, and one that quotes another shows that in its text.
    passed_over = emails_in(message) + sections.filter(is_sound_quoted_printable)
    for other in raw_subjects(bytes, passed_over)
        + texts.flat_map(section => subjects_in(section.text)) {
      if label.is_contradicted_by(words_of(other)) { return :mixed(label, other) }
    }

    return :part(label, chunks)
  }

  if not chunks.is_empty() or (words.has("cast") and words.has("part")) {
    return :unlabeled(subject)
  }

  :unrelated
}

data TextSection { text: Text, is_flowed: Bool }

fn TextSection.chunks(self) -> List<Chunk> {
  chunks = parts.find_chunks(@text)
  if @is_flowed { chunks.map(chunk => chunk.without_added_spaces()) } else { chunks }
}

// The sections that may have chunks.
fn searched_sections(message: mime.Part) -> List<mime.Part> {
  var sections = List<mime.Part>(), seen_starts = Set<Int>()
  for section in message.body_parts("text/plain") + message.attachments() {
    // HTML only repeats the text in a mangled form, and an attached email has a subject of its own.
    if section.headers.content_type() == "text/html" or is_email(section) { continue }

    // Text that has a file name is in both lists.
    if seen_starts.add(section.body_start) { sections.push(section) }
  }

  sections
}

fn is_flowed(section: mime.Part) -> Bool {
  section.headers.param_lossy("content-type", "format")?.lower_ascii() == "flowed"
}

fn is_email(section: mime.Part) -> Bool { section.headers.content_type().starts_with("message/") }

fn emails_in(message: mime.Part) -> List<mime.Part> { message.attachments().filter(is_email) }

// Such text says just what it decodes to. In its bytes, the space in "cast=20" looks like a number.
fn is_sound_quoted_printable(section: mime.Part) -> Bool {
  if section.headers.transfer_encoding() != :quoted_printable { return false }
  _ = section.decoded_body_strict() catch _ { return false }
  true
}

// The subjects anywhere in a message's bytes, except in the bodies of some of its sections.
fn raw_subjects(bytes: [u8], passed_over: [mime.Part]) -> List<Text> {
  var subjects = List<Text>(), start = 0
  for section in passed_over.sorted_by(section => section.body_start) {
    subjects += subjects_in(bytes[start..section.body_start])
    start = section.end
  }

  subjects + subjects_in(bytes[start..])
}

// Reads each line that begins with "Subject:", along with the indented lines that continue it.
fn subjects_in(bytes: [u8]) -> List<Text> {
  var values = List<List<u8>>(), is_in_subject = false
  for line in bytes.split('\n') {
    if line.cut(':') is (name, some(value)) and name.equals_no_case_ascii("subject") {
      values.push(copy value.trim_end())
      is_in_subject = true
    } else if is_in_subject and line.first() is some(' ' | '\t') {
      values[values.size - 1].extend(line.trim_end())
    } else {
      is_in_subject = false
    }
  }

  values.map(value => mime.decode_header_text(value.trim()))
}

const punctuation = ascii_set(",.:;#()[]")

// Punctuation inside a word stays, so that cast 42.1 or 42-b is never taken for cast 42.
fn words_of(subject: Str) -> List<Text> {
  subject.words()
    .map(word => word.trim_chars(punctuation).lower_ascii())
    .filter(word => not word.is_empty())
}

// Returns none unless the words name exactly one cast and one part.
fn parse_label(words: [Text]) -> Label? {
  var cast: CastNumber? = none, place: Place? = none
  for at in 0..words.size {
    if words[at..] is ["cast", word, ..] { cast = cast else parse_number(word) }
    if words[at..] is ["part", k, "of", n, ..] { place = place else parse_place(k, n) }
  }

  label = Label { cast: try cast, place: try place }
  if label.is_contradicted_by(words) { return none }
  label
}

fn parse_place(k: Str, n: Str) -> Place? {
  (number, total) = (try parse_number(k), try parse_number(n))
  if not (1 <= number <= total) { return none }
  Place { number, total }
}

// Whether the words name another cast or part, even in a way that wouldn't do for a label.
fn Label.is_contradicted_by(self, words: [Text]) -> Bool {
  for at in 0..words.size {
    rest = words[at..]
    if rest is ["part", k, "of", n, ..] and (looks_like_number(k) or looks_like_number(n)) {
      if parse_place(k, n) != @place { return true }
    }

    if names_other(rest, "cast", @cast) or names_other(rest, "part", @place.number) { return true }
  }

  false
}

const joiners = ascii_set("#:.-_")
const alphanumeric = ascii_set_where(c => c is 'a'..='z' | '0'..='9')

// Whether the words begin with the noun and some other number, as "cast 7b", "cast no. 8" and
// "cast_8.csv" do for cast 7.
fn names_other(words: [Text], noun: Str, number: Int) -> Bool {
  joined = words[0].strip_prefix(noun) else return false
  if joined.is_empty() {
    name = words[1..].first_where(word => word != "no" and word != "number") else return false
    return looks_like_number(name) and parse_number(name) != number
  }

  rest = joined.trim_start_chars(joiners)
  name = rest[..rest.bytes.skip(0, alphanumeric)]
  name.get(0) is some('0'..='9') and parse_number(name) != number
}

const number_words: List<Text> = [
  "one", "two", "three", "four", "five", "six", "seven", "eight", "nine", "ten",
]

fn looks_like_number(word: Str) -> Bool {
  word.bytes.any(byte => byte.is_digit()) or number_words.has(word)
}

fn parse_number(word: Str) -> CastNumber? { CastNumber.of(try word.parse_digits(10)) }
