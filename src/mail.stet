// Reads which part an email says it is, and the chunks that it carries.
import unicode
import extra/mime
import ./parts { Chunk, Ordinal, Place }

pub type CastNumber = Int where it >= 0

pub data Label { cast: CastNumber, place: Place }

pub type Mail =
  | part(label: Label, chunks: List<Chunk>)
  | mixed(label: Label, other_subject: Text)  // Its chunks may be those of another part.
  | unlabeled(subject: Text)  // It looks like a part, but doesn't say clearly which.
  | unrelated

pub fn read(bytes: [u8]) -> Mail {
  // Flaws in the MIME structure or encoding are put up with, since the checksum judges the result.
  (message, _) = mime.parse(bytes, mime.Limits {})
  subject = message.headers.get_text("subject") else ""
  words = words_of(subject)
  emails = emails_in(message)
  sections = searched_sections(message, emails)
  texts = sections.map(section => {
    TextSection { text: section.text_lossy(), is_flowed: is_flowed(section) }
  })

  chunks = texts.flat_map(section => section.chunks())
  if parse_label(words) is some(label) {
    // A checksum doesn't say whose chunk it is. A message that was cut short runs on into the next
    // one, which shows in its bytes, and one that quotes another shows that in its text.
    passed_over = emails + sections.filter(is_sound_quoted_printable)
    for other in raw_subjects(bytes, passed_over)
        + texts.flat_map(section => subjects_in(section.text, continues_quote)) {
      if label.is_contradicted_by(words_of(other)) { return :mixed(label, other) }
    }

    return :part(label, chunks)
  }

  if not chunks.is_empty() or (words.has("cast") and words.has("part")) {
    return :unlabeled(subject)
  }

  :unrelated
}

data TextSection { text: Text, is_flowed: Bool }

fn TextSection.chunks(self) -> List<Chunk> {
  chunks = parts.find_chunks(@text)
  if @is_flowed { chunks.map(chunk => chunk.without_added_spaces()) } else { chunks }
}

// The sections that may have chunks.
fn searched_sections(message: mime.Part, emails: [mime.Part]) -> List<mime.Part> {
  var sections = List<mime.Part>(), seen_starts = Set<Int>()
  for section in message.body_parts("text/plain") + message.attachments() {
    // HTML only repeats the text in a mangled form, and an attached email has a subject of its own.
    if section.headers.content_type() == "text/html" or is_email(section) { continue }

    // An email that's typed as a multipart or as text may have been split into sections.
    if emails.any(email => email.body_start <= section.body_start <= email.end) { continue }

    // Text that has a file name is in both lists.
    if seen_starts.add(section.body_start) { sections.push(section) }
  }

  sections
}

fn is_flowed(section: mime.Part) -> Bool {
  section.headers.param_lossy("content-type", "format")?.lower_ascii() == "flowed"
}

fn is_email(section: mime.Part) -> Bool {
  section.headers.content_type().starts_with("message/")
    or names_email(section.headers.params("content-disposition"), "filename")
    or names_email(section.headers.params("content-type"), "name")
}

// Headers.file_name gives nothing for a name that it can't decode, or that isn't safe to save.
fn names_email(params: [(Text, Text)], key: Str) -> Bool {
  params.any(((name, value)) => name.cut('*').0 == key and value.lower_ascii().ends_with(".eml"))
}

fn emails_in(section: mime.Part) -> List<mime.Part> {
  if is_email(section) { [section] } else { section.parts.flat_map(emails_in) }
}

// Such text says just what it decodes to. In its bytes, the space in "cast=20" looks like a number.
fn is_sound_quoted_printable(section: mime.Part) -> Bool {
  if section.headers.transfer_encoding() != :quoted_printable { return false }
  _ = section.decoded_body_strict() catch _ { return false }
  true
}

// The subjects anywhere in a message's bytes, except in the bodies of some of its sections.
fn raw_subjects(bytes: [u8], passed_over: [mime.Part]) -> List<Text> {
  var subjects = List<Text>(), start = 0
  for section in passed_over.sorted_by(section => section.body_start) {
    subjects += subjects_in(bytes[start..section.body_start], continues_field)
    start = section.end
  }

  subjects + subjects_in(bytes[start..], continues_field)
}

// Reads each line that begins with "Subject:", along with the lines that continue it.
fn subjects_in(bytes: [u8], continues: fn(Str) -> Bool) -> List<Text> {
  var values = List<List<u8>>(), is_in_subject = false
  for line in bytes.split('\n') {
    if line.cut(':') is (name, some(value)) and name.equals_no_case_ascii("subject") {
      values.push(copy value.trim_end())
      is_in_subject = true
    } else if is_in_subject and continues(line.utf8_lossy()) {
      edit value = values[values.size - 1]
      if not is_indented(line) { value.push(' ') }
      value.extend(line.trim_end())
    } else {
      is_in_subject = false
    }
  }

  values.map(value => mime.decode_header_text(value.trim()))
}

fn is_indented(line: [u8]) -> Bool { line.first() is some(' ' | '\t') }

// In raw bytes, a line with no indent may be a boundary such as "--=_Part_123", or HTML.
fn continues_field(line: Str) -> Bool { is_indented(line) and not line.is_blank() }

// A mail program wraps a subject that it quotes like any other text, with no indent.
fn continues_quote(line: Str) -> Bool {
  not (line.is_blank() or parts.is_header_line(line) or begins_field(line))
}

// Whether the line begins with one word and a colon. A time such as 06:00 isn't a word.
fn begins_field(line: Str) -> Bool {
  (letters, rest) = unicode.split_prefix_where(line, unicode.is_letter)
  (_, after_word) =
    unicode.split_prefix_where(rest, c => unicode.is_letter(c) or c is '0'..='9' | '-' | '_')
  not letters.is_empty() and after_word.starts_with(":")
}

const punctuation = ascii_set(",.:;#()[]")

// A word ends at any kind of space, or where "cast" or "part" follows a mark. Other marks inside a
// word stay, so that cast 42.1 or 42-b is never taken for cast 42.
fn words_of(subject: Str) -> List<Text> {
  var spaced = "", is_after_mark = false
  lower = subject.lower_ascii()
  for (at, char) in unicode.char_indices(lower) {
    if is_after_mark and begins_with_noun(lower[at..]) { spaced.push(' ') }
    spaced.push_char(char)
    is_after_mark = is_mark(char)
  }

  unicode.words(spaced)
    .map(word => copy word.trim_chars(punctuation))
    .filter(word => not word.is_empty())
}

fn is_mark(char: Char) -> Bool {
  is_digit = unicode.category(char) is :decimal_number | :letter_number | :other_number
  not (is_digit or unicode.is_letter(char) or char.is_space())
}

fn without_trailing_marks(word: Str) -> Str { unicode.split_suffix_where(word, is_mark).0 }

fn begins_with_noun(text: Str) -> Bool {
  after_noun(text, "cast") is not none or after_noun(text, "part") is not none
}

// Returns what follows the noun, unless the text begins with another word, such as "partial".
fn after_noun(text: Str, noun: Str) -> Str? {
  rest = try text.strip_prefix(noun)
  (letters, _) = unicode.split_prefix_where(rest, unicode.is_letter)
  if letters.is_empty() or is_filler(letters) { rest } else { none }
}

fn is_filler(word: Str) -> Bool { word is "no" | "nr" | "number" }

// Takes the marks and the filler words off the start of a word, as in "-8" or "no.8".
fn without_fillers(word: Str) -> Str {
  var rest = word
  loop {
    (_, unmarked) = unicode.split_prefix_where(rest, is_mark)
    (letters, after_letters) = unicode.split_prefix_where(unmarked, unicode.is_letter)
    if not is_filler(letters) { return unmarked }
    rest = after_letters
  }
}

// Returns none unless the words name exactly one cast and one part.
fn parse_label(words: [Text]) -> Label? {
  var cast: CastNumber? = none, place: Place? = none
  for at in 0..words.size {
    if words[at..] is ["cast", word, ..] {
      cast = cast else parse_number(without_trailing_marks(word))
    }

    if words[at..] is ["part", k, "of", n, ..] { place = place else parse_place(k, n) }
  }

  label = Label { cast: try cast, place: try place }
  if label.is_contradicted_by(words) { return none }
  label
}

fn parse_place(k: Str, n: Str) -> Place? {
  (number, total) = (try parse_number(k), try parse_number(without_trailing_marks(n)))
  if not (1 <= number <= total) { return none }
  Place { number, total }
}

// Whether the words name another cast or part, even in a way that wouldn't do for a label.
fn Label.is_contradicted_by(self, words: [Text]) -> Bool {
  for at in 0..words.size {
    if name_after("cast", words[at..]) is some((name, _)) and is_other(name, @cast) { return true }

    (k, rest) = name_after("part", words[at..]) else continue
    if is_other(k, @place.number) { return true }
    if rest is ["of", word, ..] {
      // "part 2 of several" has another total, but "part_2 of the upcast" is only a remark.
      n = without_trailing_marks(word)
      is_plain = words[at..] is ["part", _, "of", ..]
      names_total = looks_like_number(n) or (is_plain and looks_like_number(k))
      if names_total and parse_place(k, n) != @place { return true }
    }
  }

  false
}

fn is_other(name: Str, number: Int) -> Bool {
  looks_like_number(name) and parse_number(name) != number
}

const alphanumeric = ascii_set_where(c => c is 'a'..='z' | '0'..='9')

// If the words begin with the noun, returns what stands in its number's place, and the words after
// that. It's "7b" in "cast 7b", and "8" in "cast no. 8" or "cast_8.csv".
fn name_after(noun: Str, words: [Text]) -> (Str, [Text])? {
  joined = without_fillers(try after_noun(words[0], noun))
  if not joined.is_empty() {
    return (joined[..joined.bytes.skip(0, alphanumeric)], words[1..])
  }

  at = 1 + try words[1..].find_where(word => not without_fillers(word).is_empty())
  if begins_with_noun(words[at]) { return none }  // The 2 in "cast_part2.csv" isn't a cast's.
  (without_trailing_marks(without_fillers(words[at])), words[at + 1..])
}

const number_words: List<Text> = [
  "one", "two", "three", "four", "five", "six", "seven", "eight", "nine", "ten",
]

fn looks_like_number(word: Str) -> Bool {
  word.bytes.any(byte => byte.is_digit()) or number_words.has(word)
}

fn parse_number(word: Str) -> CastNumber? { CastNumber.of(try word.parse_digits(10)) }
