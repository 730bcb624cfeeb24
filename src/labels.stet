// Reads which cast and part a subject names.
import unicode
import ./parts { Place }

pub type CastNumber = Int where it >= 0

pub data Label { cast: CastNumber, place: Place }

// The few marks that are taken off both ends of every word, so that even a label may have them
// anywhere, as in "cast #42" or "part (2) of 5". Any other mark stays for `is_mark` to find: it may
// follow a label's cast or total, but "cast -42" is no label.
const ignored_marks = ascii_set(",.:;#()[]")

// A word ends at any kind of space, or where "cast" or "part" follows a mark. Other marks inside a
// word stay, so that cast 42.1 or 42-b is never taken for cast 42.
pub fn words_of(subject: Str) -> List<Text> {
  var spaced = "", is_after_mark = false
  lower = subject.lower_ascii()
  for (at, char) in unicode.char_indices(lower) {
    if is_after_mark and begins_with_noun(lower[at..]) { spaced.push(' ') }
    spaced.push_char(char)
    is_after_mark = is_mark(char)
  }

  unicode.words(spaced)
    .map(word => copy word.trim_chars(ignored_marks))
    .filter(word => not word.is_empty())
}

// Any character but a letter, a digit or a space. A label has to be clear, but another cast or part
// is noticed past all of these.
fn is_mark(char: Char) -> Bool {
  is_digit = unicode.category(char) is :decimal_number | :letter_number | :other_number
  not (is_digit or unicode.is_letter(char) or char.is_space())
}

fn without_trailing_marks(word: Str) -> Str { unicode.split_suffix_where(word, is_mark).0 }

fn begins_with_noun(text: Str) -> Bool {
  after_noun(text, "cast") is not none or after_noun(text, "part") is not none
}

// Returns what follows the noun, unless the text begins with another word, such as "partial".
fn after_noun(text: Str, noun: Str) -> Str? {
  rest = try text.strip_prefix(noun)
  (letters, _) = unicode.split_prefix_where(rest, unicode.is_letter)
  if letters.is_empty() or is_filler(letters) { rest } else { none }
}

fn is_filler(word: Str) -> Bool { word is "no" | "nr" | "number" }

// Takes the marks and the filler words off the start of a word, as in "-8" or "no.8".
fn without_fillers(word: Str) -> Str {
  var rest = word
  loop {
    (_, unmarked) = unicode.split_prefix_where(rest, is_mark)
    (letters, after_letters) = unicode.split_prefix_where(unmarked, unicode.is_letter)
    if not is_filler(letters) { return unmarked }
    rest = after_letters
  }
}

// Returns none unless the words name exactly one cast and one part.
pub fn parse_label(words: [Text]) -> Label? {
  var cast: CastNumber? = none, place: Place? = none
  for at in 0..words.size {
    if words[at..] is ["cast", word, ..] {
      cast = cast else parse_number(without_trailing_marks(word))
    }

    if words[at..] is ["part", k, "of", n, ..] { place = place else parse_place(k, n) }
  }

  label = Label { cast: try cast, place: try place }
  if label.is_contradicted_by(words) { return none }
  label
}

fn parse_place(k: Str, n: Str) -> Place? {
  (number, total) = (try parse_number(k), try parse_number(without_trailing_marks(n)))
  if not (1 <= number <= total) { return none }
  Place { number, total }
}

// Whether the words name another cast or part, even in a way that wouldn't do for a label.
pub fn Label.is_contradicted_by(self, words: [Text]) -> Bool {
  for at in 0..words.size {
    if begins_other_cast(words[at..], @cast) or begins_other_place(words[at..], @place) {
      return true
    }
  }

  false
}

fn begins_other_cast(words: [Text], cast: CastNumber) -> Bool {
  name_after("cast", words) is some((name, _)) and is_other(name, cast)
}

fn begins_other_place(words: [Text], place: Place) -> Bool {
  (k, rest) = name_after("part", words) else return false
  match rest {
    // Before a total, any word is a part's number, as in "part III of 5".
    ["of", n, ..] if looks_like_number(without_trailing_marks(n)) => parse_place(k, n) != place

    // In a label's own form, any word after a part's number is a total, as in "part 2 of several".
    ["of", _, ..] if words is ["part", _, "of", ..] => looks_like_number(k)

    // Otherwise there's no total, as in "part 3" or "part_2 of the upcast".
    else => is_other(k, place.number)
  }
}

fn is_other(name: Str, number: Int) -> Bool {
  looks_like_number(name) and parse_number(name) != number
}

const alphanumeric = ascii_set_where(c => c is 'a'..='z' | '0'..='9')

// If the words begin with the noun, returns what stands in its number's place, and the words after
// that. It's "7b" in "cast 7b", and "8" in "cast no. 8" or "cast_8.csv". It's inline because it's
// asked of every word, and few begin with the noun.
inline fn name_after(noun: Str, words: [Text]) -> (Str, [Text])? {
  joined = without_fillers(try after_noun(words[0], noun))
  if not joined.is_empty() {
    return (joined[..joined.bytes.skip(0, alphanumeric)], words[1..])
  }

  at = 1 + try words[1..].find_where(word => not without_fillers(word).is_empty())
  if begins_with_noun(words[at]) { return none }  // The 2 in "cast_part2.csv" isn't a cast's.
  (without_trailing_marks(without_fillers(words[at])), words[at + 1..])
}

const number_words: List<Text> = [
  "one", "two", "three", "four", "five", "six", "seven", "eight", "nine", "ten",
]

fn looks_like_number(word: Str) -> Bool {
  word.bytes.any(byte => byte.is_digit()) or number_words.has(word)
}

fn parse_number(word: Str) -> CastNumber? { CastNumber.of(try word.parse_digits(10)) }
