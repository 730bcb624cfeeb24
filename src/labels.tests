// These tests read whole messages, so that they show what becomes of one with such a subject.
import ./mail { chunk, chunk_text, label, own_subject, read_text }

test "a subject may have other words, and be folded or encoded" {
  subject = each(
    "Cast 42 part 2 of 5",
    "Fwd: [Petrel] CTD CAST #042, Part 02 of 05.",
    "Cast data (part 2 of 5): cast 42",
    "Cast 42 part\n 2 of 5",
    "Cast 42 part 2 of 5, southern part (west of Azores)",
    "=?utf-8?Q?Cast_42_=E2=80=94_part_2_of_5?=",
  )
  expect read_text(subject) == :part(label, [chunk])
}

type Word = cast | part | of | no | west | casts | partial | station | azores
type Remark = List<Word> where it.size <= 6

test "words that name no number never change a label" (first: Remark, last: Remark) {
  between = each("", "part west of", "cast part")
  (before_label, after_label) =
    (first.map(word => word.name).join(" "), last.map(word => word.name).join(" "))
  subject = "{before_label} cast 42 {between} part 2 of 5 {after_label}"
  expect read_text(subject) == :part(label, [chunk])
}

test "an unclear subject is never guessed at" {
  subject = each(
    "Cast 42 part 0 of 5",
    "Cast 42 part 6 of 5",
    "Cast 42 part 2",
    "Cast 42.1 part 2 of 5",
    "Cast 42-b part 2 of 5",
    "Cast -42 part 2 of 5",
    "Cast 42 part 2 of 9223372036854775808",
    "Cast 42 part 2 of 5 (was: cast 41)",
    "Cast 42 part 2 of 5 (was: part 1 of 5)",
    "Cast 42 part three of five (after part 2 of 5)",
    "Cast 42 part III of 5 (after part 2 of 5)",
  )
  expect read_text(subject, "Hello\n") == :unlabeled(subject)
}

// Fixed ways to name a cast or a part, in which a test draws the number N. With a suffix, it's
// never just number N.
table Idiom     | pattern: Str   | has_suffix: Bool {
  plain_cast    | "cast N"       | false
  padded_cast   | "(CAST #00N)"  | false
  numbered_cast | "cast no. N"   | false
  joined_cast   | "castN"        | false
  hash_cast     | "Cast#N"       | false
  file_cast     | "cast_0N.csv"  | false
  letter_cast   | "cast Nb"      | true
  dash_cast     | "cast N-b"     | true
  point_cast    | "cast N.1"     | true
  leg_cast      | "cast L2-N"    | true
  joined_letter | "castNb"       | true
  plain_part    | "part N of 3"  | false
  bare_part     | "part N"       | false
  slash_part    | "part N/3"     | false
  joined_part   | "partN of 3"   | false
  letter_part   | "part Na of 3" | true
  other_total   | "part N of 3b" | true
}

type Small = Int where 1 <= it <= 3
type Mention { idiom: Idiom, number: Small, is_first: Bool }
type Mentions = List<Mention> where it.size <= 3

test "a subject that names any other cast or part is refused" (own: Small, mentions: Mentions) {
  var subject = "Cast {own} part {own} of 3"
  for Mention { idiom, number, is_first } in mentions {
    words = idiom.pattern.replace("N", "{number}")
    subject = if is_first { "{words}, {subject}" } else { "{subject}, {words}" }
  }

  mail = read_text(subject)
  if mentions.any(mention => mention.number != own or mention.idiom.has_suffix) {
    expect mail == :unlabeled(subject)
  } else if mentions.all(mention => mention.idiom != :slash_part) {
    expect mail == :part(Label { cast: own, place: Place { number: own, total: 3 } }, [chunk])
  }
}

const marks = "!\"#$%&'()*+,-./:;<=>?@[\\]^_`\{|}~«»“”—№→\u{200b}".char_list()
const spaces = " \t\u{a0}\u{2003}\u{202f}\u{3000}".char_list()

type Mark { index: u8 }
type Marks = List<Mark> where it.size <= 3
type Space { index: u8 }

fn Mark.text(self) -> Text { "{marks[Int(@index) % marks.size]}" }
fn Space.text(self) -> Text { "{spaces[Int(@index) % spaces.size]}" }
fn text_of(run: [Mark]) -> Text { run.map(mark => mark.text()).join("") }

// What may stand between "cast" or "part" and its number.
type Filler = mark(Mark) | space(Space) | no(Mark) | nr(Space) | number(Space, Mark)
type Gap = List<Filler> where it.size <= 3

fn Filler.text(self) -> Text {
  match self {
    :mark(mark) => mark.text()
    :space(space) => space.text()
    :no(mark) => "No{mark.text()}"
    :nr(space) => "nr{space.text()}"
    :number(space, mark) => "{space.text()}NUMBER{mark.text()}"
  }
}

// Expects a remark to get the message refused or not, in its subject or in one that it quotes.
fn expect_remark(remark: Str, is_refused: Bool) {
  subject = each("{remark} (Cast 42 part 2 of 5)", "Cast 42 part 2 of 5 {remark}")
  expect read_text(subject) == if is_refused { :unlabeled(subject) } else { :part(label, [chunk]) }
  expect read_text(own_subject, "Subject: {remark}\n\n{chunk_text}")
    == if is_refused { :contradicted(label, remark) } else { :part(label, [chunk]) }
}

// Unlike an Idiom, each of these has a fixed number, and a test draws the Gap that goes at the @.
table GappedName | pattern: Str  | is_other: Bool {
  own_cast       | "Cast@42"     | false
  next_cast      | "Cast@43"     | true
  letter_cast    | "cast@42b"    | true
  own_part       | "part@2"      | false
  next_part      | "PART@3"      | true
  own_total      | "part@2 of 5" | false
  other_total    | "part@2 of 6" | true
}

test "another cast or part is noticed among any marks and spaces, and no other is" (
  lead: Mark,
  gap: Gap,
  trail: Marks,
) {
  name = each(GappedName.all)
  words = name.pattern.replace("@", gap.map(filler => filler.text()).join(""))
  expect_remark("{each("", "CTD")}{lead.text()}{words}{text_of(trail)}", name.is_other)
}

test "cast and part name nothing just after a letter or a digit, or at a longer word's start" (
  gap: Gap,
) {
  word = each("forecast", "2cast", "écast", "depart", "castle", "partial", "castnote")
  expect_remark("{word}{each(" ", "_")}{gap.map(filler => filler.text()).join("")}8", false)
}

test "after marks too, a number word counts, and so does a word with a digit" {
  expect_remark(each("cast-eight", `cast "eight"`, "cast=L2", "Part-III of 5", "cast - 42.1"), true)
}

test "a word in a total's place counts only in a label's own form" {
  (remark, is_refused) = each(
    ("part 2 of several", true),
    ("part two! of several", true),
    ("part_2 of several", false),
    ("part no. 2 of several", false),
    ("part west of several", false),
    ("part_3 of several", true),
  )
  expect_remark(remark, is_refused)
}

test "a file's name or a remark that names no other number is passed over" {
  remark = each(
    "cast_42_part_2.csv",
    "cast_part2.csv",
    "cast_data_2027.csv",
    "part_2 of the upcast",
    "cast north 8",
  )
  expect_remark(remark, false)
}

test "any marks may come before cast or part, and after the cast's number or the total" (
  lead: Marks,
  between: Marks,
  trail: Marks,
  space: Space,
) {
  (first, second) = each(("Cast 42", "part 2 of 5"), ("Part 2 of 5", "cast 42"))
  tag = if lead.is_empty() { "" } else { "{each("", "Fwd")}{text_of(lead)}" }
  joint = if between.is_empty() { " " } else { text_of(between) + each("", " ") }
  subject = "{tag}{first}{joint}{second}{text_of(trail)}{each("", " again")}"
  expect read_text(subject.replace(" ", space.text())) == :part(label, [chunk])
}

test "marks that join a number to anything else leave it unclear" (run: Marks) {
  suffix = text_of(run) + each("b", "1", "é", "½", "partial", "castle")
  subject = each("Cast 42{suffix} part 2 of 5", "Cast 42 part 2 of 5{suffix} again")
  if suffix != "1" { expect read_text(subject) == :unlabeled(subject) }
}

test "what's passed over in another name doesn't make a clear label" {
  subject = each(
    "Cast - 42 part 2 of 5",
    "Cast=42 part 2 of 5",
    "Cast nr 42 part 2 of 5",
    "Cast 42 part -2 of 5",
    "Cast 42 part 2! of 5",
    "Cast 42 part 2 of -5",
  )
  expect read_text(subject) == :unlabeled(subject)
}
