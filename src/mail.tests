import codec

const label = Label { cast: 42, place: Place { number: 2, total: 5 } }
const chunk = Chunk { header_line: "# lines=1 crc32=0", text: "5,20,35\n" }
const chunk_text = "# lines=1 crc32=0\n5,20,35\n"
const subject_line = "Subject: Cast 42 part 2 of 5\n"

fn multipart(kind: Str, sections: [Text]) -> Text {
  body = sections.map(section => "--edge\n{section}\n").join("")
  "{subject_line}Content-Type: multipart/{kind}; boundary=edge\n\n{body}--edge--\n"
}

fn attachment(content_type: Str, contents: [u8]) -> Text {
  "Content-Type: {content_type}\nContent-Disposition: attachment; filename=chunk\n"
    + "Content-Transfer-Encoding: base64\n\n{codec.base64(contents)}\n"
}

test "a subject may have other words, and be folded or encoded" {
  subject = each(
    "Cast 42 part 2 of 5",
    "Fwd: [Petrel] CTD CAST #042, Part 02 of 05.",
    "Cast data (part 2 of 5): cast 42",
    "Cast 42 part\n 2 of 5",
    "Cast 42 part 2 of 5, southern part (west of Azores)",
    "=?utf-8?Q?Cast_42_=E2=80=94_part_2_of_5?=",
  )
  expect read("Subject: {subject}\n\n{chunk_text}") == :part(label, [chunk])
}

type Word = cast | part | of | no | west | casts | partial | station | azores
type Remark = List<Word> where it.size <= 6

test "words that name no number never change a label" (first: Remark, last: Remark) {
  between = each("", "part west of", "cast part")
  (before_label, after_label) =
    (first.map(word => word.name).join(" "), last.map(word => word.name).join(" "))
  subject = "{before_label} cast 42 {between} part 2 of 5 {after_label}"
  expect read("Subject: {subject}\n\n{chunk_text}") == :part(label, [chunk])
}

test "an unclear subject is never guessed at" {
  subject = each(
    "Cast 42 part 0 of 5",
    "Cast 42 part 6 of 5",
    "Cast 42 part 2",
    "Cast 42.1 part 2 of 5",
    "Cast 42-b part 2 of 5",
    "Cast -42 part 2 of 5",
    "Cast 42 part 2 of 9223372036854775808",
    "Cast 42 part 2 of 5 (was: cast 41)",
    "Cast 42 part 2 of 5 (was: part 1 of 5)",
    "Cast 42 part three of five (after part 2 of 5)",
    "Cast 42 part III of 5 (after part 2 of 5)",
  )
  expect read("Subject: {subject}\n\nHello\n") == :unlabeled(subject)
}

// Ways to name a cast or a part, where N is its number. With a suffix, it's never just number N.
table Naming    | pattern: Str   | has_suffix: Bool {
  plain_cast    | "cast N"       | false
  padded_cast   | "(CAST #00N)"  | false
  numbered_cast | "cast no. N"   | false
  joined_cast   | "castN"        | false
  hash_cast     | "Cast#N"       | false
  file_cast     | "cast_0N.csv"  | false
  letter_cast   | "cast Nb"      | true
  dash_cast     | "cast N-b"     | true
  point_cast    | "cast N.1"     | true
  leg_cast      | "cast L2-N"    | true
  joined_letter | "castNb"       | true
  plain_part    | "part N of 3"  | false
  bare_part     | "part N"       | false
  slash_part    | "part N/3"     | false
  joined_part   | "partN of 3"   | false
  letter_part   | "part Na of 3" | true
  other_total   | "part N of 3b" | true
}

type Small = Int where 1 <= it <= 3
type Mention { naming: Naming, number: Small, is_first: Bool }
type Mentions = List<Mention> where it.size <= 3

test "a subject that names any other cast or part is refused" (own: Small, mentions: Mentions) {
  var subject = "Cast {own} part {own} of 3"
  for Mention { naming, number, is_first } in mentions {
    words = naming.pattern.replace("N", "{number}")
    subject = if is_first { "{words}, {subject}" } else { "{subject}, {words}" }
  }

  mail = read("Subject: {subject}\n\n{chunk_text}")
  if mentions.any(mention => mention.number != own or mention.naming.has_suffix) {
    expect mail == :unlabeled(subject)
  } else if mentions.all(mention => mention.naming != :slash_part) {
    expect mail == :part(Label { cast: own, place: Place { number: own, total: 3 } }, [chunk])
  }
}

test "other mail is unrelated, unless it has a chunk" {
  expect read("Subject: Forecast 42 part 2 of 5\n\nGales\n") == :unrelated
  expect read("") == :unrelated
  expect read("From: ship\n\n{chunk_text}") == :unlabeled("")
}

test "a chunk may be a base64 attachment, beside a note and a picture" {
  content_type = each("text/plain", "text/csv", "application/octet-stream")
  contents = each("", "\u{feff}") + chunk_text.replace("\n", each("\n", "\r\n"))
  logo = attachment("image/png", [0x89, 0xff, 0])
  expect read(multipart("mixed", ["\nSee the file.", logo, attachment(content_type, contents)]))
    == :part(label, [chunk])
  expect read(subject_line + attachment(content_type, contents)) == :part(label, [chunk])
}

test "a chunk in the text and one in an attachment are both found" {
  expect read(multipart("mixed", ["\n{chunk_text}", attachment("text/csv", chunk_text)]))
    == :part(label, [chunk, chunk])
}

test "the HTML version and attached emails are passed over" {
  html = "Content-Type: text/html\n\n<pre>\n{chunk_text}</pre>"
  expect read(multipart("alternative", ["\n{chunk_text}", html])) == :part(label, [chunk])
  attached = "Content-Type: message/rfc822\n\nSubject: Cast 7 part 1 of 1\n\n{chunk_text}"
  expect read(multipart("mixed", [attached])) == :part(label, [])
}

test "damaged mail doesn't stop the reader" (position: u16, byte: u8?) {
  var bytes = multipart("mixed", ["\nHello", attachment("text/csv", chunk_text)]).into_bytes()
  at = Int(position) % bytes.size
  if byte is some(changed) { bytes[at] = changed } else { bytes.truncate(at) }
  _ = read(bytes)
}
