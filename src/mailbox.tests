import ./ship { Transfer }

fn delivery_of(file: Str) -> Delivery {
  var delivery = Delivery {}
  for mail in mbox.parse(file) { delivery.add_message(mail.bytes) }
  delivery
}

const own_subject = "Cast 7 part 1 of 2"
const own_sample = "5,20,35"
const other_sample = "50,15,35"

// The subjects of other parts.
table Other   | subject: Str {
  next_part   | "Cast 7 part 2 of 2"
  next_cast   | "Cast 8 part 1 of 2"
  other_total | "Cast 7 part 1 of 3"
  unclear     | "Cast 7b part 1 of 2"
  folded      | "R/V Petrel, cast\r\n 8 part 1 of 2"
  encoded     | "=?utf-8?Q?Cast_8_part_1_of_2?="
  in_base64   | "=?utf-8?B?Q2FzdCA4IHBhcnQgMSBvZiAyIA==?="
}

// Expects every part to have the sample that was sent under its label.
fn expect_nothing_misfiled(delivery: Delivery) {
  for number, cast in delivery.casts {
    for part in cast.parts {
      is_own = number == 7 and part.place.number == 1 and part.place.total == 2
      expect part.text.trim() == if is_own { own_sample } else { other_sample }
    }
  }
}

test "wherever a message is cut short, each part has the chunk that was sent for it" {
  first = ship.mime_email(own_subject, each(ship.forms(ship.chunk(own_sample))))
  second = ship.mime_email(each(Other.all).subject, each(ship.forms(ship.chunk(other_sample))))
  for end in "From ".size..=first.size {
    expect_nothing_misfiled(delivery_of(first[..end] + second))
  }
}

test "a chunk that's quoted under another subject isn't taken for the message's own" {
  own = each("", ship.chunk(own_sample))
  quoted = "-----Original Message-----\n{each("Subject", "SUBJECT")}: {each(Other.all).subject}\n\n"
  body = "{own}{quoted}{ship.chunk(other_sample)}"
  delivery = delivery_of(ship.mime_email(own_subject, each(ship.forms(body))))
  expect_nothing_misfiled(delivery)
  expect delivery.refusals.size == 1
}

test "a part may be forwarded, or sent as a reply" {
  subject = each(own_subject, "Please resend cast 7", "Missing parts")
  body = "-----Original Message-----\nSubject: {subject}\n\n{ship.chunk(own_sample)}"
  delivery = delivery_of(ship.mime_email("Fwd: {own_subject}", each(ship.forms(body))))
  expect_nothing_misfiled(delivery)
  expect delivery.intact_parts == 1 and delivery.refusals.is_empty()
}

// What a mail program puts between two words of a subject that it quotes.
table Break | text: Str {
  space     | " "
  wrapped   | "\n"
  with_cr   | "\r\n"
  flowed    | " \n"
  folded    | "\n\t"
}

fn wrapped(subject: Str, breaks: [Break]) -> Text {
  var text = "Subject:"
  for at, word in subject.words().list() { text.add("{breaks[at].text}{word}") }
  text
}

fn is_accepted(body: Str) -> Bool {
  forms = ship.forms(body) + ship.forms(body, ["Content-Type: text/plain; format=flowed"])
  delivery = delivery_of(ship.mime_email(own_subject, each(forms)))
  expect delivery.intact_parts + delivery.refusals.size == 1
  delivery.intact_parts == 1
}

test "however a quoted subject is wrapped, only the message's own is accepted" (
  breaks: [Break; 11],
) {
  label = each(own_subject, Other.next_part.subject, Other.next_cast.subject, "Cast 7 part 1 of 3")
  quoted = wrapped("R/V Petrel, at 06:00 UTC {label}", breaks)
  expect is_accepted("{quoted}\n{each("", "\n")}{ship.chunk(own_sample)}") == (label == own_subject)
}

// A line below a quoted subject.
table Below  | line: Str            | ends_subject: Bool {
  empty      | ""                   | true
  blank      | " \t\r"              | true
  date       | "Date: Thursday"     | true
  reply_to   | "Reply-To:ship"      | true
  foreign    | "Envoyé: jeudi"      | true
  chunk      | "# lines=0 crc32=0"  | true
  words      | "and oxygen"         | false
  two_words  | "second leg: oxygen" | false
  indented   | " Date: Thursday"    | false
  time       | "06:00 UTC"          | false
  no_word    | ": oxygen"           | false
  dashes     | "--"                 | false
  other_hash | "# oxygen"           | false
}

test "a quoted subject ends at a blank line, a chunk or the next field, and only there" {
  below = each(Below.all)
  body = "Subject: R/V Petrel\n{below.line}\n{each("", " ")}cast 8\n"
  bytes = ship.message(own_subject, each(ship.forms(body)))
  expect (mail.read(bytes) is :part(_, _)) == below.ends_subject
}

test "a quoted subject doesn't run on into the message's structure" {
  boundary = "----=_Part_123_456"
  last = each(
    ship.section("Subject: {own_subject}"),
    ship.section("Subject: Hi\n<img src=part3>", headers: ["Content-Type: text/html"]),
  )
  content = ship.section(
    ship.multipart_body([ship.section(ship.chunk(own_sample)), last], boundary),
    headers: ["Content-Type: multipart/mixed; boundary=\"{boundary}\""],
  )
  delivery = delivery_of(ship.mime_email(own_subject, content))
  expect delivery.intact_parts == 1 and delivery.refusals.is_empty()
}

// Takes a body that's already in quoted-printable, so that a test can choose how it's spelled.
fn forwarded_as_encoded(body: Str) -> Text {
  ship.mime_email("Fwd: {own_subject}", ship.section(body, headers: [ship.quoted_printable_header]))
}

test "a part that quotes its own subject may be sent as quoted-printable" {
  subject = each("R/V Petrel, cast 7 part 1=\n of 2", "cast 7 part 1 of 2=20")
  body = "Subject: {subject}\n\n{ship.chunk(own_sample).replace("=", "=3D")}"
  delivery = delivery_of(forwarded_as_encoded(body))
  expect delivery.intact_parts == 1 and delivery.refusals.is_empty()
}

// Quoted-printable may write any byte as a code, and break a line anywhere.
type Spelling = literal | code | after_break

fn quoted_printable(line: Str, spellings: [Spelling]) -> Text {
  var encoded = ""
  for at, byte in line.bytes {
    spelling = spellings.get(at) else :literal
    if spelling == :after_break { encoded.add("=\n") }
    is_code = spelling == :code or byte == '=' or not (' ' <= byte <= '~')
    encoded.add(if is_code { "={byte.hex(2).upper_ascii()}" } else { "{Char(byte)}" })
  }

  encoded
}

test "how quoted-printable spells a quoted subject makes no difference" (
  spellings: [Spelling; 24],
) {
  subject = each(own_subject, Other.next_cast.subject, Other.other_total.subject)
  chunk = ship.chunk(own_sample)
  encoded = "Subject: {quoted_printable(subject, spellings)}\n\n{chunk.replace("=", "=3D")}"
  expect delivery_of(forwarded_as_encoded(encoded))
    == delivery_of(ship.email(own_subject, "Subject: {subject}\n\n{chunk}"))
}

type Indent = Int where 0 <= it <= 3

// A mailer has to add a space to a line that begins with one, and may add it to any other.
type Line { indent: Indent, has_extra_space: Bool, has_trailing_space: Bool }

fn Line.text(self) -> Text {
  "{" ".repeat(@indent)}{own_sample}{if @has_trailing_space { " " } else { "" }}\n"
}

fn Line.stuffed(self) -> Text {
  if @indent > 0 or @has_extra_space { " {@text()}" } else { @text() }
}

fn texts_read(content_type: Str, body: Str, transfer: Transfer) -> List<Text> {
  content = ship.section(body, transfer, ["Content-Type: {content_type}"])
  delivery = delivery_of(ship.mime_email(own_subject, content))
  expect delivery.intact_parts + delivery.refusals.size == 1
  delivery.casts[7].parts.map(part => part.text)
}

test "flowed text gives the lines that were sent, whether or not spaces were added" (
  lines: List<Line>,
) {
  flowed = each("text/plain; format=flowed", `Text/Plain; DelSp=yes; Format="Flowed"`)
  transfer = each(Transfer.all)
  sent = lines.map(line => line.text()).join("")
  header = ship.chunk_of(sent).lines()[0]
  stuffed = lines.map(line => line.stuffed()).join("")
  expect texts_read(flowed, "{header}\n{stuffed}", transfer) == [sent]
  expect texts_read(flowed, "{header}\n{sent}", transfer) == [sent]

  // Any other change is still damage, and so is that one in text that isn't flowed.
  if not lines.is_empty() {
    expect texts_read(flowed, "{header}\n  {stuffed}", transfer) == []
  }

  if stuffed != sent {
    expect texts_read(
      each("text/plain", "text/plain; format=fixed"),
      "{header}\n{stuffed}",
      transfer,
    ) == []
  }
}
