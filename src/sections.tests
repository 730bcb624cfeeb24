// These tests read whole messages, so that they show which chunks are found.
import ./mail { chunk, chunk_text, label, own_subject, read_content, read_text, typed_file }
import ./ship { Transfer }

test "a chunk may be a base64 attachment, beside a note and a picture" {
  content_type = each("text/plain", "text/csv", "application/octet-stream")
  contents = each("", "\u{feff}") + chunk_text.replace("\n", each("\n", "\r\n"))
  (note, logo) = (ship.section("See the file."), typed_file("image/png", [0x89, 0xff, 0]))
  file = typed_file(content_type, contents)
  expect read_content(ship.multipart([note, logo, file])) == :part(label, [chunk])
  expect read_content(file) == :part(label, [chunk])
}

test "a chunk in the text and one in an attachment are both found" {
  expect read_content(ship.multipart([
    ship.section(chunk_text),
    typed_file("text/csv", chunk_text),
  ])) == :part(label, [chunk, chunk])
}

test "the HTML version and attached emails are passed over" {
  html = ship.section("<pre>\n{chunk_text}</pre>", headers: ["Content-Type: text/html"])
  expect read_content(ship.multipart([ship.section(chunk_text), html], "alternative"))
    == :part(label, [chunk])

  email = ship.message("Cast 7 part 1 of 1", ship.section(chunk_text))
  attached = ship.section(email, headers: ["Content-Type: message/rfc822"])
  expect read_content(ship.multipart([attached])) == :part(label, [])
}

// Ways to give an attachment a name, with @ for its extension.
table FileName | after_type: Str | disposition: Str? {
  attached     | ""              | "attachment; filename=a@"
  shown_inline | ""              | "inline; FILENAME=\"C:/Re: a@\""
  of_type      | "; name=\"a@\"" | none
  in_sections  | ""              | "attachment; filename*0=a; filename*1=@"
  encoded      | ""              | "attachment; filename=\"=?utf-8?Q?=C3=A9@?=\""
  odd_charset  | ""              | "attachment; filename*=x-unknown''a@"
  with_control | ""              | "attachment; filename*=utf-8''a%01@"
}

fn FileName.headers(self, content_type: Str, extension: Str) -> List<Text> {
  var headers: List<Text> = ["Content-Type: {content_type}{@after_type}"]
  if @disposition is some(value) { headers.push("Content-Disposition: {value}") }
  headers.map(header => header.replace("@", extension))
}

const other_chunk = "# lines=1 crc32=0\n50,15,35\n"

// What a file may hold. The last two have sections of their own, to a reader of MIME.
table Attached | text: Str {
  other_part   | "Subject: Cast 7 part 1 of 1\n\n{other_chunk}"
  unnamed      | "Subject: data\n\n{other_chunk}"
  multipart    | "--inner\nSubject: cast 7\n\n{other_chunk}\n--inner--\n"
  uuencoded    | "Subject: data\n\nbegin 644 a.csv\n*(R!L:6YE<STP\"@``\n`\nend\n{other_chunk}"
}

test "a file named .eml makes no difference, whatever it is and holds" (
  name: FileName,
  transfer: Transfer,
  attached: Attached,
) {
  content_type = each(
    "application/octet-stream",
    "text/plain",
    "text/html",
    "message/rfc822",
    "multipart/mixed; boundary=inner",
  )
  headers = name.headers(content_type, each(".eml", ".EML", ".eMl"))
  (own, email) = (ship.section(chunk_text), ship.section(attached.text, transfer, headers))
  expect read_content(ship.multipart(each([own, email], [email, own]))) == :part(label, [chunk])
  expect read_content(email) == :part(label, [])
}

test "a uuencoded file in the text is an email if it's named .eml" {
  (name, count) = each(("a.eml", 1), ("a.csv", 2))
  mail = read_text(own_subject, "{chunk_text}\nbegin 644 {name}\n*(R!L:6YE<STP\"@``\n`\nend\n")
  expect mail is :part(_, chunks) and chunks.size == count
}

test "a file with any other name is searched" (name: FileName, transfer: Transfer) {
  extension = each(".csv", ".eml.csv", ".emlx", "eml", ".html")
  content_type = each("application/octet-stream", "text/plain")
  searched = ship.section(chunk_text, transfer, name.headers(content_type, extension))
  expect read_content(ship.multipart([ship.section("Hello"), searched])) == :part(label, [chunk])
}
