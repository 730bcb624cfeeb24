// Which part a message is taken for, and which of its chunks are believed.
import server/scenarios { CommandResult }
import ../main { finished, lower, mixed_water, read, upper, with_tool }
import ../ship

test "each chunk in a message is a copy of its part" with scenarios {
  with_tool(() => {
    good = ship.chunk("30,19.8,35 100,15,35")
    chunks = [good.replace("19.8", "19.9"), good, good]
    expect read([upper(), ship.email("Cast 7 part 2 of 2", chunks.join("\n"))]) == CommandResult {
      stdout: finished,
      stderr: "message 2 refused: cast 7 part 2 of 2: its checksum is wrong\n"
        + "2 messages: 2 new parts, 1 duplicate, 1 refused, 0 unrelated\n",
    }

    differing = ship.email("Cast 8 part 1 of 1", good + ship.chunk("5,20,35"))
    expect read([differing]).stdout == "cast 8: held: conflicting copies of part 1\n"
  })
}

test "a part that's sent as flowed text is identical to a plain copy" with scenarios {
  with_tool(() => {
    chunk = ship.chunk_of("  2.0, 18.0, 35.0\n 10.0, 18.0, 35.0\n100.0, 12.0, 35.0\n")
    content_type = "Content-Type: text/plain; charset=utf-8; format=flowed"
    stuffed = ship.section(chunk.replace("\n ", "\n  "), headers: [content_type])
    flowed = [5, 6].map(cast => ship.mime_email("cast {cast} part 1 of 1", stuffed))
    line = "mixed-layer depth 99.123 m (+0.03 kg/m3 from 9.914 m); 3 samples, 1.982 to 99.123 m"
    expect read([flowed[0], ship.email("cast 6 part 1 of 1", chunk), flowed[1]]) == CommandResult {
      stdout: "cast 5: {line}\ncast 6: {line}\n",
      stderr: "3 messages: 2 new parts, 1 duplicate, 0 refused, 0 unrelated\n",
    }
  })
}

test "a part isn't taken for one that its subject only refers to" with scenarios {
  subject = each("Cast 7b part 2 of 2 (repeat of cast 7)", "Cast 7 part 3/3 (follows part 2 of 2)")
  with_tool(() => {
    expect read([upper(), ship.email(subject, ship.chunk("30,20,35 500,5,35"))]) == CommandResult {
      stdout: "cast 7: held: missing part 2 of 2\n",
      stderr: "message 2 refused: no clear \"cast C part K of N\" in the subject \"{subject}\"\n"
        + "2 messages: 1 new part, 0 duplicates, 1 refused, 0 unrelated\n",
    }
  })
}

test "a subject that names two casts is refused, whatever marks it has" with scenarios {
  namings = [
    "[Petrel]Cast 8",
    "Fwd:Cast 8",
    `"Cast 8"`,
    "CTD-cast 8",
    "CTD/cast 8",
    "CTD_cast_8.csv",
    "Cast - 8",
    "cast=8",
    "Cast nr 8",
    "Cast\u{a0}8",
  ]
  subjects = namings.map(naming => "{naming} part 2 of 2 (repeat of cast 7)")
    + [`cast 7 "part 1 of 2" (part 2 of 2 follows)`]
  strays = subjects.map(subject => ship.email(subject, ship.chunk("40,18,35 60,18,35 100,15,35")))
  with_tool(() => {
    result = read([ship.part(7, 1, 2, mixed_water)] + strays)
    expect result.stdout == "cast 7: held: missing part 2 of 2\n"
    expect result.stderr.ends_with(" 1 new part, 0 duplicates, 11 refused, 0 unrelated\n")
  })
}

test "a clear subject is accepted if a tag or a mark touches it" with scenarios {
  subjects = [
    "[EXTERNAL]Cast 1 part 1 of 1",
    "Fwd:cast 2 part 1 of 1",
    `Fwd: "cast 3 part 1 of 1"`,
    "cast 4(part 1 of 1)",
    "cast 5,part 1 of 1",
    "CTD-cast\u{a0}6 part 1 of 1!",
  ]
    + ["7b", "7.1", "7-b", "7,8", "7(b)", "-7"].map(name => "[EXTERNAL]cast {name} part 1 of 1")
    + ["cast 7 part 1 of 1,000"]
  messages = List.filled_by(subjects.size, i => {
    ship.email(subjects[i], ship.chunk("2,18,35 10,18,35 {min(21 + i, 27)},17,35"))
  })

  var expected = ""
  for at, depth in ["20.819", "21.810", "22.802", "23.793", "24.784", "25.776"] {
    expected.add("cast {at + 1}: mixed-layer depth {depth} m (+0.03 kg/m3 from 9.914 m); ")
    expected.add("3 samples, 1.982 to {depth} m\n")
  }

  with_tool(() => {
    result = read(messages)
    expect result.stdout == expected
    expect result.stderr.ends_with(" 6 new parts, 0 duplicates, 7 refused, 0 unrelated\n")
  })
}

test "a message that was cut short doesn't take the next one's chunk" with scenarios {
  cut_short = lower()[..lower().size - each(2, 6)]  // Both end in the middle of a line.
  with_tool(() => {
    expect read([upper(), cut_short, ship.part(8, 2, 2, "30,20,35 500,5,35")]) == CommandResult {
      stdout: "cast 7: held: missing part 2 of 2\n",
      stderr: "message 2 refused: cast 7 part 2 of 2: "
        + "it has another message in it, with the subject \"Cast 8 part 2 of 2\"\n"
        + "2 messages: 1 new part, 0 duplicates, 1 refused, 0 unrelated\n",
    }
  })
}

test "a quoted subject that was wrapped is read to its end" with scenarios {
  quoted = "-----Original Message-----\n"
    + "Subject: R/V Petrel, cruise PE2027-01, Azores section, second leg, CTD"
  subject = "cast 7 part 2 of 2"
  flowed = "Content-Type: text/plain; format=flowed"
  chunk = ship.chunk("40,18,35 60,18,35 100,15,35")
  with_tool(() => {
    strays = read([
      ship.part(7, 1, 2, mixed_water),
      ship.email(subject, "{quoted}\ncast 8 part 2 of 2\n\n{chunk}"),
      ship.mime_email(subject, ship.section("{quoted} \ncast 8 part 2 of 2\n\n{chunk}", headers: [
        flowed,
      ])),
      ship.email(subject, "{quoted}\nand oxygen, cast\n8 part 2 of 2\n{chunk}"),
    ])
    expect strays.stdout == "cast 7: held: missing part 2 of 2\n"
    expect strays.stderr.ends_with(" 1 new part, 0 duplicates, 3 refused, 0 unrelated\n")

    boundary = "----=_Part_123_456"
    text = "{quoted} cast\n7 part 2\nof 2\nReply-To: cast-8@example.org\n\n"
      + ship.chunk("30,17,35 50,15,35")
    content = ship.section(ship.multipart_body([ship.section(text)], boundary), headers: [
      "Content-Type: multipart/mixed;\n boundary=\"{boundary}\"",
    ])
    own = ship.mime_email("Fwd: {subject}, and forecast 8", content)
    expect read([own]) == CommandResult {
      stdout: "cast 7: mixed-layer depth 29.741 m (+0.03 kg/m3 from 9.914 m); "
        + "5 samples, 1.982 to 49.567 m\n",
      stderr: "1 message: 1 new part, 0 duplicates, 0 refused, 0 unrelated\n",
    }
  })
}

test "an email that's attached as an ordinary file isn't searched" with scenarios {
  deep_water = "40,18,35 60,18,35 100,15,35"
  part_1 = "From: ship@example.org\nSubject: cast 7 part 1 of 2\n\n{ship.chunk(mixed_water)}"
  unnamed = "From: ship@example.org\nSubject: data\n\n{ship.chunk("{mixed_water} {deep_water}")}"
  own = ship.chunk("{mixed_water} 30,17,35 50,15,35")
  (note, binary) = (ship.section("See the file.\n"), "Content-Type: application/octet-stream")
  (seventh, eighth, ninth) = (
    [ship.section(ship.chunk(deep_water)), ship.attachment("part1.eml", part_1, :plain, [binary])],
    [note, ship.attachment("DATA.EML", unnamed, :base64, [binary])],
    [note, ship.attachment("chunk.dat", own, :base64, [binary])],
  )
  with_tool(() => {
    result = read([
      ship.mime_email("cast 7 part 2 of 2", ship.multipart(seventh)),
      ship.mime_email("cast 8 part 1 of 1", ship.multipart(eighth)),
      ship.mime_email("cast 9 part 1 of 1", ship.multipart(ninth)),
    ])
    expect result.stdout == """
      cast 7: held: missing part 1 of 2
      cast 8: held: missing part 1 of 1
      cast 9: mixed-layer depth 29.741 m (+0.03 kg/m3 from 9.914 m); 5 samples, 1.982 to 49.567 m

      """
    expect result.stderr.ends_with(" 2 new parts, 0 duplicates, 1 refused, 0 unrelated\n")
  })
}
