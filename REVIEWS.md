# Reviews

## 2027-01-07, at ad63ee0
Three bugs were seen in the built program. The first gives a wrong depth with no warning. The other
two refuse a good part, and say so. None is in `--near-surface top`.

**Tried, with nothing else found:**
- 3,000 random casts, read by 8 runs at once, against a separate model of density, cleaning and the
  report, at 4 near-surface settings, with and without `--clean`.
- 100 killed and repeated reads. Cut, edited and swapped archives and pending.json. Links to the
  folder, the mailbox and archive/. Pipes, the program's own output as a mailbox, and a full output.
- Odd subjects, forwards, cut messages, CR LF, UTF-16, uuencode, numbers up to 2^63, and 100,000
  mangled messages. Nothing panicked.
- 100,000 parts of one cast, 50,000 held casts, and 2 million samples in one part each take under
  2 s. A `read` with 15 million held samples takes 9 s.

### Bug 1. A subject that names two casts can file its part under the wrong one
Read this into a new folder:

    From ship Thu Jan  7 06:00:00 2027
    Subject: cast 7 part 1 of 2

    # lines=3 crc32=3c4fb983
    2,18,35
    10,18,35
    20,18,35

    From ship Thu Jan  7 06:00:00 2027
    Subject: [Petrel]Cast 8 part 2 of 2 (repeat of cast 7)

    # lines=3 crc32=b8bd5232
    40,18,35
    60,18,35
    100,15,35

**Right:** message 2 is refused, and `cast 7: held: missing part 2 of 2`. NOTES.md says that a
subject that names two casts is refused, and SPEC.md that a cast with a missing part is held.

**Seen:** `0 refused`, and `cast 7: mixed-layer depth 99.123 m`, from cast 8's samples. It saves
profiles/7.csv, and never mentions cast 8.

The same happens if that subject begins with `Fwd:Cast 8`, `"Cast 8"`, `CTD-cast 8`, `CTD/cast 8`,
`CTD_cast_8.csv`, `Cast - 8`, `cast=8` or `Cast nr 8`, or has a no-break space before the 8. It
happens to parts too: `cast 7 "part 1 of 2" (part 2 of 2 follows)` is taken for part 2.

### Bug 2. A forwarded part is refused for quoting its own subject

    From ship Thu Jan  7 06:00:00 2027
    Subject: Fwd: R/V Petrel, cruise PE2027-01, Azores section leg, CTD cast 41 part 1 of 2
    Content-Transfer-Encoding: quoted-printable

    Subject: R/V Petrel, cruise PE2027-01, Azores section leg, CTD cast 41 part 1=
     of 2

    # lines=3D3 crc32=3D3c4fb983
    2,18,35
    10,18,35
    20,18,35

Python's mail library breaks the line there.

**Right:** the part is accepted, as it is when the same text is sent as 8bit. NOTES.md only refuses
a message if a `Subject:` line in it names another cast or part, and this one names the same.

**Seen:** `message 1 refused: cast 41 part 1 of 2: it has another message in it`, and the part
counts as missing. Forwarding it again the same way can't help.

Short subjects are refused too, if the quoted line ends in a space (`part 1 of 2=20`), or if the
message also has an HTML version with the line `Subject: cast 41 part 1 of 2<br>`. NOTES.md says
that HTML isn't searched.

### Bug 3. A part with a byte that isn't UTF-8 fails a checksum that's right
Read this with `--clean`. Its fourth sample line is `30,\xff,35`, as noise on an instrument's cable
might leave it, and its header has zlib's CRC-32 of the six lines, 8019ee7b.

    From ship Thu Jan  7 06:00:00 2027
    Subject: cast 1 part 1 of 1
    Content-Type: application/octet-stream
    Content-Transfer-Encoding: base64

    IyBsaW5lcz02IGNyYzMyPTgwMTllZTdiCjIsMTgsMzUKMTAsMTgsMzUKMjAsMTgsMzUKMzAs/ywz
    NQo0MCwxNy41LDM1CjYwLDE1LDM1Cg==

**Right:** `cast 1: mixed-layer depth between 19.828 and 39.654 m …; left out 1 bad`, as it gives
with `?` for that byte. The part matches its header as README.md defines it, and the step `bad`
leaves out a line of three columns with a value that's not a number.

**Seen:** `its checksum is wrong`, and `cast 1: held: missing part 1 of 1`. That blames the link,
but a resend has the same byte, so the cast never gets a depth. An 8bit body does the same.

### Gaps for the owner to decide
Each was seen, and none is plainly against the documents. The wrong depths are for a cast whose true
depth is 23.793 m. There's no warning, unless one is mentioned.

Not named in README.md's limits:
1. **Should heave in the top 30 dbar count as a soak?** One roll from 28 back to 25 dbar makes
   `--clean` drop all that's above it. The default then gives no depth, and `top` gives
   `between 24.784 and 39.654 m`, with `left out 8 soak`. Rough weather is what `top` is for.
2. **Should `top` trust the first sample?** It's never a spike, so `1.2,18,20`, from a pump that's
   just starting, gives 1.982 m even with `--clean`. The default gives the true depth.
3. **Should a number very near the bad-value flag count as the flag?** Once it has been through a
   32-bit float, it can print as `-9.9900002e-29`. That's read as 0 °C, and gives 14.871 m.
4. **Do cast numbers begin again at each station?** If so, `Station 12 cast 1 part 1 of 2` and
   `Station 13 cast 1 part 2 of 2` are stitched into one cast. `cast 7 b` is taken for cast 7, too.
5. **Should a damaged part's larger total hold a cast?** An intact `part 1 of 1` with a damaged
   `part 2 of 2` finishes the cast from part 1 alone. The refusal is printed once.
6. **Should a soak deeper than 30 dbar be found?** After one to 31 dbar, `--clean` keeps the soak
   and drops the real downcast as heave. That gave `between 9.914 and 19.828 m`.
7. **May a bad value be written as dashes?** The line `--,--,--` ends its chunk, so the part is
   refused for its line count on every resend, even with `--clean`.
8. **Should `read` remove a profile that it didn't write?** A held cast's cleaned profile that's
   redirected to profiles/CAST.csv is removed by the next `read`, without a word.

Named in README.md or NOTES.md, and as they describe:

9. **An older pending.json.** README.md says to restore that file. With an older copy, the next
   `read` removes the profile of a cast that was finished since, and holds it again. A different
   version of another such cast replaces its archive and profile (99.123 m), with no conflict.
   Deleting the file before any cast is finished loses the held parts. Another cruise's archive of
   the same number is believed.
10. **Another chunk in a part's place.** One that's quoted under `> Subject:` or `Betreff:` is taken
    for the message's own. So is a repeat of a part that differs only in its spacing.
11. **Mail that's passed over.** A cast of one part is never listed if it's forwarded as an
    attachment, or follows an unrelated message that was cut short inside a picture. The only sign
    is `1 unrelated`.
12. **Air that passes for water.** With `top`, a first line of `-0.3,22,5` or `1.1,22,0.01` gives
    1.982 m, even with `--clean`.
13. **`top`'s two limits.** A cast that begins at 24 dbar gives 27.759 m, and a surface that's
    0.3 °C warmer gives 1.982 m.
14. **An upcast without `--clean`** gives 10.905 m.
15. **What cleaning misses.** A spike of two samples gives 11.897 m, and a wild 900 dbar gives
    `between 9.914 and 890.519 m`. A cast sent from the bottom up keeps one sample. With `top`, a
    soak with no rise after it gives 3.965 m.

## 2027-01-07, second review, at e2c1de1
The code is the same as in the review above, so its bugs 1 to 3 are still open, and the numbers here
go on from its own. Three more bugs were seen in the built program, all in reading the mail. The
first gives a wrong depth with no warning. The other two refuse a good part, and say so.

**Tried, with nothing else found:**
- 10,000 random reads and discards, with conflicts, stray parts and wrong totals, against a separate
  model of the folder.
- An I/O error, a full disk or a kill at the file calls of 3 reads and 5 discards, 2,127 runs in
  all. No run that exited with 0 left a wrong result, and running it again mended every other.
- Every one-bit change to a pending.json and to an archive, and another program's pending.json.
- 4,000 messages from Python's mail library, with long encoded subjects. 96 nestings of an
  attachment, 16 charsets, 11 forms of the `From` line, and control characters in a saved part.
- Empty, repeated and misspelled options, odd folder names, named pipes and closed streams.
- 100,000 conflicting copies, 300,000 quoted subjects and a 200 MB picture each take about 1 s or
  less. Finishing 8,000 casts in one `read` takes 8 s.

### Bug 4. A quoted message's chunk is believed if its subject was wrapped
Read this into a new folder. Message 2 quotes a part of cast 8, and has no chunk of its own.

    From ship Thu Jan  7 06:00:00 2027
    Subject: cast 7 part 1 of 2

    # lines=3 crc32=3c4fb983
    2,18,35
    10,18,35
    20,18,35

    From ship Thu Jan  7 06:00:00 2027
    Subject: cast 7 part 2 of 2

    -----Original Message-----
    Subject: R/V Petrel, cruise PE2027-01, Azores section, second leg, CTD
    cast 8 part 2 of 2

    # lines=3 crc32=b8bd5232
    40,18,35
    60,18,35
    100,15,35

**Right:** message 2 is refused, and `cast 7: held: missing part 2 of 2`, as it is when the quoted
subject is on one line. NOTES.md says that a message which quotes another cast's is refused.

**Seen:** `0 refused`, and `cast 7: mixed-layer depth 99.123 m`, from cast 8's samples.

The same happens in `format=flowed` text, where a space after `CTD` marks the two lines as one. Any
mail program that wraps its text can break a long subject like this.

### Bug 5. An attached email is searched if it's sent as an ordinary file

    From ship Thu Jan  7 06:00:00 2027
    Subject: cast 7 part 2 of 2
    Content-Type: multipart/mixed; boundary=edge

    --edge

    # lines=3 crc32=b8bd5232
    40,18,35
    60,18,35
    100,15,35

    --edge
    Content-Type: application/octet-stream
    Content-Disposition: attachment; filename=part1.eml

    From: ship@example.org
    Subject: cast 7 part 1 of 2

    # lines=3 crc32=3c4fb983
    2,18,35
    10,18,35
    20,18,35

    --edge--

**Right:** part 2 is accepted, and `cast 7: held: missing part 1 of 2`, as it is when the file's
type is `message/rfc822`. NOTES.md says that attached emails aren't searched, and that their
subjects don't count.

**Seen:** `message 1 refused: cast 7 part 2 of 2: it has another message in it`, and
`missing parts 1-2 of 2`. A base64 attachment does the same.

If the attached email's subject names no cast or part, its chunk is taken for the message's own.
That finished a cast from the wrong samples, with no warning.

### Bug 6. A clear subject is refused if a tag or a mark touches its label

    From ship Thu Jan  7 06:00:00 2027
    Subject: [EXTERNAL]Cast 7 part 1 of 2

    # lines=3 crc32=3c4fb983
    2,18,35
    10,18,35
    20,18,35

**Right:** the part is accepted, as it is with a space after the tag. README.md asks only that the
subject has `cast 7` and `part 1 of 2`, among words that don't name another cast or part.

**Seen:** `message 1 refused: no clear "cast C part K of N" in the subject`, and cast 7 isn't listed
at all. If a gateway adds that tag, every resend is refused too.

So are `Fwd:cast 1 part 1 of 1`, `Fwd: "cast 1 part 1 of 1"`, `cast 1(part 1 of 1)`,
`cast 1,part 1 of 1` and `cast 1 part 1 of 1!`. Mend this along with bug 1, where such a subject
also names a second cast.

### More gaps for the owner to decide
Each was seen, and none is plainly against the documents. There's no warning, unless one is
mentioned. The wrong depths are again for a cast whose true depth is 23.793 m.

16. **Should one chunk be allowed in two casts?** Cast 8's part 2, sent again as cast 7's, finishes
    both, and cast 7 gets 99.123 m. NOTES.md's rule 7 reads as if it forbids that, but
    examples.jsonl has casts that share a chunk. An attachment named cast_8_part_2.csv is believed
    under cast 7's subject, too.
17. **Should deleted mail be read?** A mail program may only mark a message as deleted
    (`X-Mozilla-Status: 0009`, `X-Status: D`) until the mailbox is compacted. A wrong part that was
    deleted that way still finishes its cast. README.md's cure for a conflict needs a mailbox that
    has only the right copy.
18. **Should a pressure of -9 be a bad value?** It's a common fill value, and it's in range. With
    `top`, the line `-9,15,35` in the middle of a cast gives `59.479 m (+0.03 kg/m3 from -8.923 m)`.
    If it comes in the top 30 dbar, `--clean` keeps it, and drops all before it as a soak.
19. **Should one bad near-surface sample decide the depth?** Without `--clean`, the dropout
    `10,18,0` gives 11.897 m. README.md's limits for uncleaned casts name only the upcast.
20. **More mail that's passed over,** with `1 unrelated` as the only sign, as in gap 11. A part is
    lost if it follows an unrelated multipart message in joined mailboxes, where the first lacks its
    last line ending or the second begins with a byte order mark. So is one that such a message's
    `Content-Length` covers exactly. That hid a conflicting copy, and its cast was finished.
21. **Should these good chunks be accepted?** Each is refused, with a reason, and would be on every
    resend: an attachment that ends in Ctrl-Z or is padded with NULs, flowed text with a space added
    to the header line too, and flowed text whose lines' trailing spaces were trimmed.
22. **Are there casts in fresh water?** Depth assumes sea water. At a salinity of 0.5, 60 dbar is
    given as 59.479 m, and is about 61.2 m. README.md only names an error of 0.3%, for latitude.
23. **Should damage to the folder always be noticed?** One changed bit in pending.json moved
    cast 8's parts to cast 0. An emptied profiles/7.csv stays empty when its mail is read again.
24. **Should lost refusals change the exit code?** If standard error is on a full disk, `read` exits
    with 0, and nothing says which messages it refused.
