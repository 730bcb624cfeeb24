# Notes

## Open questions about the spec
None.

## Rules that must always hold
1. A cast is processed only when every part from 1 to n is there exactly once, with the right line
   count and checksum. Any other cast is held, has no depth or profile even with `--clean`, and
   exactly its missing parts are listed.
2. A second copy of a part changes nothing if it's identical, and holds the cast if it isn't.
3. No cast is finished from a flagged reading, or from a chunk that stands in for two parts of that
   same cast. No depth or profile uses either, even with `--clean`.
4. By the rules for reading mail, a message that names or quotes another cast or part adds no chunk
   to any cast, and nor does an attached email.
5. A profile has only samples that the ship sent, unchanged and in strictly increasing pressure.
   Every line of a cleaned cast is either kept, or counted under exactly one step.
6. The mixed-layer depth is the first depth in the water past the threshold, and lies within the
   measured range. It's never measured from a reading in the air, even with `--near-surface top`.
   With `--clean`, only the kept samples count.
7. With `--near-surface top`, no cast goes without a depth just because it begins too deep.
8. A part that was read is never lost, unless it's discarded. The order of the mail, and how it's
   split between days, make no difference.
9. A lost archive never hides another cast's result, and a finished cast with a sound archive can't
   be discarded, unless it's now held without `--clean`.
10. The folder ends the same with or without `--clean` or `top`, and `profile` changes no file.

## Other rules
- A damaged copy isn't a conflict. It's reported once and counts as missing, and its subject's total
  is used only while the cast has no intact part.
- Intact parts that disagree on the total hold the cast.
- A whole cast is held if two parts that aren't empty have identical sample lines. The report names
  the first part that repeats an earlier one, and gives this reason before a bad line's.
- Each chunk in a message counts as a copy of the part that its subject names.
- HTML isn't searched for chunks, but a `Subject:` line in it can get a message refused.
- If an attachment's two headers give different names, it's an email if either ends in `.eml`.
- In `format=flowed` text, a chunk that fails its checksum has one space taken off each sample line
  that begins with one, and is checked again. Lines are never joined.
- A message is refused whole, like a damaged copy, if another `Subject:` line in it names another
  cast or part. That happens when it quotes such a message, or was cut short and runs on into the
  next. An attached email's subject doesn't count.
- The word before a colon that ends a quoted subject begins with a letter, and has only letters,
  digits, `-` and `_`. So the subject runs on through a line that begins with a time, such as 06:00.
- A subject that names two casts or two parts is refused, even if one is written as `cast 7b`,
  `cast#8` or `part 3/3`. After `cast` or `part`, the words one to ten count, and so does any word
  with a digit, even a date, unless that word itself begins with `cast` or `part`. Cast 042 is
  cast 42. `cast -7` won't do on its own, but beside a clear `cast 7` it names the same cast.
- A mark is any character but a letter, a digit or a space, in any script. A zero-width space is a
  mark, so `cast 71` with one between its digits is never taken for cast 7.
- A whole cast is still held if it has no samples, or a line that isn't a measurement: -20 to
  12000 dbar, -5 to 45 °C and a salinity of 0 to 50. Sea-Bird's bad-value flag holds it too, in any
  column or spelling. That's any number from -9.991e-29 to -9.989e-29, both included, and not a real
  zero. A corrected part conflicts with the bad one, so discard that first. With `--clean`, such a
  line is left out if it has three columns, even empty ones, but the cast stays held in the folder.
- A cast that an earlier release finished from a repeated chunk or a flagged reading is reported as
  held, and can be discarded at once. It loses its profile at the next `read` that mentions it.
  Until then, `status` lists it and other `read`s don't.
- Pressure is rounded to 3 places, and temperature, salinity and density to 4. Pressures that are
  then equal count as repeated.
- Without `--clean`, of the samples at one pressure, the first that was sent is kept, and the report
  says how many were left out. Nothing is averaged.
- A conflicting part that comes after its cast was finished holds the cast again and removes its
  profile. A conflict only ends when the part is discarded.
- A late duplicate leaves a finished cast's profile as it is, or writes it again if it's gone.
- A run that's cut short may leave the profile of a cast that's still held. The next `read` or
  `discard` that succeeds removes it. It may also leave the profile of a cast that `status` doesn't
  list yet, or remove that of one that it still lists as finished. Reading the same mailbox again
  mends those.
- A discarded part comes back if its mailbox is read again. A cast whose parts were all discarded
  one by one is still held, with the largest total that its subjects gave.
- A pending.json that can't be read stops every command, and is left as it is.
- A folder is refused for lacking pending.json if archive/ has any NUMBER.json. That includes one in
  which an earlier release's first `read` was cut short, since nothing tells the two apart.
- An archive is damaged if it can't be decoded, fails a checksum, isn't a whole cast, or has another
  cast's number. An older archive that has no number is taken to be the cast that its name says.
- If an archive is there but can't be opened, say for its permissions or a failing disk, `status`
  and `read` fail as they do for a lost one. But it may be sound, so `discard` refuses the cast.
- A `read` that stops at an archive saves none of its day's mail, and finishes no other cast.
- `discard` leaves a cast's archive where it is. It's replaced when the cast is next finished.
- With `--clean`, parts are still compared as they were sent, before any line is left out.
- `discard --clean` goes by what's held in the folder. So it drops a cast with a bad value, though
  cleaning gives it a depth, and refuses a finished one of which cleaning leaves no samples.
- `profile` works from the cast's parts, so an edited or deleted profiles/CAST.csv makes no
  difference to it.
- A finished cast of which cleaning leaves no samples is listed by `status --clean`, and by a
  `read --clean` that mentions it, but by no other read.
- With `--near-surface top`, a cast that has no sample in the water gets
  `no mixed-layer depth (only readings in the air in the cast)`, even if it has just one sample.
