# Notes

## Open questions about the spec
None.

## Rules that must always hold
1. A cast is processed only when every part from 1 to n is there exactly once, with the right line
   count and checksum. Any other cast is held, has no depth or profile even with `--clean`, and
   exactly its missing parts are listed.
2. A second copy of a part changes nothing if it's identical, and holds the cast if it isn't.
3. No cast is finished from a flagged reading, or from a chunk that stands in for two parts of that
   same cast. No depth or profile uses either, even with `--clean`.
4. By the rules for reading mail, a message that names or quotes another cast or part adds no chunk
   to any cast, and nor does an attached email.
5. A profile has only samples that the ship sent, unchanged and in strictly increasing pressure.
   Every line of a cleaned cast is either kept, or counted under exactly one step.
6. The mixed-layer depth is the first depth in the water past the threshold, and lies within the
   measured range. It's never measured from a reading in the air, even with `--near-surface top`.
   With `--clean`, only the kept samples count.
7. With `--near-surface top`, no cast goes without a depth just because it begins too deep.
8. A part that was read is never lost, unless it's discarded. The order of the mail, and how it's
   split between days, make no difference.
9. A lost archive never hides another cast's result, and a finished cast with a sound archive can't
   be discarded, unless it's now held without `--clean`.
10. The folder ends the same with or without `--clean` or `top`, and `profile` changes no file.

## Other rules
### Subjects
- A mark is any character but a letter, a digit or a space, in any script. Any kind of space counts
  as a space, but a zero-width one is a mark, so `cast 71` with one between its digits is never
  taken for cast 7.
- In a message's own subject, marks may come just before `cast` or `part`, as in
  `[EXTERNAL]Cast 41`. They may follow the cast's number or the total, if a space, the subject's
  end, `cast` or `part` comes next. So `cast 7b`, `cast 7.1`, `cast 7,8`, `cast 7(b)` and `cast -7`
  are refused. Cast 042 is cast 42.
- Another cast or part is named wherever no letter or digit comes just before `cast` or `part`, so
  `forecast 8` names nothing. Any spaces and marks before the number are passed over, as are the
  words `no`, `nr` and `number`. So `cast=8`, `Cast nr 8` and `CTD_cast_8.csv` all name cast 8, and
  beside a clear `cast 7`, `cast -7` names the same cast.
- In that number's place, the words one to ten count, and so does any word with a digit, such as
  `7b`, `3/3` or a date, unless that word itself begins with `cast` or `part`. With no space before
  it, a number ends at the next mark, so `cast_7-8` only names cast 7.
- No cast is named by `8th cast`, `CTDcast 8`, `cast VIII`, `station 8` or another language, nor in
  the message's text or an attachment's name.
- A quoted subject begins at a line that begins with `Subject:`, so not under `Betreff:` or an
  indent. It runs on until a blank line, a chunk's header, or an unindented line that begins with
  one word and a colon, such as `Date:` or `Fwd:cast 8`. That word begins with a letter, and has
  only letters, digits, `-` and `_`, so a time such as 06:00 isn't one. A name that's wrapped inside
  a word, or in HTML, isn't noticed.
- A message that names another cast or part in a quoted subject is refused whole, like a damaged
  copy. So is one that was cut short, and runs on into such a message.

### Chunks and attachments
- Each chunk in a message counts as a copy of the part that its subject names.
- HTML isn't searched for chunks, but a `Subject:` line in it can get a message refused.
- An attached email is any attachment of a `message/` type, or whose name in either header ends in
  `.eml`, in upper or lower case. Its subject doesn't count. Any other file is searched.
- In `format=flowed` text, a chunk that fails its checksum has one space taken off each sample line
  that begins with one, and is checked again. Lines are never joined.
- A damaged copy isn't a conflict. It's reported once and counts as missing, and its subject's total
  is used only while the cast has no intact part.

### Samples
- A line is a measurement if it has -20 to 12000 dbar, -5 to 45 °C and a salinity of 0 to 50, and no
  column is flagged. A corrected part conflicts with a bad one, which has to be discarded first.
- Pressure is rounded to 3 places, and temperature, salinity and density to 4. Pressures that are
  then equal count as repeated.
- Without `--clean`, the report says how many samples were left out for repeating a pressure.
- Where parts have identical lines, the report names the first that repeats an earlier one, and
  gives this reason before a bad line's.
- With `--near-surface top`, a cast that has no sample in the water gets
  `no mixed-layer depth (only readings in the air in the cast)`, even if it has just one sample.

### With `--clean`
- Parts are still compared as they were sent, before any line is left out. A line of three empty
  columns is `bad`.
- `read` lists the casts that its mailbox mentions, and those of the folder's held casts that are
  held even with cleaning. So a finished cast of which cleaning leaves no samples is listed only by
  `status`, and by a `read` that mentions it.
- `discard` goes by what's held in the folder. So it drops a cast with a bad value, though cleaning
  gives it a depth, and refuses a finished one of which cleaning leaves no samples.

### The folder
- A conflicting part that comes after its cast was finished holds the cast again and removes its
  profile. A conflict only ends when the part is discarded.
- A late duplicate leaves a finished cast's profile as it is, or writes it again if it's gone.
- `profile` works from the cast's parts, so an edited or deleted profiles/CAST.csv makes no
  difference to it.
- A discarded part comes back if its mailbox is read again. A cast whose parts were all discarded
  one by one is still held, with the largest total that its subjects gave.
- `discard` leaves a cast's archive where it is. It's replaced when the cast is next finished.
- A cast that an earlier release finished from a repeated chunk or a flagged reading is reported as
  held, and can be discarded at once. It loses its profile at the next `read` that mentions it.
  Until then, `status` lists it and other `read`s don't.
- A run that's cut short may leave the profile of a cast that's still held. The next `read` or
  `discard` that succeeds removes it. It may also leave the profile of a cast that `status` doesn't
  list yet, or remove that of one that it still lists as finished. Reading the same mailbox again
  mends those.
- A pending.json that can't be read stops every command, and is left as it is.
- A folder is refused for lacking pending.json if archive/ has any NUMBER.json. That includes one in
  which an earlier release's first `read` was cut short, since nothing tells the two apart.
- An archive that can't be decoded is damaged. An older one that has no number is taken to be the
  cast that its name says.
- If an archive is there but can't be opened, say for its permissions or a failing disk, `status`
  and `read` fail as they do for a lost one. But it may be sound, so `discard` refuses the cast.
- A `read` that stops at an archive saves none of its day's mail, and finishes no other cast.
