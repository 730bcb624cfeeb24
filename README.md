# casts

Reassembles the oceanographic casts that a ship sent as small emails, and finds each one's
mixed-layer depth. A cast with missing or conflicting parts is held for a later run, never guessed.

    stet build -o tmp/casts
    tmp/casts read tmp/cruise example/monday.mbox

That prints:

    message 4 refused: cast 42 part 3 of 3: its checksum is wrong
    5 messages: 3 new parts, 1 duplicate, 1 refused, 0 unrelated
    cast 41: mixed-layer depth 39.654 m (+0.03 kg/m3 from 9.914 m); 6 samples, 1.982 to 59.479 m
    cast 42: held: missing parts 2-3 of 3

Reading example/tuesday.mbox then finishes cast 42.

| Command | What it does |
|-|-|
| `read FOLDER MAILBOX` | Reads an mbox file, or `-` for standard input. Reports on its casts, and on all that are held. |
| `status FOLDER` | Reports on every cast, with another threshold if you like. |
| `profile FOLDER CAST` | Prints one cast in the form of the saved profiles, and changes no file. If the cast is unknown or held, or its archive can't be read, it only gives the reason and exits with 2. |
| `discard FOLDER CAST [--part K]` | Drops a held cast, or every copy of one of its parts, or a cast whose archive is lost. To end a conflict, discard the part and read a mailbox that has only the right copy. |

Use one folder for each cruise. Held casts wait in its pending.json, which also lists the finished
ones, so don't delete it. A finished cast's profile is in profiles/CAST.csv, and its parts are in
archive/. If a run is cut short, run it again.

In a folder that has a cast's archive but no pending.json, every command stops and changes nothing.
Restore that file, or read the mail into a new folder.

If a finished cast's archive is missing or damaged, `status` says so in that cast's place, reports
the others and exits with 2. A `read` that mentions the cast stops. Restore the archive, or discard
the whole cast, which drops its profile too, and read its mail afresh. No other finished cast can be
discarded, unless `status` without `--clean` now calls it held.

The lines about casts go to standard output, and the rest to standard error. The exit code is 0 even
if casts are held or parts are refused, 2 if the command couldn't be carried out in full, and 3 if
its report couldn't be written.

## What the ship sends
The subject has `cast 41` and `part 1 of 2`, in upper or lower case, among any other words that
don't name another cast or part. Marks may come just before `cast` or `part`, as in
`[EXTERNAL]Cast 41`. They may follow the cast's number or the total, if a space, the subject's end,
`cast` or `part` comes next. So `cast 7b`, `cast 7.1`, `cast 7,8`, `cast 7(b)` and `cast -7` are
refused. The chunk is in the plain text or in an attachment:

    # lines=3 crc32=5b227f5b
    2,18.42,35.61
    10,18.31,35.61
    20,18.30,35.61

Each sample is pressure (dbar), temperature (°C, ITS-90) and practical salinity. The header gives the
number of sample lines, and their CRC-32 (as in zlib) in hexadecimal, with each line ending in LF.
The chunk ends at a blank line or one that begins with `--`. The text may be `format=flowed`.

A message is refused if its subject, or one that it quotes, names another cast or part. `cast` and
`part` count wherever no letter or digit comes just before them, so `forecast 8` names nothing. Any
spaces and marks before the other number are passed over, as are the words `no`, `nr` and `number`,
so `cast=8`, `Cast nr 8` and `CTD_cast_8.csv` all name cast 8. Any kind of space counts as a space.

A quoted subject begins at a line that begins with `Subject:`. It runs on until a blank line, a
chunk's header, or an unindented line that begins with one word and a colon, such as `Date:`.

## The mixed-layer depth
It's the depth of the first sample below the near-surface one whose potential density (EOS-80) is
higher by at least `--threshold`, 0.03 kg/m3 by default. The near-surface sample is the deepest one
down to `--near-surface`, 10 dbar by default. If either sample is lacking, the report says so and
gives no depth. Nothing is interpolated. Depths are worked out for 45° of latitude, and are off by
up to 0.3% elsewhere.

A sample with a pressure under 1 dbar and a salinity under 2 is in the air. It stays in the profile,
but is never either of those two samples.

With `--near-surface top`, which every command takes, each cast's near-surface sample is its own
shallowest one in the water, however deep that is. That's the first row that `profile` prints with
the same options, not counting readings in the air. So with `--clean`, it's the shallowest that's
kept. The cast's line gives its depth after `from`, and nothing that's saved changes:

    cast 1: mixed-layer depth 39.654 m (+0.03 kg/m3 from 11.897 m); 4 samples, 11.897 to 59.479 m

## Cleaning
Every command takes `--clean`, for casts that were sent raw. It only changes what's printed: saved
profiles stay uncleaned, and a cast with a bad value stays held in the folder. To keep a cleaned
profile, redirect `profile FOLDER CAST --clean` to a file.

The lines are taken in order of part and line. Six steps leave samples out, each working on what the
earlier ones left:

| Step | What it leaves out |
|-|-|
| `bad` | A line of three columns with a value that's flagged, out of range or not a number. |
| `air` | A reading in the air. |
| `upcast` | Everything after the first sample at the greatest pressure. |
| `soak` | Among the samples before the first that's deeper than 30 dbar (all, if none is), it finds those at least 3 dbar shallower than an earlier one. Everything before the shallowest of them (the last, if tied) goes. |
| `heave` | A sample that's no deeper than some earlier one. |
| `spike` | A sample whose potential density is at least 0.02 kg/m3 above both its neighbors', or that far below both. All are judged at once, and the first and last are never spikes. |

A cast's line then describes the kept samples, and ends with what was left out:

    cast 2: mixed-layer depth between 1.982 and 19.828 m (+0.03 kg/m3 from 1.982 m); 3 samples, 1.982 to 29.741 m; left out 1 bad

It gives two depths if the kept sample just above the depth's is more than 5 dbar shallower, since
the layer may end anywhere between them.

A cast is still held for a missing or conflicting part, two parts with the same samples or a line
without exactly three columns, or if no sample is kept. `read --clean` reports the casts that its
mailbox mentions, and those of the folder's held casts that are held even with cleaning.

## Limits
- Attached emails aren't read, so a part that's forwarded as an attachment counts as missing. That's
  any attachment of a `message/` type, or whose name ends in `.eml`, in upper or lower case.
- A chunk that an earlier release filed under the wrong cast stays there. To be rid of any, read the
  cruise's mail into a new folder.
- Without `--clean`, an upcast is merged with the downcast by pressure, with no warning, which can
  give a wrong depth.
- With `--near-surface top`, a cast that begins below the mixed layer gets a depth that's too deep,
  so look at the depth after `from`. A sun-warmed surface can give one that's too shallow.

Cleaning's rules are simple, and they miss:
- **Spikes of two samples.** Each has a neighbor like itself, so both are kept, and can give a wrong
  depth.
- **A wild pressure that's in range.** If it's the greatest, it's taken for the bottom, and all that
  follows goes as upcast. Otherwise a deep one makes the samples after it heave, until they pass it,
  and a shallow one in the top 30 dbar can be taken for the end of a soak.
- **A cast sent from the bottom up.** Only its first sample is kept, and the rest go as upcast.
- **A soak with no rise after it.** Its samples are kept, so set `--near-surface` to a pressure
  below it, and not to `top`.

These faults are caught only by simple rules:
- **Another cast or part that's named in some other way** isn't noticed, so its chunk is believed.
  That goes for `casts 7 and 8`, `8th cast`, `CTDcast 8`, `cast VIII`, `station 8` and other
  languages, and for a name in the message's text or an attachment's name. With no space before it,
  a number ends at the next mark, so `cast_7-8` only names cast 7.
- **Another cast's message that's quoted in some other way** isn't noticed either: under
  `> Subject:`, `Betreff:` or an indented `Subject:`, or with no subject. Nor is a name that's
  wrapped inside a word, or in HTML, or that comes after the subject is taken to end, as on a line
  that begins `Fwd:cast 8`.
- **An email that's attached in some other way,** say as mail.txt or mail.mbox, isn't known for one.
  It's searched like any file, so its chunk is believed unless its subject names another cast or
  part. And if a message is cut short inside an attached email, the next one may go unnoticed.
- **A part that's sent under a wrong number** holds its cast if two parts then have identical sample
  lines, or conflict. The checksum doesn't cover the subject, so any other chunk in a part's place
  is believed, even one that only differs from another part in its spacing.
- **A reading in the air** is known only by a pressure under 1 dbar together with a salinity under
  2. One from a wet or offset sensor may pass for water, and fresh water in the top 1 dbar is taken
  for air.
- **A deleted pending.json** is noticed only if the folder has a cast's archive. Until a cast has
  been finished, the folder looks like a new cruise, and its held parts are lost without a word.

## What's proved, and what's tested
The proofs begin after the mail has been read, and end before anything is printed. Only tested:
- **Reading the mail:** which cast and part a message is, whether it names or quotes another, which
  attachments are emails, decoding its text, and finding its chunks and their headers' numbers. A
  chunk that's filed under the wrong cast passes every proof below.
- **The numbers:** reading a sample line, and the formulas for depth and density. Density is tested
  against UNESCO's check values.
- **The options and the output:** reading the options and acting on them, the CSV, and all that's
  printed. That includes which casts are listed, and which reason or line is named if there are
  several.

**Parts.** It's proved that:
- A chunk is accepted exactly when its decoded text has the line count and checksum in its header.
  It's then added, unchanged, to the cast that its message was taken to name.
- An identical copy adds nothing.
- No space is taken off a chunk that passes as it came. Taking the added spaces off other flowed
  text is only tested.

**Held casts.** Here a part is one that was accepted, and n is the total that those parts give. It's
proved that:
- A cast only gets a profile if it's complete, even with `--clean`. That means that each part from 1
  to n is there in exactly one version, and they all agree on n.
- No cast gets a profile if two of its parts have identical lines, unless they're empty.
- Without `--clean`, no cast gets a profile if any number in it reads as -9.991e-29 to -9.989e-29,
  the bad-value flag. With `--clean`, no such line is kept. A line with no such number is never read
  as flagged. The flag's spellings are only tested.
- Without `--clean`, a complete cast is only held for two parts with the same lines, for a line that
  isn't a sample, or for having no lines.
- The lists of missing parts, conflicting parts and totals are exactly right, in order and with none
  twice. An incomplete cast is always given a reason.

Only tested: what n is taken to be while a cast has no accepted part.

**Profiles.** It's proved that:
- A profile is in strictly increasing pressure, and each of its samples is a line of one of the
  cast's parts. Without `--clean`, every line of every part has its pressure in the profile.
- At a repeated pressure, the first sample is kept. That the samples are taken in order of part and
  line is only tested.
- The mixed-layer depth is that of the first sample in the water that's below the near-surface one
  and past the threshold. It lies between the top and the bottom of the profile.
- The near-surface sample is the deepest one in the water down to `--near-surface`, or with `top`,
  the shallowest. It's never one that the rule above puts in the air.
- With `top`, a profile that has a sample in the water only goes without a depth if no later one in
  the water is dense enough.

**Cleaning.** It's proved that:
- A complete cast is cleaned unless two parts have the same lines, a line doesn't have exactly three
  columns, or every line is bad or in the air.
- No kept sample is changed or in the air. The kept samples and the six counts add up to the number
  of lines.
- Of the lines that aren't bad or in the air, one with the greatest pressure is always kept.
- Each of `upcast`, `soak`, `heave` and `spike`, on its own, picks just the samples that the table
  says.
- A gap, which gets two depths, is found exactly when the kept sample just above the depth's is more
  than 5 dbar shallower.

Only tested, against a plain version: that the lines are taken in order, that all six steps are
applied in turn and nothing else is left out, and that each count goes with the right step.

**The folder.** It's proved that:
- A cast is only recorded as finished if it's complete, and its archive and its own profile have
  been saved.
- A `read` that succeeds keeps every part that was there before, and every part that it gathered
  from the mailbox. That none is dropped while the messages are gathered is only tested.
- A `discard` drops no parts but those that it was asked to. It only drops a finished cast if its
  archive was found to be lost, or gives no profile by today's rules.
- Once `status` has opened the folder, it makes a report even if an archive can't be read. That the
  report has every other cast is only tested.
- An archive is only saved after pending.json has been found or saved.
- A cast's profile is removed before pending.json records the cast as held.
- `profile` only reads, locks and syncs files.

These proofs are about one run, and stop at the calls that read, save and remove files. Only tested:
- The folder ends the same with or without `--clean` or `top`, and whatever the order of the mail
  and of the days.
- Saved files read back the same.
- A discarded cast's profile is removed, and a deleted one is written again.
- Which archives count as lost, and that a folder which has lost pending.json is refused.
- Crashes, power cuts, a failing disk and two runs at once.

**Checked whenever it's read back:** that each saved part matches its checksum, and that an archive
is a whole cast and doesn't have another cast's number. That doesn't notice an archive of the same
number from another cruise, an edit that only renumbers parts or removes a held one, or a
pending.json that has lost some of its casts, as an older copy has.
