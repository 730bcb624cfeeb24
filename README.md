# casts

A *cast* is one lowering of an instrument from a ship, which measures the sea's pressure,
temperature and salinity on its way down. The *mixed layer* is the water at the top, which wind and
waves have stirred to nearly one density.

A ship with a slow link sends each cast ashore as several small emails, its *parts*. This program
puts the parts together into a *profile*, the samples in order of pressure, and reports how deep the
mixed layer is. A cast with a missing or conflicting part is *held* for a later run, never guessed.

## Daily use
Build the program, and read each day's mailbox into the cruise's folder:

    $ stet build -o tmp/casts
    $ tmp/casts read tmp/cruise example/monday.mbox
    message 4 refused: cast 42 part 3 of 3: its checksum is wrong
    5 messages: 3 new parts, 1 duplicate, 1 refused, 0 unrelated
    cast 41: mixed-layer depth 39.654 m (+0.03 kg/m3 from 9.914 m); 6 samples, 1.982 to 59.479 m
    cast 42: held: missing parts 2-3 of 3

Cast 41 is finished, and its profile is in tmp/cruise/profiles/41.csv. Its mixed layer ends at
39.654 m, where the water is first 0.03 kg/m3 denser than at 9.914 m. Cast 42 waits for two parts,
which come the next day:

    $ tmp/casts read tmp/cruise example/tuesday.mbox
    2 messages: 2 new parts, 0 duplicates, 0 refused, 0 unrelated
    cast 42: mixed-layer depth 74.346 m (+0.03 kg/m3 from 9.914 m); 6 samples, 1.982 to 99.123 m

| Command | What it does |
|-|-|
| `read FOLDER MAILBOX` | It reads an mbox file, or `-` for standard input, and reports on the casts in it and on all that are held. |
| `status FOLDER` | It reports on every cast. |
| `profile FOLDER CAST` | It prints a cast's profile as CSV, or fails with the reason why there's none. |
| `discard FOLDER CAST [--part K]` | It drops a held cast, or every copy of one of its parts. To end a conflict, discard the part and read a mailbox that has only the right copy. |

Every command takes `--threshold`, `--near-surface` and `--clean`, which only change what's printed.
The lines about casts go to standard output, and the rest to standard error. The exit code is 0 even
if casts are held or parts are refused, 2 if the command couldn't be carried out in full, and 3 if
its report couldn't be written. If a run is cut short, run it again.

## The mixed-layer depth
The depth is that of the first sample below the near-surface one whose potential density (EOS-80) is
higher by at least `--threshold`, 0.03 kg/m3 by default. Nothing is interpolated, and if either
sample is lacking, the report says so and gives no depth.

The near-surface sample is the deepest one down to `--near-surface`, 10 dbar by default. With
`--near-surface top`, it's each cast's own shallowest, however deep that is.

A sample with a pressure under 1 dbar and a salinity under 2 is *in the air*. It stays in the
profile, but is never either of those two samples.

## Cleaning
A *raw* cast has all that the instrument recorded, including the way back up and the *soak*, a wait
a little way down before it's raised to begin. `--clean` takes the lines in order of part and line,
and leaves samples out in six steps, each working on what the earlier ones left:

| Step | What it leaves out |
|-|-|
| `bad` | A line of three columns with a value that's flagged, out of range or not a number. |
| `air` | A reading in the air. |
| `upcast` | Everything after the first sample at the greatest pressure. |
| `soak` | Among the samples before the first that's deeper than 30 dbar (all, if none is), it finds those at least 3 dbar shallower than an earlier one. Everything before the shallowest of them (the last, if tied) goes. |
| `heave` | A sample that's no deeper than some earlier one. |
| `spike` | A sample whose potential density is at least 0.02 kg/m3 above both its neighbors', or that far below both. All are judged at once, and the first and last are never spikes. |

A cast's line then describes the kept samples, and ends with what was left out:

    cast 2: mixed-layer depth between 1.982 and 19.828 m (+0.03 kg/m3 from 1.982 m); 3 samples, 1.982 to 29.741 m; left out 1 bad

It gives two depths if the kept sample just above the depth's is more than 5 dbar shallower, since
the layer may end anywhere between them.

Saved profiles stay uncleaned, and a cast with a bad value stays held in the folder. To keep a
cleaned profile, redirect `profile FOLDER CAST --clean` to a file.

## The folder
Use one folder for each cruise. Held casts wait in its pending.json, which also lists the finished
ones. If that file is gone from a folder with a finished cast, every command stops and changes
nothing. Restore its latest copy, or read the mail into a new folder.

A finished cast's parts are in archive/. If its file there is missing or damaged, `status` says so,
reports the other casts and exits with 2, and a `read` that mentions the cast stops. Restore the
file, or discard the whole cast, which drops its profile too, and read its mail afresh.

## What the ship sends
The subject has `cast 41` and `part 1 of 2`, in upper or lower case, among any other words. A
message is refused if its subject, or one that it quotes, names another cast or part. NOTES.md has
the fine points. The part's *chunk* is in the plain text or in an attachment:

    # lines=3 crc32=5b227f5b
    2,18.42,35.61
    10,18.31,35.61
    20,18.30,35.61

Each sample is pressure (dbar), temperature (°C, ITS-90) and practical salinity. The header gives
the number of sample lines, and their CRC-32 (as in zlib) in hexadecimal, with each line ending in
LF. The chunk ends at a blank line or one that begins with `--`.

## Limits
**A depth can be wrong, with no warning.**
- A raw cast needs `--clean`, above all with `top`, which can otherwise measure from a reading taken
  on the way down to the soak. Without it, the way up is merged with the way down, and one bad
  reading near the surface can decide the depth.
- `top` trusts the first sample even with `--clean`, so a pump that's just starting, or a sun-warmed
  surface, gives too shallow a depth. A cast that begins below the mixed layer gets one that's too
  deep, so look at the depth after `from`.
- The fill value -9 passes for a real pressure. `top` measures from it, and `--clean` can take it
  for the end of a soak.
- A reading in the air from a wet or offset sensor may pass for water, and fresh water in the top 1
  dbar is taken for air.
- Depths assume sea water at 45° of latitude. They're off by up to 0.3% at other latitudes, and
  about 3% too shallow in fresh water.

**Cleaning's rules are simple.**
- A roll of the ship that lifts the instrument 3 dbar in the top 30 dbar is taken for a soak, and
  all before it goes.
- A soak deeper than 30 dbar is kept, and the real way down to that depth goes as heave.
- A soak with no rise after it is kept, so set `--near-surface` to a pressure below it, not to
  `top`.
- A spike of two samples is kept.
- A wild pressure that's in range is believed. A deep one makes the samples after it upcast or
  heave, and a shallow one can be taken for the end of a soak.
- Of a cast that's sent from the bottom up, only the first sample is kept.

**A good part can be refused, however often it's sent.** That happens if:
- A sample line has a byte that isn't UTF-8, or begins with dashes for a bad value, as `--,--,--`
  does.
- The message's HTML version quotes its subject with a tag just after it, as in `part 1 of 2<br>`.
- Its attachment ends in Ctrl-Z, or is padded with NULs.
- It's `format=flowed` text in which a space was added before the header line, or the spaces at the
  ends of lines were trimmed.

**A part can be passed over,** perhaps with `unrelated` in the summary as the only sign.
- Attached emails aren't read, so don't forward a part as an attachment. A message that's cut short
  inside one can hide the next message.
- So can an unrelated multipart message, if its `Content-Length` covers the next one, or if
  mailboxes were joined there without a line ending or with a byte order mark.

**A wrong chunk can be believed,** since the checksum doesn't cover the subject.
- Casts are known by number alone. If the numbers begin again at each station, different stations'
  parts are put together, and `cast 7 b` is taken for cast 7.
- Deleted mail is still read until your mail program compacts the mailbox.
- A part that's sent under a wrong number is noticed only if two parts then conflict, or have
  identical lines.
- Another cast isn't noticed if it's named as in `casts 7 and 8`, quoted as in `> Subject:`, or
  attached as in mail.txt.
- A chunk that an earlier release filed under the wrong cast stays there, until you read the mail
  into a new folder.

**The folder is trusted.**
- An older copy of pending.json forgets what came since. The next `read` can then remove a finished
  cast's profile, or replace it with another version and report no conflict.
- Deleting pending.json before any cast is finished loses the held parts without a word.
- Another cruise's archive of the same number is believed, as is an edit that only renumbers parts
  or removes a held one.
- A `read` removes a held cast's file from profiles/ even if you put it there, so keep cleaned
  profiles elsewhere.

## What's proved, and what's tested
The proofs begin after the mail has been read, and end before anything is printed. So it's only
tested which cast and part a message is taken for, and which chunks are found in it. A chunk that's
filed under the wrong cast passes every proof. Reading the options and the numbers, the formulas for
depth and density, and all that's printed are only tested too, density against UNESCO's check
values.

**Of parts and casts,** it's proved that:
- A chunk is accepted exactly when its decoded text has the line count and checksum in its header.
  It's then added unchanged, and an identical copy adds nothing.
- A cast only gets a profile, even with `--clean`, if each part from 1 to n is there in exactly one
  version, they all agree on n, and no two have identical lines, unless they're empty.
- Without `--clean`, such a cast is held only if it has no lines, or one that isn't a sample.
- No line is a sample if a number in it reads as -9.991e-29 to -9.989e-29, Sea-Bird's flag for a bad
  value, and no other line is read as flagged.
- The lists of missing parts, conflicting parts and totals are exactly right. What n is taken to be
  before any part is accepted is only tested.

**Of profiles and depths,** it's proved that:
- A profile is in strictly increasing pressure, and each of its samples is a line of one of the
  cast's parts.
- Without `--clean`, every line has its pressure in the profile, and at a repeated pressure the
  first sample is kept. That the lines are taken in order of part and line is only tested.
- The near-surface sample and the depth's sample are the ones described above, and the depth lies
  between the top and the bottom of the profile. There's no depth only if one of them is lacking.

**Of cleaning,** it's proved that:
- A complete cast with no two parts alike is held only if a line doesn't have exactly three columns,
  or every line is bad or in the air.
- No kept sample is in the air, and the kept samples and the six counts add up to the number of
  lines. Of the lines that aren't bad or in the air, one with the greatest pressure is always kept.
- Each of `upcast`, `soak`, `heave` and `spike`, on its own, picks just the samples that the table
  says, and the rule for two depths finds just the gaps of more than 5 dbar.

It's only tested, against a plain version, that the steps are applied in turn, that nothing else is
left out, and that each count goes with the right step.

**Of the folder,** it's proved that:
- A cast is only recorded as finished if it's complete, and its archive and its own profile have
  been saved. Its profile is removed before it's recorded as held.
- A `read` that succeeds keeps every part that was there before, and every part that it gathered
  from the mailbox. That none is dropped while the messages are gathered is only tested.
- A `discard` drops no parts but those that it was asked to. It only drops a finished cast if its
  archive was found to be lost, or gives no profile by today's rules.
- An archive that can't be read doesn't stop `status`, and `profile` changes no file.

Those proofs are about one run, and stop at the calls that read, save and remove files. It's only
tested that saved files read back the same, that lost ones are noticed, and that the options and the
order of the mail make no difference to the folder. So is what happens in a crash or a power cut, on
a failing disk, and with two runs at once. Each saved part's checksum is checked whenever it's read
back, as are an archive's number and that it's a whole cast.

## Working on the code
`stet prove --thorough` runs the proofs, and `stet test --thorough --scripts` the tests. Start at
src/main.stet, and read each module's first line for its job. The tests of whole commands are in
src/scenes/, by topic, and src/ship.tests writes their mail.
