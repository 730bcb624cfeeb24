# casts

Reassembles the oceanographic casts that a ship sent as small emails, and finds each one's
mixed-layer depth. A cast with missing or conflicting parts is held for a later run, never guessed.

    stet build -o tmp/casts
    tmp/casts read tmp/cruise example/monday.mbox

That prints:

    message 4 refused: cast 42 part 3 of 3: its checksum is wrong
    5 messages: 3 new parts, 1 duplicate, 1 refused, 0 unrelated
    cast 41: mixed-layer depth 39.654 m (+0.03 kg/m3 from 9.914 m); 6 samples, 1.982 to 59.479 m
    cast 42: held: missing parts 2-3 of 3

Reading example/tuesday.mbox then finishes cast 42.

| Command | What it does |
|-|-|
| `read FOLDER MAILBOX` | Reads an mbox file, or `-` for standard input. Reports on its casts, and on all that are held. |
| `status FOLDER` | Reports on every cast, with another threshold if you like. |
| `profile FOLDER CAST` | Prints one cast in the form of the saved profiles, and changes no file. If the cast is unknown or held, or its archive can't be read, it only gives the reason and exits with 2. |
| `discard FOLDER CAST [--part K]` | Drops a held cast, or every copy of one of its parts, or a cast whose archive is lost. To end a conflict, discard the part and read a mailbox that has only the right copy. |

Use one folder for each cruise. Held casts wait in its pending.json, which also lists the finished
ones, so don't delete it. A finished cast's profile is in profiles/CAST.csv, and its parts are in
archive/. If a run is cut short, run it again.

In a folder that has a cast's archive but no pending.json, every command stops and changes nothing.
Restore that file, or read the mail into a new folder.

If a finished cast's archive is missing or damaged, `status` says so in that cast's place, reports
the others and exits with 2. A `read` that mentions the cast stops. Restore the archive, or discard
the whole cast, which drops its profile too, and read its mail afresh. No other finished cast can be
discarded.

The lines about casts go to standard output, and the rest to standard error. The exit code is 0 even
if casts are held or parts are refused, 2 if the command couldn't be carried out in full, and 3 if
its report couldn't be written.

## What the ship sends
The subject has `cast 41` and `part 1 of 2`, in upper or lower case, among any other words that
don't name another cast or part. The chunk is in the plain text or in an attachment:

    # lines=3 crc32=5b227f5b
    2,18.42,35.61
    10,18.31,35.61
    20,18.30,35.61

Each sample is pressure (dbar), temperature (°C, ITS-90) and practical salinity. The header gives the
number of sample lines, and their CRC-32 (as in zlib) in hexadecimal, with each line ending in LF.
The chunk ends at a blank line or one that begins with `--`. The text may be `format=flowed`.

## The mixed-layer depth
It's the depth of the first sample below the near-surface one whose potential density (EOS-80) is
higher by at least `--threshold`, 0.03 kg/m3 by default. The near-surface sample is the deepest one
down to `--near-surface`, 10 dbar by default. If either sample is lacking, the report says so and
gives no depth. Nothing is interpolated. Depths are worked out for 45° of latitude, and are off by
up to 0.3% elsewhere.

A sample with a pressure under 1 dbar and a salinity under 2 is in the air. It stays in the profile,
but is never either of those two samples.

## Limits
- Attached emails aren't read, so a part that's forwarded as an attachment counts as missing.
- An upcast is merged with the downcast by pressure, with no warning, which can give a wrong depth.

Three faults are caught only by simple rules:
- **A part that's sent under a wrong number** holds its cast if two parts then have identical sample
  lines, or conflict. The checksum doesn't cover the subject, so any other chunk in a part's place
  is believed, even one that only differs from another part in its spacing.
- **A reading in the air** is known only by a pressure under 1 dbar together with a salinity under
  2. One from a wet or offset sensor may pass for water, and fresh water in the top 1 dbar is taken
  for air.
- **A deleted pending.json** is noticed only if the folder has a cast's archive. Until a cast has
  been finished, the folder looks like a new cruise, and its held parts are lost without a word.

## What's proved, and what's tested
**Parts.** Once a message's label and chunks have been found, it's proved that a chunk is accepted
exactly when it has the line count and checksum that its header gives, and that it's then added,
unchanged, to the cast that the label names. An identical copy adds nothing. Only tested: finding
the label, the chunks and the header's numbers in the mail, taking the added spaces off flowed text,
and that a chunk isn't another message's. It's proved that no space is taken off a chunk that passes
as it came.

**Held casts.** It's proved that:
- A cast gets a profile only if each part from 1 to n is there in exactly one version, and they all
  agree on n. Such a cast is only held for two parts with the same lines, for a line that isn't a
  sample, or for having no lines.
- No cast gets a profile if two of its parts have identical lines, unless they're empty, or if any
  number in it reads as the bad-value flag.
- The parts that are found to be missing or in conflict, and the totals that are found, are exactly
  the right ones, in order and with none twice. An incomplete cast is always given a reason.

Only tested: the words and numbers that the report prints, which casts it covers, which reason it
gives if there are several, the flag's spellings, and how many parts a cast is taken to have while
none of them is intact.

**Profiles.** It's proved that:
- A profile is in strictly increasing pressure. Each of its samples is a line of one of the cast's
  parts, and every line of every part has its pressure in the profile.
- Given the densities, the mixed-layer depth is that of the first sample in the water past the
  threshold, and lies between the top and the bottom of the profile. It's never measured from a
  sample that the rule above puts in the air.

Only tested: reading a line's numbers, the formulas for density (against UNESCO's check values) and
depth, and the CSV. At a repeated pressure, stitching is proved to keep the first sample that it's
given. That it's given them in order of part and line is only tested.

**The folder.** It's proved that:
- A cast is only recorded as finished if it's complete, and its archive and its own profile have
  been saved.
- A `read` that succeeds keeps every intact part that it found, and every part that was there
  before. A `discard` drops no parts but those that it was asked to.
- `discard` only drops a cast that's recorded as finished if its archive was found to be lost, or
  gives no profile by today's rules.
- Once `status` has opened the folder, no archive that can't be read makes it give up.
- An archive is only saved after pending.json has been found or saved.
- The profile of every held cast is removed before pending.json is saved.

These proofs are about one run, and stop at the calls that read, save and remove files. Only tested:
that saved JSON reads back the same; that the order of the mail and of the days makes no difference;
that a discarded cast's profile is removed, and a deleted one is written again; which archives count
as lost, and what `status` prints around them; that a folder which has lost pending.json is refused;
and crashes, power cuts, a failing disk and two runs at once.

**Checked whenever it's read back:** that each saved part matches its checksum, and that an archive
is a whole cast and doesn't have another cast's number. That doesn't notice an archive of the same
number from another cruise, an edit that only renumbers parts or removes a held one, or a
pending.json that has lost some of its casts.
