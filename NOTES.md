# Notes

## Open questions about the spec
- **What does the ship send?** The spec gives no format, so README.md defines one: the "header" is
  the chunk's own first line, the checksum is CRC-32, and a sample is pressure, temperature and
  salinity. The checksum doesn't cover the subject, so a part that's sent under a wrong number is
  only noticed if it conflicts with another.
- **What's the near-surface value, and the threshold?** We take the deepest sample in the top
  10 dbar, and 0.03 kg/m3 of potential density. Both are options.
- **What if two samples have the same pressure?** We keep the one that was sent first, and report
  how many were left out. Nothing is averaged, and an upcast isn't told from a downcast.
- **What if a conflicting part comes after its cast was finished?** We hold the cast again and remove
  its profile, just as if the part had come in time.
- **How does a conflict end?** Only when the scientist discards the part, and it's read again.

## Rules that must always hold
1. A cast is processed only when every part from 1 to n is there exactly once, with the right line
   count and checksum.
2. Any other cast is held, and exactly its missing parts are listed.
3. A second copy of a part changes nothing if it's identical, and holds the cast if it isn't.
4. A profile has only samples that the ship sent, in strictly increasing pressure.
5. The mixed-layer depth is the first depth past the threshold, and lies within the measured range.
6. A part that was read is never lost, unless I discard it. The order of the mail, and how it's
   split between days, make no difference.
