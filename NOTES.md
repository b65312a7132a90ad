# Notes

## Open questions
None.

## Rules that must always hold
1. Every reading comes back bit for bit, whichever range I ask for.
2. No block that this package encodes is larger than it would be with another of my distances, or
   stored raw.
3. A read needs nothing that was stored before its restart point. Damage there, outside the header,
   doesn't affect it.
4. A stream that I save, load and append to is the same as one that I never saved.
5. Damaged bytes or a bad range never crash my program. Nor can accidental damage make recovery take
   more memory than the sound log would.
6. If a stream that I save now is damaged by accident, I get my own readings or a refusal, and never
   other readings. About one time in four billion may slip through.
7. Every stream that I saved before, in version 1 of the format, still reads the same.
8. Wherever my log is cut after its whole save, I get back every reading of that save and of the
   updates that are wholly there. A log begins afresh once a distance is added, so this doesn't
   cover later updates that go on the old one.
9. Whatever accident befalls a log, I get a refusal or the first so many of my own readings, never
   others. About one time in four billion may slip through.
10. A stream that I recover and append to saves the same bytes as one that never crashed.
11. An update that's all there but damaged is never called cut short.
12. An update takes at most 24 bytes more than the smaller of 8 bytes a reading, and a whole save of
    just its readings.
13. Adding a distance never changes a reading.
14. Adding a distance never makes my save more than 4 bytes larger than it would have been.
15. No recorder erases a confirmed reading without keeping a copy, and none erases a copy.

## Other rules
- Adding a distance encodes the earlier readings again, as rules 2 and 4 need. The stream is then
  the same as one that had that distance from the start.
- Once a block that's 65,536 or more after its restart point is predicted from more than 2 back, a
  stream keeps its last 512 readings, so that its updates stay quick. That's worth the 4 KB.
- A reading whose prediction would lie before its restart point is predicted as zero. So a distance
  that's at least the restart interval is allowed, but never finds an earlier reading.
- If encodings of a block are the same size, raw wins, and then the distance that's listed first.
- With no distances, every block is raw.
- Options outside the format's limits are the caller's mistake, and panic where they're made.
- A stream takes at most 8 bytes more in version 2 than in version 1, and 8 more for each segment.
  Any other version is `unknown_version`.
- A header whose checksum is wrong is `bad_header`. One whose version was changed from 2 to 1 is
  `trailing_bytes`. If a second change makes the length just right for version 1, it's `bad_header`
  too, unless it seems to have several segments. Then it opens, and its reads are refused. Those
  aren't judged by the first entry of their index, since rule 3 holds for version 1 too.
- In version 1, a segment that begins further in than raw blocks would put it can be read only if
  it's sound to its end.
- If another program left unused bytes before the first segment, loading drops them, since no
  checksum would guard them when the stream is saved again.
- An update from a bad position fails with the range from that position to the stream's size.
- Recovery refuses version 1 as `unknown_version(1)`, even if that's a 2 that was damaged.
- Fewer than 24 leftover bytes are too few to judge, and count as cut short.
- An update that's cut short is untrusted all the same if its first 24 bytes show that it's damaged,
  leaves a gap or has other options. Whether it follows the same readings isn't known until it's all
  there.
