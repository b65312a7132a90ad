# Notes

## Rules that must always hold
1. Every reading comes back bit for bit, whichever range I ask for, and whatever distances I add.
2. No block that this package encodes is larger than it would be with another of my distances, or
   stored raw.
3. A read needs nothing that was stored before its restart point. Damage there, outside the header,
   doesn't affect it, so long as the save keeps its length.
4. A stream that I load or recover, and then append to, is the same as one that I never saved and
   that never crashed. It saves the same bytes.
5. Damaged bytes or a bad range never crash my program. Nor can accidental damage make recovery take
   more memory than the sound log would. That limit doesn't cover a repeated write.
6. Whatever accident befalls a save of version 2 or a log, I never get other readings than my own.
   A save gives me mine or a refusal, and a log gives me the first so many or a refusal. About one
   time in four billion may slip through, and streams that agree for the 256 readings before an
   update aren't told apart.
7. A save in version 1 of the format gives back the readings that it was given.
8. Wherever my log is cut after its whole save, I get back every reading of that save and of the
   updates that are wholly there. A log begins afresh once a distance is added, so this doesn't
   cover later updates that go on the old one.
9. An update that's all there but damaged is never called cut short.
10. An update takes at most 24 bytes more than the smaller of 8 bytes a reading, and a whole save of
    just its readings.
11. Adding a distance never makes my save more than 4 bytes larger than it would have been.
12. No recorder erases a confirmed reading without keeping a copy, and none erases a copy.

## Other rules
- A reading whose prediction would lie before its restart point is predicted as zero.
- With no distances, every block is raw.
- Any version but 1 or 2 is `unknown_version`.
- A header whose checksum is wrong is `bad_header`. One whose version was changed from 2 to 1 is
  `trailing_bytes`. If a second change makes the length just right for version 1, it's `bad_header`
  too, unless it seems to have several segments. Then it opens, and its reads are refused. Those
  aren't judged by the first entry of their index, since rule 3 holds for version 1 too.
- In version 1, a segment that begins further in than raw blocks would put it can be read only if
  it's sound to its end.
- If another program left unused bytes before the first segment, loading drops them, since no
  checksum would guard them when the stream is saved again.
- An update from a bad position fails with the range from that position to the stream's size.
- If damage turns a log's version from 2 to 1, recovery fails with `unknown_version(1)`.
- Fewer than 24 leftover bytes are too few to judge, and count as cut short.
- An update that's cut short is untrusted all the same if its first 24 bytes show that it's damaged,
  leaves a gap or has other options. Whether it follows the same readings isn't known until it's all
  there.
