# Notes

## Open questions
None.

## Rules that must always hold
1. Every reading comes back bit for bit, whichever range I ask for.
2. No block that this package encodes is larger than it would be with another of my distances, or
   stored raw.
3. A read needs nothing that was stored before its restart point. Damage there, outside the header,
   doesn't affect it.
4. A stream that I save, load and append to is the same as one that I never saved.
5. Damaged bytes or a bad range never crash my program.
6. If a stream that I save now is damaged by accident, I get my own readings or a refusal, and never
   other readings. About one time in four billion may slip through.
7. Every stream that I saved before, in version 1 of the format, still reads the same.

## Other rules
- A reading whose prediction would lie before its restart point is predicted as zero. So a distance
  that's at least the restart interval is allowed, but never finds an earlier reading.
- If encodings of a block are the same size, raw wins, and then the distance that's listed first.
- With no distances, every block is raw.
- Options outside the format's limits are the caller's mistake, and panic where they're made.
- A stream takes at most 8 bytes more in version 2 than in version 1, and 8 more for each segment.
  Any other version is `unknown_version`.
- A header whose checksum is wrong is `bad_header`. One whose version was changed from 2 to 1 is
  `trailing_bytes`. If a second change to that header makes the length just right for version 1, it
  opens as version 1, but its index is then out of place, so its reads are refused.
- If another program left unused bytes before the first segment, loading drops them, since no
  checksum would guard them when the stream is saved again.
