# Notes

## Open questions
None.

## Rules that must always hold
1. Every reading comes back bit for bit, whichever range I ask for.
2. No block that this package encodes is larger than it would be with another of my distances, or
   stored raw.
3. A read needs nothing that was stored before its restart point. Damage there, outside the header,
   doesn't affect it.
4. A stream that I save, load and append to is the same as one that I never saved.
5. Damaged bytes or a bad range never crash my program.
6. If a stream that I save now is damaged by accident, I get my own readings or a refusal, and never
   other readings. About one time in four billion may slip through.
7. Every stream that I saved before, in version 1 of the format, still reads the same.

## Other rules
- A reading whose prediction would lie before its restart point is predicted as zero. So a distance
  that's at least the restart interval is allowed, but never finds an earlier reading.
- If encodings of a block are the same size, raw wins, and then the distance that's listed first.
- With no distances, every block is raw.
- Options outside the format's limits are the caller's mistake, and panic where they're made.
- `to_bytes` always writes version 2, which takes at most 8 bytes more than version 1, and 8 more for
  each segment. Version 1 is read unchecked, and any other is `unknown_version`.
- Damage to the header makes `Reader.open` fail, even if it changes the version to 1.
- A Reader finds damage in a segment only when a read touches it, and can still read the other
  segments. The refusal names the first segment that it can't trust. Damage to where a segment begins
  can cost the one before it too. `Stream.from_bytes` refuses bytes that are damaged anywhere.
- If another program left unused bytes before the first segment, loading drops them, since no
  checksum would guard them when the stream is saved again.
