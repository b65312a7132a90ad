# Notes

## Open questions
- **Not-a-number patterns.** SPEC.md asks for them back bit for bit, but Stet's `F64` has only one
  NaN: `bits()` and `from_bits` turn every other pattern into it. So the package stores 64-bit
  patterns, and each call has a `_bits` form that takes or returns them as `u64`. Those keep every
  pattern. The `F64` forms keep all that an `F64` can hold, including negative zero.
- **Damaged bytes.** SPEC.md asks for no checksum, so there is none. Bytes that can't be a stream are
  refused, but most flipped bits give wrong readings with no warning. One in a block spoils readings
  up to the next restart point. One in the header can spoil every segment, or add or drop readings
  at the end. Should a new version of the format have a checksum for the header and each segment?
- **Bytes that are cut short** are refused whole, even if most of their segments are there. Should
  there be a call that recovers those?
- **A limit on memory.** A sound stream of 1 MB can hold 268 million readings. If it also has a very
  long distance and restart interval, reading just the last one takes 4 GB, and loading it 8 GB.
  It's left to the caller to check a Reader's `size` first. Should those calls take a limit?
- **Blocks that another program wrote.** Loading keeps whole segments as they are. If another
  program wrote their blocks, or they were damaged unnoticed, they may be larger than rule 2 allows.
  Should loading encode them again? That would make every load slower.

## Rules that must always hold
1. Every reading comes back bit for bit, whichever range I ask for.
2. No block is larger than it would be with another of my distances, or stored raw.
3. A read needs nothing that was stored before its restart point.
4. A stream that I save, load and append to is the same as one that I never saved.
5. Damaged bytes or a bad range never crash my program.

## Other rules
- A reading whose prediction would lie before its restart point is predicted as zero. So a distance
  that's at least the restart interval is allowed, but never finds an earlier reading.
- If encodings of a block are the same size, raw wins, and then the distance that's listed first.
- With no distances, every block is raw.
- Options outside the format's limits are the caller's mistake, and panic where they're made.
- A Reader finds damage in a segment only when a read reaches it, and can still read the other
  segments. Damage to where a segment begins can cost the one before it too. `Stream.from_bytes`
  refuses the whole stream.
