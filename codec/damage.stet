// What damage does to saved bytes, for the rules in proved.stet. It calls none of the package's
// code.

import ./meaning { Saved, parse }

// Returns where the segments' checksums begin in a stream's bytes.
pub spec fn table_at(saved: Saved) -> Int { saved.header_size() + saved.index.size }

spec fn blocks_at(saved: Saved) -> Int { table_at(saved) + saved.table().size }

// Whether the byte at `at` is one of a segment's own: in the index entries that say where it begins
// and ends, in its checksum, or in its blocks.
pub spec fn is_part_of(saved: Saved, segment: Int, at: Int) -> Bool {
  entry = saved.header_size() + 8 * segment
  checksum = table_at(saved) + 4 * segment
  entry <= at < min(entry + 16, table_at(saved))
    or checksum <= at < min(checksum + 4, blocks_at(saved))
    or (saved.start_of(segment) is some(from)
      and saved.start_of(segment + 1) is some(to)
      and from <= at - blocks_at(saved) < to)
}

// Whether `other` is as long as `bytes`, and has the same header.
pub spec fn shares_header(bytes: [u8], saved: Saved, other: [u8]) -> Bool {
  parse(bytes) == saved
    and other.size == bytes.size
    and bytes.first_items(saved.header_size()).is_prefix_of(other)
}

pub spec fn shares_segment(bytes: [u8], saved: Saved, other: [u8], segment: Int) -> Bool {
  other.size == bytes.size and every at in 0..bytes.size {
    if is_part_of(saved, segment, at) { other[at] == bytes[at] }
  }
}

// Returns a stream with the header of `saved`, and the rest of `bytes`.
spec fn with_rest(saved: Saved, bytes: [u8]) -> Saved {
  require blocks_at(saved) <= bytes.size

  Saved {
    ..saved,
    index: bytes[saved.header_size()..table_at(saved)],
    checksums: if saved.checksums is some(found) {
      meaning.Checksums { header: found.header, segments: bytes[table_at(saved)..blocks_at(saved)] }
    } else {
      none
    },
    blocks: bytes[blocks_at(saved)..],
  }
}

proof fn keeps_header(bytes: [u8], saved: Saved, other: [u8]) {
  require shares_header(bytes, saved, other)
  claim blocks_at(saved) <= bytes.size and saved == with_rest(saved, bytes)
  claim parse(other) == with_rest(saved, other)

  meaning.has_layout(bytes, saved)
  prove other[..saved.fields_end()] == bytes[..saved.fields_end()]
  loads_same(bytes, 4, other, 4)
  loads_same(bytes, 12, other, 12)
  prove every place in 0..saved.distances.size {
    meaning.distance_at(other, place) == meaning.distance_at(bytes, place)
  }

  unfold parse(bytes)
  unfold parse(other)
}

proof fn keeps_segment(bytes: [u8], saved: Saved, other: [u8], segment: Int) {
  require shares_header(bytes, saved, other), shares_segment(bytes, saved, other, segment)
  require 0 <= segment < saved.size.ceil_div(saved.interval)
  claim parse(other) is some(now) and now.bytes_of(segment) == saved.bytes_of(segment)

  meaning.has_layout(bytes, saved)
  keeps_header(bytes, saved, other)
  now = with_rest(saved, other)
  loads_same(saved.index, 8 * segment, now.index, 8 * segment)
  if 8 * segment + 8 < saved.index.size {
    loads_same(saved.index, 8 * segment + 8, now.index, 8 * segment + 8)
  }

  prove now.start_of(segment) == saved.start_of(segment)
  prove now.start_of(segment + 1) == saved.start_of(segment + 1)
  prove now.span_of(segment) == saved.span_of(segment)
  prove now.table().le32(4 * segment) == saved.table().le32(4 * segment)
}

// A range means the same in any bytes that have the same header, and the segments that it touches.
pub proof fn spares_range(bytes: [u8], saved: Saved, other: [u8], from: Int, to: Int) {
  require shares_header(bytes, saved, other), 0 <= from < to <= saved.size
  require every segment in from / saved.interval..(to - 1) / saved.interval + 1 {
    shares_segment(bytes, saved, other, segment)
  }

  claim parse(other) is some(now)
    and now.size == saved.size
    and now.can_read(from, to) == saved.can_read(from, to)
    and now.values()[from..to] == saved.values()[from..to]

  keeps_header(bytes, saved, other)
  now = with_rest(saved, other)
  prove every segment in from / saved.interval..(to - 1) / saved.interval + 1 {
    now.bytes_of(segment) == saved.bytes_of(segment)
  } by {
    keeps_segment(bytes, saved, other, segment)
  }

  meaning.segments_stand_alone(now, saved, from, to)
}
