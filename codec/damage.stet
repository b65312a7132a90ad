// What damage does to saved bytes, for the rules in proved.stet. It calls none of the package's
// code.

import crc
import ./meaning { Saved, parse }

// Returns where the segments' checksums begin in a stream's bytes.
pub spec fn table_at(saved: Saved) -> Int { saved.header_size() + saved.index.size }

spec fn blocks_at(saved: Saved) -> Int { table_at(saved) + saved.table().size }

// Whether the byte at `at` is one of a segment's own: in the index entries that say where it begins
// and ends, in its checksum, or in its blocks.
pub spec fn is_part_of(saved: Saved, segment: Int, at: Int) -> Bool {
  entry = saved.header_size() + 8 * segment
  checksum = table_at(saved) + 4 * segment
  entry <= at < min(entry + 16, table_at(saved))
    or checksum <= at < min(checksum + 4, blocks_at(saved))
    or (saved.start_of(segment) is some(from)
      and saved.start_of(segment + 1) is some(to)
      and from <= at - blocks_at(saved) < to)
}

// Whether `other` is as long as `bytes`, and has the same header.
pub spec fn shares_header(bytes: [u8], saved: Saved, other: [u8]) -> Bool {
  parse(bytes) == saved
    and other.size == bytes.size
    and bytes.first_items(saved.header_size()).is_prefix_of(other)
}

pub spec fn shares_segment(bytes: [u8], saved: Saved, other: [u8], segment: Int) -> Bool {
  other.size == bytes.size and every at in 0..bytes.size {
    if is_part_of(saved, segment, at) { other[at] == bytes[at] }
  }
}

// Returns a stream with the header of `saved`, and the rest of `bytes`.
spec fn with_rest(saved: Saved, bytes: [u8]) -> Saved {
  require blocks_at(saved) <= bytes.size

  Saved {
    ..saved,
    index: bytes[saved.header_size()..table_at(saved)],
    checksums: if saved.checksums is some(found) {
      meaning.Checksums { header: found.header, segments: bytes[table_at(saved)..blocks_at(saved)] }
    } else {
      none
    },
    blocks: bytes[blocks_at(saved)..],
  }
}

proof fn keeps_header(bytes: [u8], saved: Saved, other: [u8]) {
  require shares_header(bytes, saved, other)
  claim blocks_at(saved) <= bytes.size and saved == with_rest(saved, bytes)
  claim parse(other)
    == if saved.checksums is none and meaning.is_relabeled(other, with_rest(saved, other)) {
      none
    } else {
      with_rest(saved, other)
    }

  meaning.has_layout(bytes, saved)
  prove other[..saved.fields_end()] == bytes[..saved.fields_end()]
  loads_same(bytes, 4, other, 4)
  loads_same(bytes, 12, other, 12)
  prove every place in 0..saved.distances.size {
    meaning.distance_at(other, place) == meaning.distance_at(bytes, place)
  }

  unfold parse(bytes)
}

proof fn keeps_segment(bytes: [u8], saved: Saved, other: [u8], segment: Int) {
  require shares_header(bytes, saved, other), shares_segment(bytes, saved, other, segment)
  require 0 <= segment < saved.size.ceil_div(saved.interval)
  claim parse(other) is some(now) and now.bytes_of(segment) == saved.bytes_of(segment)

  meaning.has_layout(bytes, saved)
  keeps_header(bytes, saved, other)
  now = with_rest(saved, other)
  loads_same(saved.index, 8 * segment, now.index, 8 * segment)
  if 8 * segment + 8 < saved.index.size {
    loads_same(saved.index, 8 * segment + 8, now.index, 8 * segment + 8)
  }

  prove now.start_of(segment) == saved.start_of(segment)
  prove now.start_of(segment + 1) == saved.start_of(segment + 1)
  prove now.span_of(segment) == saved.span_of(segment)
  prove now.table().le32(4 * segment) == saved.table().le32(4 * segment)
  prove now.bytes_of(segment) == saved.bytes_of(segment)
  if saved.checksums is none and saved.index.size <= 8 { keeps_label(bytes, saved, other) }
}

// Whether version 1 is taken for a damaged version 2 depends only on its header and its one
// segment.
proof fn keeps_label(bytes: [u8], saved: Saved, other: [u8]) {
  require shares_header(bytes, saved, other), shares_segment(bytes, saved, other, 0)
  require saved.checksums is none, saved.index.size == 8, blocks_at(saved) <= bytes.size
  claim not meaning.is_relabeled(other, with_rest(saved, other))

  meaning.has_layout(bytes, saved)
  now = with_rest(saved, other)
  prove now.index == saved.index
  prove other.le32(saved.fields_end()) == bytes.le32(saved.fields_end())
}

// A range means the same in any bytes that have the same header, and the segments that it touches.
pub proof fn spares_range(bytes: [u8], saved: Saved, other: [u8], from: Int, to: Int) {
  require shares_header(bytes, saved, other), 0 <= from < to <= saved.size
  require every segment in from / saved.interval..(to - 1) / saved.interval + 1 {
    shares_segment(bytes, saved, other, segment)
  }

  claim parse(other) is some(now)
    and now.size == saved.size
    and now.can_read(from, to) == saved.can_read(from, to)
    and now.values()[from..to] == saved.values()[from..to]

  keeps_header(bytes, saved, other)
  keeps_segment(bytes, saved, other, from / saved.interval)
  now = with_rest(saved, other)
  prove every segment in from / saved.interval..(to - 1) / saved.interval + 1 {
    now.bytes_of(segment) == saved.bytes_of(segment)
  } by {
    keeps_segment(bytes, saved, other, segment)
  }

  meaning.segments_stand_alone(now, saved, from, to)
}

// Any change to one byte of a header that has a checksum is refused.
pub proof fn shows_in_header(bytes: [u8], saved: Saved, at: Int, byte: u8) {
  require parse(bytes) == saved, saved.checksums is not none
  require 0 <= at < min(saved.header_size(), bytes.size), byte != bytes[at]
  claim parse(bytes.with_item_at(at, byte)) is none

  other = bytes.with_item_at(at, byte)
  end = saved.fields_end()
  meaning.has_layout(bytes, saved)
  if parse(other) is some(now) {
    if at == 3 or at == 24 {
      // The version and the number of distances move the checksum, but then the length is wrong.
      loads_same(bytes, 4, other, 4)
    } else if at < end {
      crc.crc32_shows_change(0, bytes[..end], at, byte)
    }
  }
}

// Any change to one byte of a segment's checksum or blocks loses that segment.
proof fn shows_in_segment(bytes: [u8], saved: Saved, at: Int, byte: u8, segment: Int) {
  require parse(bytes) == saved, saved.checksums is not none, saved.bytes_of(segment) is not none
  require table_at(saved) <= at < bytes.size, byte != bytes[at]
  require 0 <= segment < saved.size.ceil_div(saved.interval), is_part_of(saved, segment, at)
  claim parse(bytes.with_item_at(at, byte)) is some(now) and now.bytes_of(segment) is none

  other = bytes.with_item_at(at, byte)
  meaning.has_layout(bytes, saved)
  keeps_header(bytes, saved, other)
  now = with_rest(saved, other)
  prove now.index == saved.index
  span = saved.span_of(segment) else []
  if at < blocks_at(saved) {
    prove now.blocks == saved.blocks
  } else if saved.checksums is some(found) {
    place = at - blocks_at(saved) - (saved.start_of(segment) else 0)
    prove now.span_of(segment) == span.with_item_at(place, byte)

    start = crc.crc32_of(found.header, u64.wrap(segment).le_bytes())

    // A CRC-32 shows any change to one byte.
    crc.crc32_shows_change(start, span, place, byte)
    prove meaning.segment_checksum(found.header, segment, span.with_item_at(place, byte))
      != meaning.segment_checksum(found.header, segment, span)
  }
}

// Each byte of the blocks before the start of segment `count` is in one of the segments before it.
proof fn is_covered(saved: Saved, at: Int, count: Int) {
  require saved.is_guarded(), saved.is_intact(), 0 <= count <= saved.size.ceil_div(saved.interval)
  require saved.start_of(count) is some(end) and 0 <= at - blocks_at(saved) < end
  decreases count
  claim any segment in 0..count { is_part_of(saved, segment, at) }

  if count > 0 {
    if not is_part_of(saved, count - 1, at) { is_covered(saved, at, count - 1) }
  }
}

// After one byte that follows the index has changed, the stream can't be read whole, and a range
// that can still be read has the same values.
pub proof fn shows_after_index(bytes: [u8], saved: Saved, at: Int, byte: u8, from: Int, to: Int) {
  require parse(bytes) == saved, saved.is_guarded(), saved.can_read(0, saved.size)
  require table_at(saved) <= at < bytes.size, byte != bytes[at], 0 <= from <= to <= saved.size
  claim parse(bytes.with_item_at(at, byte)) is some(now)
    and now.size == saved.size
    and not now.can_read(0, now.size)
    and (now.values()[from..to] == saved.values()[from..to] or not now.can_read(from, to))

  other = bytes.with_item_at(at, byte)
  count = saved.size.ceil_div(saved.interval)
  meaning.has_layout(bytes, saved)
  keeps_header(bytes, saved, other)
  now = with_rest(saved, other)
  prove every segment in 0..count {
    if is_part_of(saved, segment, at) { now.bytes_of(segment) is none }
  } by {
    if is_part_of(saved, segment, at) { shows_in_segment(bytes, saved, at, byte, segment) }
  }

  if at < blocks_at(saved) {
    prove is_part_of(saved, (at - table_at(saved)) / 4, at)
  } else {
    is_covered(saved, at, count)
  }

  if from < to and now.can_read(from, to) { spares_range(bytes, saved, other, from, to) }
}
