// What any saved bytes mean, for claims to refer to. It calls none of the package's code.
//
// Each function has an answer for any bytes, but those of a block that has no `size_of` are junk.

import crc
import ./format { has_mark, kept, skipped }

part proofs/meaning

pub spec fn byte_at(bytes: [u8], at: Int) -> u8 { bytes.get(at) else 0 }

// Returns the residual that has this code, and whose kept bytes begin at `at`.
pub spec fn restored(bytes: [u8], at: Int, code: u8) -> u64 {
  opaque

  claim every k in 0..8 { byte_of(result, k) == restored_byte(bytes, at, code, k) }

  all = range_list(0, 8).map(k => restored_byte(bytes, at, code, k))
  proof loaded_word_has_bytes(all, 0)
  all.load_le64(0)
}

pub spec fn restored_byte(bytes: [u8], at: Int, code: u8, k: Int) -> u8 {
  if 0 <= k - skipped(code) < kept(code) { byte_at(bytes, at + k - skipped(code)) } else { 0 }
}

// A `body` is what follows the first byte of a trimmed block of `count` values.
pub spec fn bitmap_size(count: Int) -> Int { (count + 7) / 8 }

pub spec fn is_marked(body: [u8], count: Int, i: Int) -> Bool {
  i < 8 * bitmap_size(count) and has_mark(body, i)
}

pub spec fn marks_before(body: [u8], count: Int, i: Int) -> Int {
  claim 0 <= result <= max(i, 0)

  if i <= 0 {
    0
  } else {
    marks_before(body, count, i - 1) + Int(is_marked(body, count, i - 1))
  }
}

pub spec fn code_at(body: [u8], count: Int, i: Int) -> u8 {
  if is_marked(body, count, i) {
    byte_at(body, bitmap_size(count) + marks_before(body, count, i))
  } else {
    0
  }
}

// Returns where a value's kept bytes begin. For the one after the last, that's the body's end.
pub spec fn kept_at(body: [u8], count: Int, i: Int) -> Int {
  require count >= 0
  claim bitmap_size(count) + marks_before(body, count, 8 * bitmap_size(count)) <= result
  claim result <= 9 * bitmap_size(count) + 8 * max(i, 0)

  if i <= 0 {
    return bitmap_size(count) + marks_before(body, count, 8 * bitmap_size(count))
  }

  kept_at(body, count, i - 1) + kept(code_at(body, count, i - 1))
}

pub spec fn residual_at(body: [u8], count: Int, i: Int) -> u64 {
  require count >= 0

  restored(body, kept_at(body, count, i), code_at(body, count, i))
}

pub spec fn keeps_bytes(code: u8) -> Bool { code != 0 and skipped(code) + kept(code) <= 8 }

// A bit of the bitmap may only mark one of the block's values, whose code has to keep some bytes.
pub spec fn is_sound(body: [u8], count: Int, i: Int) -> Bool {
  if is_marked(body, count, i) { i < count and keeps_bytes(code_at(body, count, i)) } else { true }
}

// Returns the size of the body that begins these bytes, or none if they can't be one.
pub spec fn body_size(body: [u8], count: Int) -> Int? {
  require count >= 0

  is_whole = kept_at(body, count, count) <= body.size
    and every i in 0..8 * bitmap_size(count) { is_sound(body, count, i) }
  if is_whole { kept_at(body, count, count) } else { none }
}

// Returns the size of the block of `count` values that begins `input`, or none if it can't be one.
pub spec fn size_of(input: [u8], count: Int, distances: [Int]) -> Int? {
  opaque

  require count >= 0
  claim if result is some(size) {
    1 <= size <= input.size and size <= 1 + 9 * bitmap_size(count) + 8 * count
  }

  tag = try input.first()
  if tag == 255 {
    return if input.size > 8 * count { 1 + 8 * count } else { none }
  }

  if tag / 2 >= distances.size { return none }
  if tag % 2 == 0 { 1 } else { 1 + try body_size(input[1..], count) }
}

// A raw block's values are its residuals.
pub spec fn residual_of(input: [u8], count: Int, i: Int) -> u64 {
  opaque

  require count >= 0

  tag = input.first() else return 0
  if tag == 255 { return input.le64(1 + 8 * i) else 0 }
  if tag % 2 == 0 { 0 } else { residual_at(input[1..], count, i) }
}

// Returns the distance of a block with this first byte, which is 0 if it's raw.
pub spec fn distance_of(tag: u8, distances: [Int]) -> Int {
  if tag == 255 { 0 } else { distances.get(tag / 2) else 0 }
}

// Whether the block that begins `input` has the `count` values of a segment from `start` on.
pub spec fn holds(input: [u8], distances: [Int], segment: [u64], start: Int, count: Int) -> Bool {
  0 <= start and 0 <= count and start + count <= segment.size and every i in 0..count {
    segment[start + i]
      == residual_of(input, count, i)
        ^ format.prediction(segment, start + i, distance_of(byte_at(input, 0), distances))
  }
}

// Returns the two values before `start`. Those before the restart point are zero.
pub spec fn tail_at(segment: [u64], start: Int) -> [u64; 2] {
  [segment.get(start - 2) else 0, segment.get(start - 1) else 0]
}

// Returns how many values a block has, in a segment that has `count`.
pub spec fn length_of(count: Int, block: Int) -> Int { max(min(256, count - 256 * block), 0) }

// Returns where a block begins in its segment's bytes, or none if one before it is damaged.
pub spec fn offset_of(bytes: [u8], count: Int, distances: [Int], block: Int) -> Int? {
  claim if result is some(at) { 0 <= at <= bytes.size }

  if block <= 0 { return 0 }
  at = try offset_of(bytes, count, distances, block - 1)
  at + try size_of(bytes[at..], length_of(count, block - 1), distances)
}

// Whether the blocks with a segment's first `to` values are sound. Nothing may follow its last.
pub spec fn is_readable(bytes: [u8], count: Int, distances: [Int], to: Int) -> Bool {
  blocks = (to + 255) / 256
  offset_of(bytes, count, distances, blocks) is some(end)
    and (256 * blocks < count or end == bytes.size)
}

pub spec fn value_at(bytes: [u8], count: Int, distances: [Int], i: Int) -> u64 {
  opaque

  decreases max(i + 1, 0)

  if i < 0 { return 0 }
  input = bytes[offset_of(bytes, count, distances, i / 256) else 0..]
  distance = distance_of(byte_at(input, 0), distances)
  residual_of(input, length_of(count, i / 256), i % 256)
    ^ if distance > 0 { value_at(bytes, count, distances, i - distance) } else { 0 }
}

// Returns a segment's values. They depend on no bytes but its own.
pub spec fn values_of(bytes: [u8], count: Int, distances: [Int]) -> [u64] {
  opaque

  claim result.size == max(count, 0)
  claim every i in 0..count { result[i] == value_at(bytes, count, distances, i) }

  range_list(0, count).map(i => value_at(bytes, count, distances, i))
}

pub spec fn header_checksum(fields: [u8]) -> u32 {
  opaque

  crc.crc32_of(0, fields)
}

pub spec fn segment_checksum(header: u32, segment: Int, blocks: [u8]) -> u32 {
  opaque

  crc.crc32_of(crc.crc32_of(header, u64.wrap(segment).le_bytes()), blocks)
}

pub spec data Checksums { header: u32, segments: List<u8> }

// A saved stream, taken apart. One of version 1 has no checksums.
pub spec data Saved {
  distances: List<Int>,
  interval: Int,
  size: Int,
  index: List<u8>,
  checksums: Checksums?,
  blocks: List<u8>,
} where interval >= 1 and size >= 0

// Returns where a segment begins. For the one after the last, that's the end of the blocks.
pub spec fn Saved.start_of(self, segment: Int) -> Int? {
  if 8 * segment == @index.size { @blocks.size } else { Int(try @index.le64(8 * segment)) }
}

// Returns the bytes that the index gives a segment.
pub spec fn Saved.span_of(self, segment: Int) -> [u8]? {
  from = try @start_of(segment)
  to = try @start_of(segment + 1)
  if from <= to <= @blocks.size { @blocks[from..to] } else { none }
}

// Whether these bytes have the segment's checksum. If there's none, and they begin too late, they
// have to be sound to their end.
pub spec fn Saved.accepts(self, segment: Int, bytes: [u8]) -> Bool {
  checksums = @checksums else {
    count = @count_of(segment)
    return (@start_of(segment) else 0) <= 9 * segment * @interval
      or is_readable(bytes, count, @distances, count)
  }

  checksums.segments.le32(4 * segment) == segment_checksum(checksums.header, segment, bytes)
}

// Returns a segment's bytes, or none if they can't be found or trusted.
pub spec fn Saved.bytes_of(self, segment: Int) -> [u8]? {
  bytes = try @span_of(segment)
  if @accepts(segment, bytes) { bytes } else { none }
}

// Whether every segment can be found, and has its checksum.
pub spec fn Saved.is_intact(self) -> Bool {
  every segment in 0..@size.ceil_div(@interval) { @bytes_of(segment) is not none }
}

// Whether a checksum covers every byte of the blocks.
pub spec fn Saved.is_guarded(self) -> Bool { @checksums is not none and @start_of(0) == 0 }

// Returns the same stream as version 1 has it.
pub spec fn Saved.unchecked(self) -> Saved { Saved { ..self, checksums: none } }

pub spec fn Saved.count_of(self, segment: Int) -> Int {
  min(@interval, @size - segment * @interval)
}

// Whether a segment is sound, as far as a read that ends at `to` goes.
pub spec fn Saved.is_sound(self, segment: Int, to: Int) -> Bool {
  count = @count_of(segment)
  @bytes_of(segment) is some(bytes)
    and is_readable(bytes, count, @distances, min(count, to - segment * @interval))
}

pub spec fn Saved.can_read(self, from: Int, to: Int) -> Bool {
  opaque

  from == to
    or every segment in from / @interval..(to - 1) / @interval + 1 { @is_sound(segment, to) }
}

pub spec fn Saved.values_in(self, segment: Int) -> [u64] {
  values_of(@bytes_of(segment) else [], @count_of(segment), @distances)
}

pub spec fn Saved.value(self, at: Int) -> u64 {
  @values_in(at / @interval).get(at % @interval) else 0
}

pub spec fn Saved.values(self) -> [u64] {
  opaque

  claim result.size == @size
  claim every at in 0..@size { result[at] == @value(at) }

  range_list(0, @size).map(at => @value(at))
}

// Takes a saved stream apart, or returns none if its header is damaged or its size is wrong.
pub spec fn parse(bytes: [u8]) -> Saved? {
  opaque

  if bytes.size < 25 or bytes[..3] != ['T', 'F', 'S'] or bytes[3] is not (1 | 2) { return none }
  size = Int(bytes.load_le64(4))
  blocks_size = Int(bytes.load_le64(12))
  interval = Int(bytes.load_le32(20))
  count = Int(bytes[24])
  if interval == 0 or count > 127 or size > 1 << 56 or size > 256 * blocks_size { return none }

  is_checked = bytes[3] == 2
  fields_end = 25 + 4 * count
  index_at = fields_end + if is_checked { 4 } else { 0 }
  index_end = index_at + 8 * size.ceil_div(interval)
  blocks_at = index_end + if is_checked { 4 * size.ceil_div(interval) } else { 0 }
  if bytes.size != blocks_at + blocks_size { return none }
  if any n in 0..count { distance_at(bytes, n) == 0 } { return none }

  header = header_checksum(bytes[..fields_end])
  if is_checked and bytes.load_le32(fields_end) != header { return none }

  saved = Saved {
    distances: range_list(0, count).map(n => distance_at(bytes, n)),
    interval,
    size,
    index: bytes[index_at..index_end],
    checksums: if is_checked {
      Checksums { header, segments: bytes[index_end..blocks_at] }
    } else {
      none
    },
    blocks: bytes[blocks_at..],
  }

  if not is_checked and is_relabeled(bytes, saved) { none } else { saved }
}

// Whether bytes that have these parts in version 1 are taken for damaged ones of version 2.
pub spec fn is_relabeled(bytes: [u8], saved: Saved) -> Bool {
  opaque

  claim if result { saved.index.size <= 8 }

  // Every save that this package wrote in version 1 is like this.
  claim if saved.start_of(0) == 0 and saved.can_read(0, saved.size) { not result }

  fields = bytes.first_items(saved.fields_end())
  found = bytes.le32(saved.fields_end()) else return false
  shorter = saved.blocks.size - 4 - saved.index.size / 2
  saved.index.size <= 8
    and (found == checksum_in_version_2(fields, saved.blocks.size)
      or found == checksum_in_version_2(fields, shorter))
    and not (saved.start_of(0) == 0
      and (saved.blocks.first() != 0 or saved.can_read(0, saved.size)))
}

pub spec fn checksum_in_version_2(fields: [u8], blocks_size: Int) -> u32 {
  require fields.size >= 20

  header_checksum(
    fields[..3] + [2] + fields[4..12] + u64.wrap(blocks_size).le_bytes() + fields[20..]
  )
}

pub spec fn distance_at(bytes: [u8], place: Int) -> Int { Int(bytes.le32(25 + 4 * place) else 0) }
