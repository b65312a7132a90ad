// What an update's bytes mean, for claims to refer to. It calls none of the package's code.

import crc
import ./format
import ./meaning
import ./series { Series }

pub spec fn options_checksum(interval: Int, distances: [Int]) -> u32 {
  last = distances.last() else return crc.crc32_of(0, u32.wrap(interval).le_bytes())
  before = options_checksum(interval, distances[..distances.size - 1])
  crc.crc32_of(before, u32.wrap(last).le_bytes())
}

// Returns the bytes of the readings that an update from this position has to follow.
pub spec fn context(readings: [u64], position: Int) -> [u8] {
  require 0 <= position <= readings.size

  format.words(readings[max(position - 256, 0)..position])
}

pub spec fn body_checksum(header: u32, context_bytes: [u8], body: [u8]) -> u32 {
  crc.crc32_of(crc.crc32_of(header, context_bytes), body)
}

// Whether the bytes begin with a sound header, for a stream whose options have this checksum.
pub spec fn has_header(bytes: [u8], options: u32) -> Bool {
  bytes.size >= 24 and bytes.load_le32(16) == crc.crc32_of(options, bytes[..16])
}

pub spec fn raw_values(body: [u8]) -> [u64] {
  opaque

  claim result.size == body.size / 8
  claim every i in 0..result.size { result[i] == body.load_le64(8 * i) }

  range_list(0, body.size / 8).map(i => body.load_le64(8 * i))
}

// Returns a body's readings, or none if it can't be a body for a stream with this one's options.
pub spec fn body_values(stream: Series, is_raw: Bool, body: [u8]) -> [u64]? {
  if is_raw {
    return if body.size % 8 == 0 { raw_values(body) } else { none }
  }

  parts = try meaning.parse(body)
  is_sound = parts.distances == stream.distances
    and parts.interval == stream.interval
    and parts.can_read(0, parts.size)
  if is_sound { parts.values() } else { none }
}

// Whether the bytes are an update that has all of this stream's readings from `position` on.
pub spec fn is_update(bytes: [u8], stream: Series, position: Int) -> Bool {
  0 <= position <= stream.readings.size
    and has_header(bytes, options_checksum(stream.interval, stream.distances))
    and bytes.load_le64(0) == position
    and bytes.load_le64(8) / 2 == bytes.size - 24
    and bytes.load_le32(20)
      == body_checksum(bytes.load_le32(16), context(stream.readings, position), bytes[24..])
    and body_values(stream, bytes.load_le64(8) % 2 == 0, bytes[24..]) == stream.readings[position..]
}

// Returns how many bytes the format gives a whole save of the series.
pub spec fn saved_size(stream: Series) -> Int {
  29
    + 4 * stream.distances.size
    + 12 * stream.readings.size.ceil_div(stream.interval)
    + stream.blocks(stream.block_count()).size
}

pub proof fn has_saved_size(stream: Series, bytes: [u8]) {
  require meaning.parse(bytes) is some(parts) and parts.is_guarded() and stream.is_saved_as(parts)
  claim bytes.size == saved_size(stream)

  if meaning.parse(bytes) is some(found) { meaning.has_layout(bytes, found) }
}

pub proof fn words_read_back(values: [u64]) {
  claim raw_values(format.words(values)) == values

  prove every i in 0..values.size { format.words(values).load_le64(8 * i) == values[i] } by {
    format.word_reads_back(values, format.words(values), 0, i)
  }
}
