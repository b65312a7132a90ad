// What updates and logs mean, for claims to refer to. It calls none of the package's code.

import crc
import ./format
import ./meaning { Saved }
import ./series { Series }
import ./update { Ending }

part proofs/replay

pub spec fn options_checksum(interval: Int, distances: [Int]) -> u32 {
  last = distances.last() else return crc.crc32_of(0, u32.wrap(interval).le_bytes())
  before = options_checksum(interval, distances[..distances.size - 1])
  crc.crc32_of(before, u32.wrap(last).le_bytes())
}

// Returns the bytes of the readings that an update from this position has to follow.
pub spec fn context(readings: [u64], position: Int) -> [u8] {
  require 0 <= position <= readings.size

  format.words(readings[max(position - 256, 0)..position])
}

pub spec fn body_checksum(header: u32, context_bytes: [u8], body: [u8]) -> u32 {
  crc.crc32_of(crc.crc32_of(header, context_bytes), body)
}

// Whether the bytes begin with a sound header, for a stream whose options have this checksum.
pub spec fn has_header(bytes: [u8], options: u32) -> Bool {
  bytes.size >= 24 and bytes.load_le32(16) == crc.crc32_of(options, bytes[..16])
}

pub spec fn raw_values(body: [u8]) -> [u64] {
  opaque

  claim result.size == body.size / 8
  claim every i in 0..result.size { result[i] == body.load_le64(8 * i) }

  range_list(0, body.size / 8).map(i => body.load_le64(8 * i))
}

// Returns a body's readings, or none if it can't be a body for a stream with this one's options.
pub spec fn body_values(stream: Series, is_raw: Bool, body: [u8]) -> [u64]? {
  if is_raw {
    return if body.size % 8 == 0 { raw_values(body) } else { none }
  }

  parts = try meaning.parse(body)
  is_sound = parts.distances == stream.distances
    and parts.interval == stream.interval
    and parts.can_read(0, parts.size)
  if is_sound { parts.values() } else { none }
}

// Whether the bytes are an update that has all of this stream's readings from `position` on.
pub spec fn is_update(bytes: [u8], stream: Series, position: Int) -> Bool {
  0 <= position <= stream.readings.size
    and has_header(bytes, options_checksum(stream.interval, stream.distances))
    and bytes.load_le64(0) == position
    and bytes.load_le64(8) / 2 == bytes.size - 24
    and bytes.load_le32(20)
      == body_checksum(bytes.load_le32(16), context(stream.readings, position), bytes[24..])
    and body_values(stream, bytes.load_le64(8) % 2 == 0, bytes[24..]) == stream.readings[position..]
}

// Returns how many bytes the format gives a whole save of the series.
pub spec fn saved_size(stream: Series) -> Int {
  29
    + 4 * stream.distances.size
    + 12 * stream.readings.size.ceil_div(stream.interval)
    + stream.blocks(stream.block_count()).size
}

// Returns the whole save at the front of a log, going by its header.
pub spec fn front(log: [u8]) -> [u8] {
  if log.size < 25 or log.load_le32(20) == 0 { return log }

  segments = Int(log.load_le64(4)).ceil_div(Int(log.load_le32(20)))
  log.first_items(29 + 4 * Int(log[24]) + 12 * segments + Int(log.load_le64(12)))
}

// Returns the parts of that save, or none if it has no checksums or can't all be read.
pub spec fn first_save(log: [u8]) -> Saved? {
  parts = try meaning.parse(front(log))
  if parts.checksums is not none and parts.can_read(0, parts.size) { parts } else { none }
}

// An update that's taken has all the stream's readings afterward, and its own size.
pub spec type Step = taken(List<u64>, Int) | refused(Ending)

// Returns what becomes of the update that begins these bytes.
pub spec fn step(stream: Series, bytes: [u8]) -> Step {
  opaque

  claim if result is :taken(readings, size) {
    24 <= size <= bytes.size and stream.readings.is_prefix_of(readings)
  }

  claim result is not :refused(:complete)

  if bytes.size < 24 { return :refused(:cut_short) }
  position = Int(bytes.load_le64(0))
  if not has_header(bytes, options_checksum(stream.interval, stream.distances))
      or position > stream.readings.size {
    return :refused(:untrusted)
  }

  size = 24 + Int(bytes.load_le64(8)) / 2
  if size > bytes.size { return :refused(:cut_short) }
  body = bytes[24..size]
  checksum = body_checksum(bytes.load_le32(16), context(stream.readings, position), body)
  if bytes.load_le32(20) != checksum { return :refused(:untrusted) }

  values = body_values(stream, bytes.load_le64(8) % 2 == 0, body) else return :refused(:untrusted)
  overlap = min(stream.readings.size - position, values.size)
  if stream.readings[position..position + overlap] != values[..overlap] {
    return :refused(:untrusted)
  }

  :taken(stream.readings + values[overlap..], size)
}

pub spec data Outcome { stream: Series, used: Int, ending: Ending }

// Returns what's recovered from a log whose first `used` bytes have given this stream.
pub spec fn rest(stream: Series, log: [u8], used: Int) -> Outcome {
  require 0 <= used <= log.size
  decreases log.size - used
  claim used <= result.used <= log.size
    and (result.ending == :complete) == (result.used == log.size)
  claim stream.readings.is_prefix_of(result.stream.readings)

  if used == log.size { return Outcome { stream, used, ending: :complete } }
  match step(stream, log[used..]) {
    :taken(readings, size) => rest(Series { ..stream, readings }, log, used + size)
    :refused(ending) => Outcome { stream, used, ending }
  }
}

// Returns what's recovered from a log, or none if it's refused.
pub spec fn recovered(log: [u8]) -> Outcome? {
  rest(series.of(try first_save(log)), log, front(log).size)
}

// Whether the log's save has the very blocks that the format gives its readings.
pub spec fn begins_exactly(log: [u8]) -> Bool {
  first_save(log) is some(parts) and series.of(parts).is_saved_as(parts)
}
