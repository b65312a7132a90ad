// The bytes of an update, which has a stream's readings from some position to its end. Numbers have
// their lowest byte first.
//
//   8 bytes    the position of its first reading
//   8 bytes    2n if its body is n bytes of raw readings, or 2n + 1 if it's a whole save of n bytes
//   4 bytes    the header's checksum
//   4 bytes    the body's checksum
//   n bytes    the body
//
// A raw reading takes 8 bytes. A whole save has the stream's options and just the update's
// readings, and is used only if it's smaller.
//
// Each checksum is a CRC-32, and also covers what a log has to have already for the update to
// belong. The header's covers the stream's restart interval and distances, in 4 bytes each, and
// then the update's first 16 bytes. So a damaged size can't pass for an update that's cut short.
// The body's covers those same bytes, then the context, and then the body. The context is the 256
// readings before the position, or all of them if there are fewer, in 8 bytes each.

import crc
import ./replay
import ./segments { RestartInterval }
import ./window { Distance }

pub const context_size = 256

const fields_size = 16
const header_size = 24

// How a log ends: with every byte used, partway through an update, or at an update that's damaged
// or doesn't belong.
pub type Ending = complete | cut_short | untrusted

pub data Update { position: Size, is_raw: Bool, body: [u8] }

// An importer's check that recovery ends goes by this range, and not by any claim.
pub type UpdateSize = Int where header_size <= it <= 1 << 57

pub fn Update.size(self) -> UpdateSize { header_size + @body.size }

// Returns where the context begins, for an update from this position.
pub inline fn context_start(position: Size) -> Size { max(position - context_size, 0) }

// Returns the checksum that each header's carries on from.
pub fn options_checksum(restart_interval: RestartInterval, distances: [Distance]) -> u32 {
  claim result == replay.options_checksum(restart_interval, distances)

  var checksum = crc.crc32(0, u32(restart_interval).le_bytes())
  for distance in distances { checksum = crc.crc32(checksum, u32(distance).le_bytes()) }

  checksum
}

pub fn Update.to_bytes(self, options: u32, context: [u8]) -> List<u8> {
  claim replay.has_header(result, options) and result[header_size..] == @body
  claim result.load_le64(0) == @position
    and result.load_le64(8) == 2 * @body.size + Int(not @is_raw)
  claim result.load_le32(20) == replay.body_checksum(result.load_le32(16), context, @body)

  var out = List<u8>()
  out.reserve_exact(@size())
  out.put_le_i64(@position)
  out.put_le_i64(2 * @body.size + Int(not @is_raw))
  checksum = crc.crc32(options, out)
  out.put_le32(checksum)
  out.put_le32(body_checksum(checksum, context, @body))
  out.extend(@body)
  out
}

// Returns the update that begins these bytes, if its header suits a stream with these options and
// this many readings. Its body is left for `is_intact` to check.
pub fn find(bytes: [u8], options: u32, readings: Size) -> Update fails Ending {
  if bytes.size < header_size { fail :cut_short }
  if bytes.load_le32(fields_size) != crc.crc32(options, bytes[..fields_size]) { fail :untrusted }

  (position, tag) = (bytes.load_le64(0), bytes.load_le64(8))
  if position > readings { fail :untrusted }
  body_size = Int(tag / 2)
  if body_size > bytes.size - header_size { fail :cut_short }

  body = bytes[header_size..header_size + body_size]
  Update { position: Size(position), is_raw: tag % 2 == 0, body }
}

// Whether the body has its checksum, given the bytes that the update was found in.
pub fn Update.is_intact(self, bytes: [u8], context: [u8]) -> Bool {
  require bytes.size >= header_size

  bytes.load_le32(fields_size + 4) == body_checksum(bytes.load_le32(fields_size), context, @body)
}

fn body_checksum(header: u32, context: [u8], body: [u8]) -> u32 {
  crc.crc32(crc.crc32(header, context), body)
}
