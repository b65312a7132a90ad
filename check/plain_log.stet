// Slow updates, written from the format's description. They call none of the package's code.

import crc
import ./plain

pub data Recorded { values: List<u64>, distances: List<Int>, restart_interval: Int }

pub fn Recorded.update_from(self, position: Int) -> List<u8> {
  newest = @values[position..]
  if newest.is_empty() { return [] }

  (raw, saved) = (words(newest), plain.stream(newest, @distances, @restart_interval))
  if saved.size < raw.size { @sealed(position, false, saved) } else { @sealed(position, true, raw) }
}

// Returns an update that has this body, whatever it is, and checksums that match.
pub fn Recorded.sealed(self, position: Int, is_raw: Bool, body: [u8]) -> List<u8> {
  fields = words([u64(position), u64(2 * body.size + if is_raw { 0 } else { 1 })])
  covered = @options() + fields
  context = words(@values[..position].last_items(256))
  concat([
    fields,
    crc.crc32(0, covered).le_bytes(),
    crc.crc32(0, concat([covered, context, body])).le_bytes(),
    body,
  ])
}

fn Recorded.options(self) -> List<u8> {
  var bytes = List<u8>()
  bytes.put_le32(u32(@restart_interval))
  for distance in @distances { bytes.put_le32(u32(distance)) }
  bytes
}

fn words(values: [u64]) -> List<u8> {
  var bytes = List<u8>()
  for value in values { bytes.put_le64(value) }
  bytes
}
