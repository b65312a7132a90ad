// Slow updates and recovery, written from their descriptions. They call none of the package's code.

import crc
import ./plain

pub data Recorded { values: List<u64>, distances: List<Int>, restart_interval: Int }

pub fn Recorded.update_from(self, position: Int) -> List<u8> {
  newest = @values[position..]
  if newest.is_empty() { return [] }

  (raw, saved) = (words(newest), plain.stream(newest, @distances, @restart_interval))
  if saved.size < raw.size { @sealed(position, false, saved) } else { @sealed(position, true, raw) }
}

// Returns an update that has this body, whatever it is, and checksums that match.
pub fn Recorded.sealed(self, position: Int, is_raw: Bool, body: [u8]) -> List<u8> {
  fields = words([u64(position), u64(2 * body.size + if is_raw { 0 } else { 1 })])
  covered = @options() + fields
  context = words(@values[..position].last_items(256))
  concat([
    fields,
    crc.crc32(0, covered).le_bytes(),
    crc.crc32(0, concat([covered, context, body])).le_bytes(),
    body,
  ])
}

pub type Ending = complete | cut_short | untrusted

// Takes the updates that follow a whole save of these readings. It returns how many of their bytes
// it used, and why it stopped.
pub fn Recorded.recover(edit self, updates: [u8]) -> (Int, Ending) {
  var used = 0
  while used < updates.size {
    rest = updates[used..]
    if rest.size < 24 { return (used, :cut_short) }
    (position, tag) = (rest.load_le64(0), rest.load_le64(8))
    if rest.load_le32(16) != crc.crc32(0, @options() + rest[..16]) or position > @values.size {
      return (used, :untrusted)
    }

    if tag / 2 > rest.size - 24 { return (used, :cut_short) }
    update = rest[..24 + Int(tag / 2)]
    @values = @after(Int(position), tag % 2 == 0, update) else return (used, :untrusted)
    used += update.size
  }

  (used, :complete)
}

// Returns all the readings once an update has been taken, or none if it can't be.
fn Recorded.after(self, position: Int, is_raw: Bool, update: [u8]) -> List<u64>? {
  body = update[24..]
  if update != @sealed(position, is_raw, body) { return none }
  theirs = @values[..position] + try if is_raw { raw_values(body) } else { saved_values(body) }
  if @values.first_items(theirs.size) != theirs.first_items(@values.size) { return none }
  if theirs.size > @values.size { theirs } else { @values }
}

fn raw_values(body: [u8]) -> List<u64>? {
  if body.size % 8 == 0 { body.chunks(8).map(word => word.load_le64(0)) } else { none }
}

// A trial only forges what comes after a whole save's header, so that has to be sound.
fn saved_values(body: [u8]) -> List<u64>? { plain.read(body, 0, Int(body.load_le64(4))) }

fn Recorded.options(self) -> List<u8> {
  var bytes = List<u8>()
  bytes.put_le32(u32(@restart_interval))
  for distance in @distances { bytes.put_le32(u32(distance)) }
  bytes
}

fn words(values: [u64]) -> List<u8> {
  var bytes = List<u8>()
  for value in values { bytes.put_le64(value) }
  bytes
}
