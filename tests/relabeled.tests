// Tests of saves whose version is changed from 2 to 1, so that no checksum would be looked at. A
// second change can then make the length right for version 1.

import crc
import floatstream { Damaged, Distance, Options, Reader, Stream }
import /check/plain
import /check/samples { Shape }
import ./helpers { Length, counter, read_all, saved }

const counter_header_size = 33

test "the version changed to 1 gives no readings, whichever other byte of the header changes" {
  size = each(1, 256, 700)
  var sound = saved(counter()[..size])
  sound[3] = 1
  for at in 4..counter_header_size {
    for byte in 0..256 {
      var bytes = copy sound
      bytes[at] = u8(byte)
      reader = Reader.open(bytes) catch _ { continue }
      for from in 0..reader.size by reader.options.restart_interval {
        expect reader.read(from, from + 1) fails :bad_segment(_)
      }
    }
  }
}

fn first_readings(bytes: [u8], count: Int) -> List<F64> { Reader.open(bytes).read(0, count) }

test "a save that passes for version 1 by its length is refused" {
  var bytes = saved(List.filled_by(13_861, i => (F64(i) / 100.0).bits()), Options {})
  expect (bytes.size, bytes[3], bytes[12]) == (96_010, 2, 205)
  (bytes[3], bytes[12]) = (1, 213)
  expect first_readings(bytes, 3) fails Damaged(_)
  expect Stream.from_bytes(bytes) fails Damaged(_)
}

test "so is one that's cut to that length" {
  values = List.filled_by(73_316, i => F64(i).bits())
  var bytes = saved(values, Options { distances: [1], restart_interval: 1_000_000 })
  expect (bytes.size, bytes[12]) == (169_080, 75)
  bytes[3] = 1
  if each(false, true) { bytes.truncate(bytes.size - 8) } else { bytes[12] = 83 }
  expect first_readings(bytes, 256) fails Damaged(_)
  expect Stream.from_bytes(bytes) fails Damaged(_)
}

// Most of these leave a save with just one segment.
type SegmentSize = Int where 1 <= it <= 3000

// Version 1 takes the header's checksum for where the first segment begins. A small one is rare, so
// the tests below choose it.
type SmallChecksum = u32 where it <= 2000

// Where the header's checksum is, if there are two distances.
const checksum_at = 33

// Returns the 4 bytes that have to follow these, for the whole to have this CRC-32.
fn steering(front: [u8], checksum: u32) -> u32 {
  var register = ~checksum
  for _ in 0..32 {
    register = if register >> 31 == 1 {
      ((register ^ 0xedb8_8320) <<% 1) | 1
    } else {
      register <<% 1
    }
  }

  register ^ ~crc.crc32(0, front)
}

// Returns options with which the readings' save has this checksum for its header. The second
// distance is too long to find a reading, so its length changes nothing else.
fn options_for(values: [u64], interval: SegmentSize, checksum: u32) -> Options {
  draft = saved(values, Options { distances: [1, 0xffff_ffff], restart_interval: interval })
  far = Distance(steering(draft[..checksum_at - 4], checksum))
  Options { distances: [1, far], restart_interval: interval }
}

// Damage can make the very bytes that version 1 gave the same readings, and those have to be read.
fn expect_refused(bytes: [u8], values: [u64]) {
  reader = Reader.open(bytes) catch _ { return }
  Options { distances, restart_interval } = reader.options
  if bytes == plain.old_stream(values, distances, restart_interval) { return }

  expect Stream.from_bytes(bytes) fails Damaged(_)
  for from in 0..reader.size by restart_interval {
    expect reader.read(from, from + 1) fails :bad_segment(_)
  }
}

fn expect_second_changes_refused(values: [u64], interval: SegmentSize, checksum: u32) {
  var bytes = saved(values, options_for(values, interval, checksum))
  expect bytes.load_le32(checksum_at) == checksum
  bytes[3] = 1
  for size in 0..=bytes.size { expect_refused(bytes[..size], values) }
  for at in 4..checksum_at + 4 {
    sound = bytes[at]
    for byte in 0..256 {
      bytes[at] = u8(byte)
      expect_refused(bytes, values)
    }

    bytes[at] = sound
  }
}

test "it's refused, whichever other byte of the header changes, or wherever it's cut" (
  shape: Shape,
  size: Length,
  interval: SegmentSize,
  checksum: SmallChecksum,
  seed: u64,
) {
  set_time_limit(120s)
  expect_second_changes_refused(samples.series(shape, size, 50, seed), interval, checksum)
}

test "so it is if it's empty, or its checksum points at the start of a block" {
  values = samples.series(each(Shape.constant, :steps), each(0, 1, 256, 1300), 1, 1)
  expect_second_changes_refused(values, 3000, each(0, 1, 4, 8))
}

test "a true save of version 1 is read, even if it looks like that from its first bytes" {
  values = List.filled(each(0, 1024, 2048), u64(0)) + samples.series(:steps, 300, 1, 1)
  Options { distances, restart_interval } = options_for(values, 3000, 0)
  bytes = plain.old_stream(values, distances, restart_interval)
  expect read_all(bytes) == values
  expect Stream.from_bytes(bytes).read_bits(0, values.size) == values
}

// In a save of many gigabytes, the later entries of the index can point into the blocks too.
test "an index that points too far into the blocks gives no readings from there" {
  values = List.filled(1200, 20.5.bits())
  var bytes = plain.old_stream(values, [1], 600)
  segment = each(0, 1)

  // Each zero passes for a block, and the entries from this segment's on point among them.
  padding = 10_000
  bytes.grow_by(padding, 0)
  end = bytes.load_le64(12) + u64(padding)
  bytes.store_le64(12, end)
  for entry in segment..2 {
    bytes.store_le64(29 + 8 * entry, end - u64(200 - 100 * entry))
  }

  expect Reader.open(bytes).read(600 * segment, 600 * segment + 1) fails :bad_segment(_)
}
