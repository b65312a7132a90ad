// Tests of accidental damage, which leaves the checksums as they were. saved.tests has the damage
// that gets past them, and relabeled.tests has the damage that makes a save pass for version 1.

import floatstream { Damaged, Options, OutOfRange, Reader, Stream }
import /check/plain
import /check/samples
import ./helpers { counter, flipped, saved }

// Where the parts begin, in a stream that has one distance and four segments.
const index_at = 33
const checksums_at = index_at + 4 * 8
const blocks_at = checksums_at + 4 * 4

fn start_of(bytes: [u8], segment: Int) -> Int {
  if segment == 4 { bytes.size } else { blocks_at + Int(bytes.load_le64(index_at + 8 * segment)) }
}

test "the counter is saved in version 2, and comes back" {
  bytes = saved(counter())
  expect plain.old_stream(counter(), [1], 256).size == 2269
  expect bytes.size == 2269 + 4 + 4 * 4
  expect bytes[..4] == ['T', 'F', 'S', 2]
  expect Reader.open(bytes).read(0, 1000) == List.filled_by(1000, i => F64(i))
  expect Stream.from_bytes(bytes).read(0, 1000) == List.filled_by(1000, i => F64(i))
}

test "the counter has the same bytes if it's saved and loaded on the way" {
  var stream = Stream.from_bytes(saved(counter()[..600]))
  stream.extend_bits(counter()[600..])
  expect stream.to_bytes() == saved(counter())
}

// Returns the first segment that damage to this byte costs.
fn first_lost(bytes: [u8], at: Int) -> Int {
  if at < checksums_at { return max((at - index_at) / 8 - 1, 0) }
  if at < blocks_at { return (at - checksums_at) / 4 }
  [1, 2, 3].count(segment => start_of(bytes, segment) <= at)
}

test "every flipped bit is refused, in the header or in the segment that it costs" {
  set_time_limit(120s)
  sound = saved(counter())
  for at in 0..sound.size {
    for bit in 0..8 {
      bytes = flipped(sound, at, bit)
      if at < index_at {
        expect Reader.open(bytes) fails Damaged(_)
        expect Stream.from_bytes(bytes) fails Damaged(_)
      } else {
        restart = 256 * first_lost(sound, at)
        expect Reader.open(bytes).read(0, 1000) fails :bad_segment(named) and named == restart
        expect Stream.from_bytes(bytes) fails :bad_segment(named) and named == restart
      }
    }
  }
}

test "damage to a segment's last byte costs that segment, and no other" {
  sound = saved(counter())
  bytes = flipped(sound, start_of(sound, 2) - 1, each(0..8))
  reader = Reader.open(bytes)
  expect reader.read_bits(0, 256) == counter()[..256]
  expect reader.read_bits(512, 1000) == counter()[512..]
  expect reader.read(0, 1000) fails :bad_segment(256)
  expect reader.read(500, 512) fails :bad_segment(256)
  expect reader.read(0, 1001) fails OutOfRange { from: 0, to: 1001, size: 1000 }
}

test "a read beside a damaged segment succeeds, and a refusal says what's wrong" {
  bytes = flipped(saved(counter()), 1000, 0)
  reader = Reader.open(bytes)
  expect reader.read(255, 256) == [255.0] and reader.read(512, 513) == [512.0]
  expect reader.read(300, 300) == []
  expect reader.read(300, 301) fails Damaged(e)
    and "{e}" == "the segment that begins at reading 256 is damaged"
  expect reader.read(301, 300) fails OutOfRange(e)
    and "{e}" == "301..300 isn't a range in a stream of 1000 readings"
}

test "a save that loses or gains a byte can't be opened or loaded" {
  var shorter = saved(counter()), longer = saved(counter())
  _ = shorter.remove(500)
  longer.insert(500, 0)
  expect Reader.open(shorter) fails :truncated
  expect Stream.from_bytes(shorter) fails :truncated
  expect "{Damaged.truncated}" == "the stream is cut short"
  expect Reader.open(longer) fails :trailing_bytes
  expect Stream.from_bytes(longer) fails :trailing_bytes
  expect "{Damaged.trailing_bytes}" == "there's more data after the stream"
}

test "damage to where a segment begins costs only it and the one before" {
  bytes = flipped(saved(counter()), index_at + 2 * 8 + each(0, 1, 7), each(0, 7))
  reader = Reader.open(bytes)
  expect reader.read_bits(0, 256) == counter()[..256]
  expect reader.read(256, 257) fails :bad_segment(256)
  expect reader.read(512, 513) fails :bad_segment(512)
  expect reader.read_bits(768, 1000) == counter()[768..]
}

test "a read doesn't notice damage before its restart point" {
  var bytes = saved(counter())
  segment = each(1, 2, 3)
  filler = each(u8(0), 0xfe)
  end = start_of(bytes, segment)
  bytes[index_at..index_at + 8 * segment].fill(filler)
  bytes[checksums_at..checksums_at + 4 * segment].fill(filler)
  bytes[blocks_at..end].fill(filler)

  reader = Reader.open(bytes)
  expect reader.read_bits(256 * segment, 1000) == counter()[256 * segment..]
  expect reader.read_bits(0, 1000) fails :bad_segment(0)
}

test "zeros in a raw block are refused" {
  values = samples.series(:noise, 1000, 1, 1)
  var bytes = saved(values, Options { distances: [], restart_interval: 256 })

  // The last two segments are a block each, of a tag and 8 bytes a reading.
  middle = bytes.size - (1 + 8 * 232) - 1024
  bytes[middle..middle + 16].fill(0)
  expect Reader.open(bytes).read_bits(512, 768) fails :bad_segment(512)
  expect Reader.open(bytes).read_bits(768, 1000) == values[768..]
}

fn size_after_overwriting(at: Int, to: [u8]) -> Int {
  var bytes = saved(counter())
  bytes[at..at + to.size].copy_from(to)
  Reader.open(bytes).size
}

test "a changed size, distance or version is refused" {
  expect size_after_overwriting(4, u64(1000).le_bytes()) == 1000
  expect size_after_overwriting(4, u64(1016).le_bytes()) fails :bad_header
  expect size_after_overwriting(25, [3]) fails :bad_header
  expect size_after_overwriting(3, [1]) fails :trailing_bytes
  expect size_after_overwriting(3, [3]) fails :unknown_version(3)
}

test "a refusal of a header says what's wrong with it" {
  expect Reader.open("hello") fails Damaged(e) and "{e}" == "these bytes aren't a float stream"
  expect size_after_overwriting(3, [3]) fails Damaged(e)
    and "{e}" == "the stream's format has the unknown version 3"
  expect size_after_overwriting(4, [0]) fails Damaged(e)
    and "{e}" == "the stream's header is impossible"

  var log = saved(counter())
  log[3] = 1
  expect Stream.recover(log) fails Damaged(e)
    and "{e}" == "version 1 has no checksums, so load and save it to begin a log"
}

test "every bit of an empty stream is guarded" {
  sound = Stream.new().to_bytes()
  expect sound.size == 49
  expect Reader.open(sound).size == 0
  for at in 0..sound.size {
    for bit in 0..8 {
      bytes = flipped(sound, at, bit)
      expect Reader.open(bytes) fails Damaged(_)
    }
  }
}

test "a segment that's copied over another is refused, even with its checksum" {
  var bytes = saved(samples.series(:noise, 1024, 1, 1))
  (first, second, end) = (start_of(bytes, 0), start_of(bytes, 1), start_of(bytes, 2))
  bytes.copy_items(first, second, end - second)
  bytes.copy_items(checksums_at, checksums_at + 4, 4)
  expect Reader.open(bytes).read(256, 257) fails :bad_segment(256)
}

test "so is a sound header that belongs to another stream" {
  var bytes = saved(counter())
  var other = plain.old_stream(counter(), [1], 256)
  other[25] = 3  // The distance.
  bytes[..index_at].copy_from(plain.Version.checked.rewrite(other)[..index_at])
  expect Reader.open(bytes).read(0, 1000) fails :bad_segment(0)
}

// Version 1 lets unused bytes come before the first segment. No checksum would cover them.
test "bytes that belong to no segment aren't saved again" {
  values = counter()[..each(0, 100, 256, 1000)]
  sound = plain.old_stream(values, [1], 256)
  count = values.size.ceil_div(256)
  old_blocks_at = 29 + 8 * count
  var bytes = concat([sound[..old_blocks_at], "gap", sound[old_blocks_at..]])
  for at in [12] + List.filled_by(count, segment => 29 + 8 * segment) {
    bytes.store_le64(at, bytes.load_le64(at) + 3)
  }

  bytes = each(plain.Version.all).rewrite(bytes)
  expect Reader.open(bytes).read_bits(0, values.size) == values
  stream = Stream.from_bytes(bytes)
  expect stream.read_bits(0, values.size) == values
  expect stream.to_bytes() == saved(values)
}
