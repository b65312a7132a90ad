// Tests of saved streams, through the calls that a user has.

import floatstream { Damaged, Distance, Options, OutOfRange, Reader, Stream }
import sim
import tasks
import /check/plain { Version }
import /check/samples { Shape }
import ./helpers { Far, Interval, Length, Period, flipped, read_all, saved, version_1_save }

// Returns bytes of version 1. A test damages those, and then rewrites them in each version, so that
// no checksum keeps the damage from the code that's being tested.
fn saved_before(values: [u64], options: Options) -> List<u8> {
  plain.old_stream(values, options.distances, options.restart_interval)
}

// Its three segments have a trimmed, a repeated and a raw block.
const example_values: [u64] = [5, 5, 0, 0, 0x0807_0605_0403_0201]
const example_options = Options { distances: [1], restart_interval: 2 }

fn example() -> List<u8> { saved_before(example_values, example_options) }

test "the format, worked by hand" {
  // The checksums are from Python's zlib.
  expect saved(example_values, example_options) == [
    'T', 'F', 'S', 2, 5, 0, 0, 0, 0, 0, 0, 0, 14, 0, 0, 0, 0, 0, 0, 0, 2, 0, 0, 0, 1, 1, 0, 0, 0,
    0xf7, 0x7f, 0xb1, 0x2a,
    0, 0, 0, 0, 0, 0, 0, 0, 4, 0, 0, 0, 0, 0, 0, 0, 5, 0, 0, 0, 0, 0, 0, 0,
    0x67, 0x47, 0xfe, 0x80, 0xc6, 0x4f, 0xa0, 0x56, 0xaf, 0xbf, 0xda, 0x85,
    1, 0b01, 1, 5, 0, 255, 1, 2, 3, 4, 5, 6, 7, 8,
  ]

  expect example() == [
    'T', 'F', 'S', 1, 5, 0, 0, 0, 0, 0, 0, 0, 14, 0, 0, 0, 0, 0, 0, 0, 2, 0, 0, 0, 1, 1, 0, 0, 0,
    0, 0, 0, 0, 0, 0, 0, 0, 4, 0, 0, 0, 0, 0, 0, 0, 5, 0, 0, 0, 0, 0, 0, 0,
    1, 0b01, 1, 5, 0, 255, 1, 2, 3, 4, 5, 6, 7, 8,
  ]

  bytes = each(Version.all).rewrite(example())
  reader = Reader.open(bytes)
  expect reader.options == Options { distances: [1], restart_interval: 2 }
  expect reader.read_bits(0, 5) == [5, 5, 0, 0, 0x0807_0605_0403_0201]
  expect reader.read(2, 4) == [0.0, 0.0]
  expect reader.read(2, 6) fails OutOfRange { from: 2, to: 6, size: 5 }
}

test "bytes of version 1 are read, and are saved again in version 2" {
  expect Reader.open(version_1_save).read(0, 4) == [20.5, 20.5, 20.75, 21.0]

  var loaded = Stream.from_bytes(version_1_save)
  loaded.append(21.25)
  var fresh = Stream.new(Options { distances: [1], restart_interval: 256 })
  fresh.extend([20.5, 20.5, 20.75, 21.0, 21.25])
  expect loaded.to_bytes()[3] == 2
  expect loaded.to_bytes() == fresh.to_bytes()
}

test "an empty stream" {
  bytes = Stream.new().to_bytes()
  expect Reader.open(bytes).size == 0
  expect Reader.open(bytes).read(0, 0) == []
}

test "the bytes are the plain encoder's, and read back" (
  shape: Shape,
  size: Length,
  period: Period,
  interval: Interval,
  seed: u64,
  cut: u16,
) {
  values = samples.series(shape, size, period, seed)
  bytes = saved(values, Options { distances: [1, period], restart_interval: interval })
  expect bytes == plain.stream(values, [1, period], interval)

  reader = Reader.open(bytes)
  middle = cut % (size + 1)
  expect reader.read_bits(0, middle) + reader.read_bits(middle, size) == values
}

// A stream forgets old readings as it goes, which mustn't cost it a prediction.
test "so they are when a segment is many times the longest distance" {
  period = each(3, 256, 257, 700)
  values = samples.series(each(Shape.cycle, :noisy_cycle), 4000, period, 1)
  bytes = saved(values, Options { distances: [1, period], restart_interval: 3500 })
  expect bytes == plain.stream(values, [1, period], 3500)
  expect Reader.open(bytes).read_bits(0, 4000) == values
}

test "a read finds its way through any mix of predictors" (
  picks: [u8; 9],
  far: [Far; 2],
  seed: u64,
  ranges: [(u16, u16); 4],
) {
  options = Options { distances: [1, 2, far[0], far[1]], restart_interval: 1792 }
  values = samples.following(picks.map(pick => Int(options.distances[pick % 4])), seed)
  var stream = Stream.new(options)
  stream.extend_bits(values)
  bytes = stream.to_bytes()
  loaded = Stream.from_bytes(bytes)
  for (a, b) in ranges {
    from = a % values.size
    to = min(from + b % 600, values.size)
    expect Reader.open(bytes).read_bits(from, to) == values[from..to]
    expect stream.read_bits(from, to) == values[from..to]
    expect loaded.read_bits(from, to) == values[from..to]
  }
}

test "the longest distance and restart interval" {
  values = samples.series(:steps, 600, 1, 1)
  bytes = saved(values, Options { distances: [0xffff_ffff], restart_interval: 0xffff_ffff })
  expect bytes == plain.stream(values, [0xffff_ffff], 0xffff_ffff)
  expect Reader.open(bytes).read_bits(0, 600) == values
}

fn make_options(distance_count: Int, restart_interval: Int) -> Options {
  tasks.isolated(() => Options {
    distances: List.filled(distance_count, Distance(1)),
    restart_interval,
  })
}

test "options beyond the format's limits panic where they're made" {
  expect saved([], make_options(127, 0xffff_ffff)).size == 537
  (distance_count, restart_interval) = each((128, 1), (1, 0), (1, 1 << 32))
  sim.allow_panics(1)
  expect make_options(distance_count, restart_interval) fails tasks.StopReport(_)
}

fn expect_resumes(values: [u64], cut: Int, options: Options) {
  var stream = Stream.from_bytes(saved(values[..cut], options))
  expect stream.read_bits(0, stream.size) == values[..cut]
  stream.extend_bits(values[cut..])
  expect stream.to_bytes() == saved(values, options)
}

test "a stream that's saved and loaded goes on as if it hadn't been" (
  shape: Shape,
  size: Length,
  period: Period,
  interval: Interval,
  seed: u64,
  cut: u16,
) {
  options = Options { distances: [1, period], restart_interval: interval }
  expect_resumes(samples.series(shape, size, period, seed), cut % (size + 1), options)
}

test "so it does at the edge of a block or a segment" {
  options = Options { distances: [1, 100], restart_interval: 600 }
  cut = each(0, 1, 255, 256, 257, 599, 600, 601, 856, 1200)
  expect_resumes(samples.series(:noisy_cycle, 1300, 100, 1), cut, options)
}

test "a read needs nothing before its restart point" {
  values = samples.series(each(Shape.all), 2000, 100, 1)
  var bytes = saved_before(values, Options { distances: [1, 100], restart_interval: 600 })
  segment = each(1, 2, 3)

  // Wipe out the earlier segments, and their entries in the index.
  index_at = 25 + 2 * 4
  blocks_at = index_at + 4 * 8
  offset = Int(bytes.load_le64(index_at + 8 * segment))
  bytes[index_at..index_at + 8 * segment].fill(0xfe)
  bytes[blocks_at..blocks_at + offset].fill(0xfe)
  bytes = each(Version.all).rewrite(bytes)

  reader = Reader.open(bytes)
  restart = 600 * segment
  for from in [restart, restart + 150] { expect reader.read_bits(from, 2000) == values[from..] }
  expect reader.read_bits(restart - 1, 2000) fails :bad_segment(_)
  expect Stream.from_bytes(bytes) fails :bad_segment(0)
}

test "a refusal names the damaged segment, and the others can still be read" {
  values = samples.series(:steps, 2000, 1, 1)
  var bytes = saved_before(values, Options { distances: [1], restart_interval: 600 })
  segment = each(0..4)

  // Have its first block use a second distance, which the stream doesn't have.
  index_at = 25 + 4
  blocks_at = index_at + 4 * 8
  bytes[blocks_at + Int(bytes.load_le64(index_at + 8 * segment))] = 2
  bytes = each(Version.all).rewrite(bytes)

  reader = Reader.open(bytes)
  (restart, end) = (600 * segment, min(600 * segment + 600, 2000))
  expect reader.read_bits(0, 2000) fails :bad_segment(at) and at == restart
  expect Stream.from_bytes(bytes) fails :bad_segment(at) and at == restart
  expect reader.read_bits(0, restart) == values[..restart]
  expect reader.read_bits(end, 2000) == values[end..]
}

test "bytes that are cut short, or go on, are refused" {
  bytes = each(Version.all).rewrite(example())
  for size in 0..3 { expect Reader.open(bytes[..size]) fails :not_a_stream }
  for size in 3..bytes.size { expect Reader.open(bytes[..size]) fails :truncated }
  longer = bytes + [0]
  expect Reader.open(longer) fails :trailing_bytes
}

// Changes a byte of the example, and gives it checksums to match.
fn size_after_forging(version: Version, at: Int, byte: u8) -> Int {
  var bytes = example()
  bytes[at] = byte
  bytes = version.rewrite(bytes)
  Reader.open(bytes).size
}

test "an impossible header is refused" {
  version = each(Version.all)
  expect size_after_forging(version, 0, 'X') fails :not_a_stream
  expect size_after_forging(version, 3, 3) fails :unknown_version(3)
  expect size_after_forging(version, 3, 0) fails :unknown_version(0)
  expect size_after_forging(version, 6, 1) fails :bad_header  // So many can't fit in 14 bytes.
  expect size_after_forging(version, 11, 0xff) fails :bad_header
  expect size_after_forging(version, 19, 0xff) fails :bad_header
  expect size_after_forging(version, 20, 0) fails :bad_header  // The restart interval is 0.
  expect size_after_forging(version, 24, 128) fails :bad_header
  expect size_after_forging(version, 25, 0) fails :bad_header  // A distance is 0.
}

// Damage may go unnoticed, but then a Stream has to load and agree with the Reader.
fn expect_refused_or_consistent(bytes: [u8]) {
  values = read_all(bytes) catch _ {
    expect Stream.from_bytes(bytes) fails _
    return
  }

  var stream = Stream.from_bytes(bytes)
  stream.append_bits(7)
  expect stream.read_bits(0, stream.size) == values + [7]
  expect read_all(stream.to_bytes()) == values + [7]
}

test "no flipped bit causes a crash" {
  version = each(Version.all)
  for at in 0..example().size {
    for bit in 0..8 {
      expect_refused_or_consistent(version.rewrite(flipped(example(), at, bit)))
    }
  }
}

test "nor do changed bytes in a longer stream" (shape: Shape, changes: [(u16, u8); 2]) {
  values = samples.series(shape, 700, 50, 1)
  var bytes = saved_before(values, Options { distances: [1, 50], restart_interval: 400 })
  for (at, byte) in changes { bytes[at % bytes.size] = byte }
  for version in Version.all { expect_refused_or_consistent(version.rewrite(bytes)) }
}

// Running out of memory ends a program, and no claim covers that. So these tests set a limit, which
// is many times what their streams' readings take.
const little_memory = tasks.Limits { memory: 16 << 20 }

test "a damaged size doesn't make a whole read run out of memory" {
  values = samples.series(:noise, 10_000, 1, 1)
  var bytes = saved_before(values, Options { restart_interval: 0xffff_ffff })
  bytes[7] = 1
  bytes = each(Version.all).rewrite(bytes)
  expect Reader.open(bytes).size == 10_000 + (1 << 24)
  expect tasks.isolated(limits: little_memory, () => read_all(bytes)) fails Damaged.bad_segment(0)
}

type Fetch = read | read_bits | load

// Returns the readings from `from` to the end, however many the bytes say there are.
fn Fetch.rest(self, bytes: [u8], from: Int) -> List<u64> {
  reader = Reader.open(bytes)
  match self {
    :read => reader.read(from, reader.size).map(reading => reading.bits())
    :read_bits => reader.read_bits(from, reader.size)
    :load => Stream.from_bytes(bytes).read_bits(from, reader.size)
  }
}

type Share = Int where 1 <= it <= 16

test "memory goes by the readings that are there, whatever the header says" (
  shape: Shape,
  segments: Share,
  sixteenths: Share,
  far: u32,
  from: Length,
) {
  values = samples.series(:noise, 4096, 1, 1) + samples.series(shape, 4096, 50, 1)
  interval = values.size.ceil_div(segments)
  var bytes = saved_before(values, Options { distances: [1, 50], restart_interval: interval })

  // Stretch the segments and the size together, so that the header still fits the index. The size
  // can be up to 256 readings for each byte of the blocks.
  stretch = 256 * Int(bytes.load_le64(12)) / values.size * sixteenths / 16
  bytes.store_le64(4, u64(stretch * values.size))
  bytes.store_le32(20, u32(stretch * interval))
  bytes.store_le32(29, max(far, 1))  // The second distance.
  bytes = each(Version.all).rewrite(bytes)

  fetch = each(Fetch.all)
  expect tasks.isolated(
    limits: little_memory,
    () => fetch.rest(bytes, from),
  ) fails Damaged.bad_segment(0)
}
