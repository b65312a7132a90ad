// One random trial of the package against the plain codec. Its seed chooses the options, the
// readings, how they're appended, where the stream is saved and loaded or given another distance,
// and how it's damaged.

import floatstream { Damaged, Distance, Options, Reader, Stream, TooManyDistances }
import random { Rng }
import ./plain { Version }
import ./samples

pub data Mismatch { what: Text }

// Tries a stream of up to `max_size` readings, and then that many copies of its bytes for each
// kind of damage.
pub fn run(seed: u64, max_size: Size, copies: Size) {
  var rng = random.new(seed)
  options = any_options(edit rng)
  size = rng.between(0, max_size / (1 + options.distances.size / 16))
  values = samples.mixed(size, options.distances, edit rng)
  var stream = Stream.new(options)
  add_in_pieces(values, edit stream, edit rng)

  bytes = stream.to_bytes()
  old_bytes = plain.old_stream(values, options.distances, options.restart_interval)
  check(bytes == Version.checked.rewrite(old_bytes), "the bytes")
  check(Stream.from_bytes(old_bytes).to_bytes() == bytes, "saving what was loaded from version 1")
  check_reads(stream, values, edit rng)
  check_versions(old_bytes, edit rng)
  for _ in 0..copies {
    check_versions(damaged(old_bytes, edit rng), edit rng)
    other = after_accident(bytes, edit rng)
    if other != bytes { check_accident(other, options, values, edit rng) }
  }

  check_late_distances(options, values, edit rng)
}

// Starts without the last few of the distances, and adds them between appends.
fn check_late_distances(options: Options, values: [u64], edit rng: Rng) {
  first = max(options.distances.size - rng.between(1, 3), 0)
  var stream = Stream.new(Options { ..options, distances: options.distances[..first] })
  for distance in options.distances[first..] {
    add_in_pieces(values[..rng.between(stream.size, values.size)], edit stream, edit rng)
    check_adding(distance, values[..stream.size], edit stream, edit rng)
  }

  add_in_pieces(values, edit stream, edit rng)
  check(
    stream.to_bytes() == plain.stream(values, stream.options.distances, options.restart_interval),
    "the bytes with late distances",
  )
}

// Adds a distance to a stream that has these values.
fn check_adding(distance: Distance, values: [u64], edit stream: Stream, edit rng: Rng) {
  (before, bytes) = (stream.options, stream.to_bytes())
  is_new = not before.distances.has(distance)
  is_refused = {
    stream.add_distance(distance)
    false
  } catch TooManyDistances {} {
    true
  }

  check(is_refused == (is_new and before.distances.size == 127), "refusing a distance")
  check_reads(stream, values, edit rng)

  after = stream.to_bytes()
  if is_refused or not is_new { return check(after == bytes, "a call that changes nothing") }
  expected = plain.stream(values, before.distances + [distance], before.restart_interval)
  check(after == expected and after.size <= bytes.size + 4, "the bytes with an added distance")
}

// Damage that leaves the checksums as they were is refused, and never gives other readings.
fn check_accident(bytes: [u8], options: Options, values: [u64], edit rng: Rng) {
  check(loaded(bytes) is none, "loading after an accident")
  reader = Reader.open(bytes) catch _ { return }
  check(reader.options == options and reader.size == values.size, "the header after an accident")
  check_reader(bytes, edit rng)

  (from, to) = any_range(values.size, edit rng)
  found = reader.read_bits(from, to) catch Damaged.bad_segment(_) { return }
  check(found == values[from..to], "a read after an accident")
}

// Tries bytes of version 1 as they are, and with checksums that let any damage reach the decoder.
fn check_versions(old_bytes: [u8], edit rng: Rng) {
  for version in Version.all {
    bytes = version.rewrite(old_bytes)
    if old_bytes[3] == 1 {
      check(is_opened(bytes) == is_opened(old_bytes), "a header's checksum")
    }

    if is_opened(bytes) {
      check_reader(bytes, edit rng)
      check_loading(bytes, edit rng)
    } else {
      check(loaded(bytes) is none, "loading a bad header")
    }
  }
}

pub fn check(is_right: Bool, what: Str) {
  if not is_right { fail Mismatch { what } }
}

// These favor the numbers at which the code takes another path.
pub fn any_options(edit rng: Rng) -> Options {
  count = if rng.below(50) == 0 { 127 } else { rng.below(6) }
  distances = List.filled_by(count, _ => match rng.below(8) {
    0 | 1 => rng.between(1, 2)
    2 => rng.between(3, 17)
    3 => 256 * rng.between(1, 4) + rng.between(-1, 1)
    4 => rng.between(1, 300)
    5 => rng.between(1, 1500)
    6 => rng.between(3800, 4400)
    else => [8, 9, 15, 16, 0xffff_ffff][rng.below(5)]
  })

  restart_interval = match rng.below(6) {
    0 => rng.between(1, 40)
    1 | 2 => 256 * rng.between(1, 8) + rng.between(-1, 1)
    3 | 4 => rng.between(1, 6000)
    else => [16_384, 0xffff_ffff][rng.below(2)]
  }

  Options { distances: distances.map(distance => Distance(distance)), restart_interval }
}

// Between the pieces, the stream is read, and may be saved and loaded.
pub fn add_in_pieces(values: [u64], edit stream: Stream, edit rng: Rng) {
  while stream.size < values.size {
    longest = [3, 40, 600, values.size][rng.below(4)]
    piece = values[stream.size..].first_items(rng.between(1, longest))
    doubles = piece.map(value => F64.from_bits(value))
    is_exact = doubles.map(double => double.bits()) == piece
    match rng.below(if is_exact { 4 } else { 2 }) {
      0 => stream.extend_bits(piece)
      1 => for value in piece { stream.append_bits(value) }
      2 => stream.extend(doubles)
      else => for double in doubles { stream.append(double) }
    }

    if rng.below(4) == 0 {
      bytes = stream.to_bytes()
      stream = Stream.from_bytes(bytes)
    }

    (from, to) = any_range(stream.size, edit rng)
    check(stream.read_bits(from, to) == values[from..to], "a read between appends")
  }
}

fn any_range(size: Size, edit rng: Rng) -> (Int, Int) {
  to = if rng.below(4) == 0 { size } else { rng.between(0, size) }
  longest = [2, 60, 600, size][rng.below(4)]
  (max(to - rng.between(0, longest), 0), to)
}

fn check_reads(stream: Stream, values: [u64], edit rng: Rng) {
  check(stream.size == values.size and stream.read_bits(0, values.size) == values, "a whole read")
  for _ in 0..6 {
    (from, to) = any_range(values.size, edit rng)
    check(stream.read_bits(from, to) == values[from..to], "a stream's read")
    check(identical_doubles(stream.read(from, to), values[from..to]), "a stream's doubles")
  }
}

fn identical_doubles(doubles: [F64], values: [u64]) -> Bool {
  doubles.map(double => double.bits()) == values.map(value => F64.from_bits(value).bits())
}

// A Reader refuses just the reads that the plain decoder does, and otherwise agrees with it.
fn check_reader(bytes: [u8], edit rng: Rng) {
  reader = Reader.open(bytes)
  for _ in 0..3 {
    (from, to) = any_range(reader.size, edit rng)
    expected = plain.read(bytes, from, to)
    values = reader.read_bits(from, to) catch Damaged.bad_segment(_) {
      check(expected is none, "a Reader's refusal")
      continue
    }

    check(expected == values, "a Reader's read")
    check(identical_doubles(reader.read(from, to), values), "a Reader's doubles")
  }
}

// The same goes for loading. What's loaded can be read anywhere, appended to, saved again and given
// another distance.
fn check_loading(bytes: [u8], edit rng: Rng) {
  reader = Reader.open(bytes)
  expected = plain.read(bytes, 0, reader.size)
  var stream = loaded(bytes) else return check(expected is none, "a refusal to load")
  var values = expected else fail Mismatch { what: "loading a damaged segment" }
  check_reads(stream, values, edit rng)

  values.extend(samples.mixed(rng.below(600), reader.options.distances, edit rng))
  add_in_pieces(values, edit stream, edit rng)
  check_reads(stream, values, edit rng)
  check(plain.read(stream.to_bytes(), 0, values.size) == values, "saving what was loaded")
  if rng.below(4) == 0 {
    check_adding(Distance(rng.between(1, 600)), values, edit stream, edit rng)
  }
}

fn is_opened(bytes: [u8]) -> Bool {
  _ = Reader.open(bytes) catch _ { return false }
  true
}

fn loaded(bytes: [u8]) -> Stream? {
  Stream.from_bytes(bytes) catch _ { none }
}

// Changes a byte or two, or wipes a run of them, or copies one from elsewhere in the stream.
fn after_accident(bytes: [u8], edit rng: Rng) -> List<u8> {
  if rng.below(2) == 0 { return damaged(bytes, edit rng) }

  var other = copy bytes
  length = rng.between(1, min([4, 40, 600][rng.below(3)], bytes.size))
  at = rng.below(min([200, bytes.size][rng.below(2)], bytes.size - length + 1))
  if rng.below(2) == 0 {
    other[at..at + length].fill([u8(0), 255][rng.below(2)])
  } else {
    other.copy_items(rng.between(0, bytes.size - length), at, length)
  }

  other
}

// Most of a stream is kept bytes, which can be anything. So this aims at the header and the index,
// and at the tag, bitmap and codes that begin a block.
pub fn damaged(bytes: [u8], edit rng: Rng) -> List<u8> {
  starts = plain.block_starts(bytes)
  var other = copy bytes
  for _ in 0..rng.between(1, 2) {
    block = rng.choice(starts) else 0
    near = match rng.below(6) {
      0 => rng.below(starts.first() else bytes.size)
      1 | 2 => block
      3 => block + rng.below(40)
      4 => block + rng.below(300)
      else => rng.below(bytes.size)
    }

    at = min(near, bytes.size - 1)
    match rng.below(5) {
      0 => other[at] ^= u8(1) << rng.below(8)
      1 => other[at] = u8(rng.below(256))
      2 => other[at] = [u8(0), 1, 2, 3, 58, 64, 255][rng.below(7)]
      3 => other[at] = u8.wrap(other[at] + 2 * rng.between(-2, 2))  // A tag gets another distance.
      else => other[at] = other[at].rotate_left(1)                  // A bitmap keeps its count.
    }
  }

  other
}
