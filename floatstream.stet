// Stores long series of slowly changing doubles, such as a monitoring program's readings.
//
// Each reading is XORed with an earlier one, and the zero bytes at both ends of the result are left
// out. Every block of 256 readings tries several distances back, and takes whichever is smallest.
//
// Stet's F64 has only one NaN. To keep each NaN's own pattern, use the calls that end in `_bits`.

pub module

must only panic explicitly

import ./codec/block { max_distances }
import ./codec/saved { Header }
import ./codec/segments { Segments }
import ./codec/survey { block_size }
import ./codec/window

pub type Distance = window.Distance
pub type RestartInterval = segments.RestartInterval
pub type Damaged = saved.Damaged

pub data Options {
  // How far back to look for a prediction. Each one takes some time to try. The defaults are the
  // last two readings, and a day ago for readings that come every hour, five minutes or minute.
  distances: List<Distance> = [1, 2, 24, 288, 1440],

  // How many readings lie between restart points. A read starts decoding at the last one before its
  // range. No prediction reaches back past one, so make this several times the longest distance.
  restart_interval: RestartInterval = 16_384,
} where distances.size <= max_distances

// The range `from..to` is backwards, or isn't inside a stream of this size.
pub data OutOfRange { from: Int, to: Int, size: Size }

OutOfRange is Shown {
  fn text(self) -> Text {
    "{@from}..{@to} isn't a range in a stream of {@size} readings"
  }
}

// A series that can be appended to and read.
pub type Stream {
  pub readonly options: Options,
  pub readonly size: Size = 0,

  // The finished blocks, and where each segment of them begins.
  blocks: List<u8> = [],
  index: List<u8> = [],

  // The newest readings since the last restart point. Those from `block_start` on aren't encoded
  // yet, and their block is full at `block_end`. The earlier ones are kept to predict from.
  recent: List<u64> = [],
  block_start: Size = 0,
  block_end: Size,
}
  claim @block_start <= @recent.size <= @block_end and @recent.size <= @size
  claim @block_start < @block_end <= @block_start + block_size

pub fn Stream.new(take options: Options = Options {}) -> Stream {
  block_end = min(block_size, options.restart_interval)
  Stream { options, block_end }
}

// Loads what `to_bytes` returned, to append more. This checks that every segment can be decoded.
pub fn Stream.from_bytes(bytes: [u8]) -> Stream fails Damaged {
  reader = Reader.open(bytes)
  interval = reader.options.restart_interval
  last_restart = reader.size - reader.size % interval
  reader.scan(0, last_restart, _ => {})

  // Whole segments are kept as they are. The rest is appended again, which restores its history.
  var rest = List<u64>()
  reader.scan(last_restart, reader.size, run => rest.extend(run))
  (index, blocks) =
    reader.segments().first(reader.size / interval) else panic("the scans have checked the index")

  var stream = Stream.new(reader.options)
  stream.size = last_restart
  stream.index = index
  stream.blocks = blocks
  stream.extend_bits(rest)
  stream
}

pub fn Stream.append(edit self, reading: F64) { @append_bits(reading.bits()) }

pub fn Stream.append_bits(edit self, reading: u64) {
  if @recent.size == @block_end { @finish_block() }
  @recent.push(reading)
  @size += 1
}

pub fn Stream.extend(edit self, readings: [F64]) {
  var bits = [u64(0); block_size]
  for chunk in readings.chunks(block_size) {
    to_bits(chunk, edit bits[..chunk.size])
    @extend_bits(bits[..chunk.size])
  }
}

pub fn Stream.extend_bits(edit self, readings: [u64]) {
  var at: Size = 0
  while at < readings.size {
    if @recent.size == @block_end { @finish_block() }
    count = min(@block_end - @recent.size, readings.size - at)
    @recent.extend(readings[at..at + count])
    @size = Size.of(@size + count) else panic("a stream has at most 2^56 readings")
    at += count
  }
}

// Returns the readings at `from` and after it, up to but not including `to`.
pub fn Stream.read(self, from: Int, to: Int) -> List<F64> fails OutOfRange {
  claim succeeds == (0 <= from <= to <= @size)

  var readings = list_for<F64>(from, to, @size)
  @scan(from, to, run => push_floats(run, edit readings))
  readings
}

pub fn Stream.read_bits(self, from: Int, to: Int) -> List<u64> fails OutOfRange {
  claim succeeds == (0 <= from <= to <= @size)

  var readings = list_for<u64>(from, to, @size)
  @scan(from, to, run => readings.extend(run))
  readings
}

// Returns the whole stream as bytes, for a Reader or `from_bytes`.
pub fn Stream.to_bytes(self) -> List<u8> {
  var last_offset = List<u8>(), last_block = List<u8>()
  if @block_start < @recent.size {
    if @is_restart(@encoded_count()) { last_offset.put_le_i64(@blocks.size) }
    block.encode(@recent, @block_start, @options.distances, edit last_block)
  }

  header = Header {
    size: @size,
    blocks_size: @blocks.size + last_block.size,
    restart_interval: @options.restart_interval,
    distances: @options.distances,
  }

  concat([header.to_bytes(), @index, last_offset, @blocks, last_block])
}

fn Stream.is_restart(self, position: Size) -> Bool { position % @options.restart_interval == 0 }

// Returns how many readings are in finished blocks.
fn Stream.encoded_count(self) -> Size { @size - (@recent.size - @block_start) }

// Encodes the full block at the end of `recent`, and begins the next.
fn Stream.finish_block(edit self) {
  require @recent.size == @block_end

  claim @recent.size < @block_end

  if @is_restart(@encoded_count()) { @index.put_le_i64(@blocks.size) }
  block.encode(@recent, @block_start, @options.distances, edit @blocks)

  reach = @options.distances.max() else 0
  if @is_restart(@size) {
    @recent.clear()
  } else if @recent.size >= 2 * reach {
    // Waiting until half can go means that each reading is moved only once, on average.
    @recent.remove_range(0, @recent.size - reach)
  }

  until_restart = @options.restart_interval - @size % @options.restart_interval
  @block_start = @recent.size
  @block_end = @block_start + min(block_size, until_restart)
}

// Calls `visit` with the readings in a range, in runs. The newest need no decoding.
fn Stream.scan(self, from: Size, to: Size, visit: fn([u64])) {
  require from <= to <= @size

  first_recent = @size - @recent.size
  if from < first_recent {
    finished = Segments {
      distances: @options.distances,
      restart_interval: @options.restart_interval,
      size: @encoded_count(),
      index: @index,
      blocks: @blocks,
    }

    finished.scan(from, min(to, first_recent), visit) catch _ {
      panic("a stream's own blocks can be decoded")
    }
  }

  if to > first_recent {
    visit(@recent[max(from - first_recent, 0)..to - first_recent])
  }
}

// Reads ranges from a saved stream, without copying its bytes.
pub type Reader {
  pub readonly options: Options,
  pub readonly size: Size,
  index: [u8],
  blocks: [u8],
}

// This looks only at the header. Damage in a segment is found by the reads that reach it.
pub fn Reader.open(bytes: [u8]) -> Reader fails Damaged {
  claim never panics
  claim terminates

  (header, index, blocks) = saved.split(bytes)
  options = Options { distances: header.distances, restart_interval: header.restart_interval }
  Reader { options, size: header.size, index, blocks }
}

// Returns the readings at `from` and after it, up to but not including `to`.
pub fn Reader.read(self, from: Int, to: Int) -> List<F64> fails OutOfRange | Damaged {
  tested claim never panics
  claim terminates
  claim (fails OutOfRange) == not (0 <= from <= to <= @size)

  var readings = list_for<F64>(from, to, @size)
  @scan(from, to, run => push_floats(run, edit readings))
  readings
}

pub fn Reader.read_bits(self, from: Int, to: Int) -> List<u64> fails OutOfRange | Damaged {
  tested claim never panics
  claim terminates
  claim (fails OutOfRange) == not (0 <= from <= to <= @size)

  var readings = list_for<u64>(from, to, @size)
  @scan(from, to, run => readings.extend(run))
  readings
}

fn Reader.scan(self, from: Size, to: Size, visit: fn([u64])) fails Damaged {
  require from <= to <= @size

  @segments().scan(from, to, visit) catch e { fail :bad_segment(e.restart) }
}

fn Reader.segments(self) -> Segments {
  Segments {
    distances: @options.distances,
    restart_interval: @options.restart_interval,
    size: @size,
    index: @index,
    blocks: @blocks,
  }
}

// Checks a range, and returns an empty list with room for it.
fn list_for<T: Owned>(from: Int, to: Int, size: Size) -> List<T> fails OutOfRange {
  claim succeeds == (0 <= from <= to <= size)

  if not (0 <= from <= to <= size) { fail OutOfRange { from, to, size } }
  var list = List<T>()
  list.reserve_exact(to - from)
  list
}

simd fn to_bits(readings: [F64], edit bits: [u64]) {
  require bits.size == readings.size

  for i, reading in readings { bits[i] = reading.bits() }
}

simd fn push_floats(readings: [u64], edit out: List<F64>) {
  for reading in readings { out.push(F64.from_bits(reading)) }
}
