// Stores long series of slowly changing doubles, such as a monitoring program's readings.
//
// Each reading is XORed with an earlier one, and the zero bytes at both ends of the result are left
// out. Every block of 256 readings tries several distances back, and takes whichever is smallest.
//
// Stet's F64 has only one NaN. To keep each NaN's own pattern, use the calls that end in `_bits`.
//
// This file has the Stream and its public calls. Those for logs are in logs.stet, and the Reader is
// in reader.stet. appending.stet, scanning.stet and rereading.stet are private.

pub module

must only panic explicitly

import ./codec/block { max_distances }
import ./codec/format
import ./codec/meaning { Saved }
import ./codec/pages { too_large }
import ./codec/reading { Reading, patterns }
import ./codec/replay
import ./codec/saved { Header }
import ./codec/segments { Sections, Segments }
import ./codec/series { Blocks, Series }
import ./codec/sinks { Bits, Doubles, History, Sink, Words, are_doubles }
import ./codec/store { Cursor, Store, has_index }
import ./codec/survey { block_size }
import ./codec/update as updates { Update, context_size }
import ./codec/window as windows { Window, reach_of }

part appending, scanning, reader, logs, rereading, proofs/floatstream

pub type Distance = windows.Distance
pub type RestartInterval = segments.RestartInterval
pub type Damaged = saved.Damaged
pub type Ending = updates.Ending

pub data Options {
  // How far back to look for a prediction. Each one takes some time to try. The defaults are the
  // last two readings, and a day ago for readings that come every hour, five minutes or minute.
  distances: List<Distance> = [1, 2, 24, 288, 1440],

  // How many readings lie between restart points. A Reader starts at the last one before its range.
  // No prediction reaches back past one, so make this several times the longest distance.
  restart_interval: RestartInterval = 16_384,
} where distances.size <= max_distances

// The range `from..to` is backwards, or isn't inside a stream of this size.
pub data OutOfRange { from: Int, to: Int, size: Size }

OutOfRange is Shown {
  fn text(self) -> Text {
    "{@from}..{@to} isn't a range in a stream of {@size} readings"
  }
}

// The stream already has as many distances as the format allows.
pub data TooManyDistances {}

TooManyDistances is Shown {
  fn text(self) -> Text { "a stream can't have more than {max_distances} distances" }
}

// A series that can be appended to and read.
//
// Its size matters to a list of them. It's 448 bytes, and at 512, which makes streams compete for
// the same few places in the cache, appending to 2,000 in turn took 8% longer.
pub type Stream {
  pub readonly options: Options,
  pub readonly size: Size = 0,

  // The newest readings are in the stage, each at its position modulo the stage's size. They move
  // to the window after there are `flush_at`, which is the end of the stage or of the block.
  flush_at: Int,
  stage: [u64; stage_size] = [0; stage_size],

  // The unfinished block: where it begins, how many readings it will have, and how many of those
  // are in the window. The window may have just the block, and then gets its history from the
  // finished blocks when that's needed.
  block_start: Size = 0,
  window: Window? = none,
  block_length: u16,
  in_window: u16 = 0,

  // Every reading that has been added, for claims to refer to. It fits in the padding here.
  pub readonly readings: ProofOnly<List<u64>>,

  finished: Store,

  // The last readings of the finished blocks. Most streams keep none, and a box is small.
  newest: Box<List<u64>>? = none,
}
  claim @in_window <= @block_length and 1 <= @block_length <= block_size
  claim @block_start + @in_window <= @size <= @flush_at
  claim @flush_at == next_flush(@block_start + @in_window, @block_start + @block_length)
  claim @readings.size == @size
    and @finished.has_options(@options.distances, @options.restart_interval)
  claim @block_length
    == min(block_size, @options.restart_interval - @block_start % @options.restart_interval)

  // Each reading is in the finished blocks, the window or the stage.
  claim @finished.blocks.series.readings == @readings[..@block_start]
  claim @in_window == 0
    or (@window is some(window)
      and window.block()[..@in_window] == @readings[@block_start..@block_start + @in_window])
  claim every at in @block_start + @in_window..@size { @stage[at % stage_size] == @readings[at] }
  claim if @window is some(window) and window.reach > 0 {
    has_history_for(window, @finished, @options)
  }

  claim if @newest is some(newest) {
    newest.size <= @block_start
      and newest.value == @readings[@block_start - newest.size..@block_start]
  }

  claim every method except [add_distance] {
    @options == old @options and @is_exact() == (old self).is_exact()
  }

spec fn has_history_for(window: Window, finished: Store, options: Options) -> Bool {
  windows.is_enough(window.reach, options.distances, options.restart_interval)
    and window.follows(finished.past())
}

// Whether its blocks are the very ones that the format gives its readings. That's so unless it was
// loaded from other bytes, such as damaged ones.
internal spec fn Stream.is_exact(self) -> Bool { @finished.blocks.is_exact() }

pub fn Stream.new(take options: Options = Options {}) -> Stream {
  claim never panics
  claim terminates
  claim result.readings.is_empty() and result.options == options and result.is_exact()

  spec empty = Blocks {
    series: Series {
      readings: [],
      distances: options.distances,
      interval: options.restart_interval,
    },
    bytes: [],
    offsets: [],
  }

  finished = Store.of([], [], proof_only(empty))
  Stream.after(finished, 0, options)
}

// Returns a stream that has the `size` readings of some whole segments.
fn Stream.after(take finished: Store, size: Size, take options: Options) -> Stream {
  proved require finished.has_options(options.distances, options.restart_interval)
  proved require size == finished.blocks.series.readings.size, size % options.restart_interval == 0

  claim result.options == options
    and result.finished.blocks == finished.blocks
    and result.size == size

  length = min(block_size, options.restart_interval)
  readings: ProofOnly<List<u64>> = proof_only(finished.blocks.series.readings)
  Stream {
    options,
    size,
    flush_at: next_flush(size, size + length),
    block_start: size,
    block_length: u16(length),
    finished,
    readings,
  }
}

// Loads what `to_bytes` returned, to append more. This checks every segment.
pub fn Stream.from_bytes(bytes: [u8]) -> Stream fails Damaged {
  claim never panics except [too_large]
  claim terminates
  claim succeeds == (meaning.parse(bytes) is some(parts) and parts.can_read(0, parts.size))
  claim if succeeds and meaning.parse(bytes) is some(parts) {
    result.series() == series.of(parts)
      and (result.is_exact() or not series.of(parts).is_saved_as(parts))
  }

  reader = Reader.open(bytes)
  interval = reader.options.restart_interval
  last_restart = reader.size - reader.size % interval

  // Whole segments are kept as they are. The rest is appended again.
  (blocks, marks) = reader.segments().whole() catch e { fail :bad_segment(e.restart) }

  spec whole = series.whole(reader.saved(), segments.offsets(marks))
  proof loads(reader.saved(), segments.offsets(marks))
  finished = Store.of(blocks, marks, proof_only(whole))
  var stream = Stream.after(finished, last_restart, reader.options)
  reader.scan(last_restart, reader.size, edit stream)
  stream.shrink()
  stream
}

Stream is Sink {
  Settings = (Options, Bool)
  spec fn settings(self) -> (Options, Bool) { (@options, @is_exact()) }
  spec fn taken(self) -> [u64] { @readings }

  fn put(edit self, run: [u64]) { @extend_bits(run) }
}

pub inline fn Stream.append(edit self, reading: F64) {
  claim never panics except [too_large]
  claim terminates
  claim @readings == old @readings + [reading.bits()]

  @append_bits(reading.bits())
}

pub inline fn Stream.append_bits(edit self, reading: u64) {
  claim never panics except [too_large]
  claim terminates
  claim @readings == old @readings + [reading]

  if @size == @flush_at { @flush() }
  @stage[@size % stage_size] = reading
  @size = Size.of(@size + 1) else too_large()
  @readings = proof_only(@readings + [reading])
}

pub fn Stream.extend(edit self, readings: [F64]) {
  claim never panics except [too_large]
  claim terminates
  claim @readings == old @readings + readings.map(reading => reading.bits())

  @add(readings)
}

pub fn Stream.extend_bits(edit self, readings: [u64]) {
  claim never panics except [too_large]
  claim terminates
  claim @readings == old @readings + readings

  @add(readings)
}

// Adds a distance at the end of the stream's list, unless it's there already. That encodes all its
// readings again.
//
// If the stream has a log, replace that with a whole save before the next update. The old log has
// other options, so recovery wouldn't trust any update that's added to it.
pub fn Stream.add_distance(edit self, distance: Distance) fails TooManyDistances {
  spec before = old @options
  spec is_new = not before.distances.has(distance)

  claim never panics except [too_large]
  claim terminates
  claim fails == (is_new and before.distances.size == 127)
  claim @readings == old @readings and @options.restart_interval == before.restart_interval
  claim if succeeds and is_new {
    @options.distances == before.distances + [distance] and @is_exact()
  } else {
    identical(self, old self)
  }

  if @options.distances.has(distance) { return }
  if @options.distances.size == max_distances { fail TooManyDistances {} }

  // The old blocks would still read the same. But some might no longer be the smallest, and loading
  // encodes the last segment again, so a stream would differ from one that's loaded from its save.
  var wider = Stream.new(Options { ..@options, distances: @options.distances + [distance] })
  @scan(0, @size, edit wider)
  wider.shrink()
  self = wider
}

// Returns the readings at `from` and after it, up to but not including `to`.
pub fn Stream.read(self, from: Int, to: Int) -> List<F64> fails OutOfRange {
  claim never panics
  claim terminates
  claim succeeds == (0 <= from <= to <= @size)
  claim if succeeds { are_doubles(result, @readings[from..to]) }

  var doubles = Doubles.new(list_for<F64>(from, to, @size))
  @scan(from, to, edit doubles)
  doubles.finish()
}

pub fn Stream.read_bits(self, from: Int, to: Int) -> List<u64> fails OutOfRange {
  claim never panics
  claim terminates
  claim succeeds == (0 <= from <= to <= @size)
  claim if succeeds { result == @readings[from..to] }

  var bits = Bits { list: list_for<u64>(from, to, @size) }
  @scan(from, to, edit bits)
  take bits.list
}

// Returns the whole stream as bytes with checksums, for a Reader or `from_bytes`.
pub fn Stream.to_bytes(self) -> List<u8> {
  claim never panics except [too_large]
  claim terminates
  claim meaning.parse(result) is some(parts)
    and parts.is_guarded()
    and parts.can_read(0, parts.size)
    and series.of(parts) == @series()
    and (@series().is_saved_as(parts) or not @is_exact())

  // Blocks that were loaded may be longer than the format's own, but they're never shorter.
  claim result.size >= replay.saved_size(@series())

  var buffer = [u8(0); block.buffer_size], used: Size = 0
  if @block_start < @size {
    window = @complete_window()
    used = block.encode(window, @size - @block_start, @options.distances, edit buffer)
    proof encodes(window, @finished, @options, @readings[@block_start..])
  }

  proof @has_blocks()

  last_block = buffer[..used]
  header = Header {
    size: @size,
    blocks_size: Size.of(@finished.byte_count() + used) else too_large(),
    restart_interval: @options.restart_interval,
    distances: @options.distances,
  }

  var bytes = header.to_bytes()
  spec head = bytes
  layout = header.layout()
  bytes.reserve_exact(layout.end - layout.index_at)
  @finished.write_index(header.restart_interval, edit bytes)
  spec finished_index = bytes
  if @block_start < @size and @is_restart(@block_start) { bytes.put_le_i64(@finished.byte_count()) }
  proof @completes_index(head, finished_index, bytes)
  spec indexed = bytes
  bytes.grow_by(layout.blocks_at - layout.checksums_at, 0)
  @finished.write_blocks(edit bytes)
  bytes.extend(last_block)
  proof @is_laid_out(header, head, indexed, bytes)
  header.write_checksums(edit bytes)
  proof @is_saved(header, bytes)
  bytes
}

// Checks a range, and returns an empty list with room for it.
fn list_for<T: Owned>(from: Int, to: Int, size: Size) -> List<T> fails OutOfRange {
  claim succeeds == (0 <= from <= to <= size)
  claim if succeeds { result.is_empty() }

  if not (0 <= from <= to <= size) { fail OutOfRange { from, to, size } }
  var list = List<T>()
  list.reserve_exact(to - from)
  list
}
