// Stores long series of slowly changing doubles, such as a monitoring program's readings.
//
// Each reading is XORed with an earlier one, and the zero bytes at both ends of the result are left
// out. Every block of 256 readings tries several distances back, and takes whichever is smallest.
//
// Stet's F64 has only one NaN. To keep each NaN's own pattern, use the calls that end in `_bits`.

pub module

must only panic explicitly

import ./codec/block { max_distances }
import ./codec/meaning { Saved }
import ./codec/saved { Header }
import ./codec/segments { Segments }
import ./codec/sinks { Bits, Doubles, History, Sink, are_doubles }
import ./codec/store { Store }
import ./codec/survey { block_size }
import ./codec/window { Window, reach_of }

pub type Distance = window.Distance
pub type RestartInterval = segments.RestartInterval
pub type Damaged = saved.Damaged

pub data Options {
  // How far back to look for a prediction. Each one takes some time to try. The defaults are the
  // last two readings, and a day ago for readings that come every hour, five minutes or minute.
  distances: List<Distance> = [1, 2, 24, 288, 1440],

  // How many readings lie between restart points. A Reader starts at the last one before its range.
  // No prediction reaches back past one, so make this several times the longest distance.
  restart_interval: RestartInterval = 16_384,
} where distances.size <= max_distances

// The range `from..to` is backwards, or isn't inside a stream of this size.
pub data OutOfRange { from: Int, to: Int, size: Size }

OutOfRange is Shown {
  fn text(self) -> Text {
    "{@from}..{@to} isn't a range in a stream of {@size} readings"
  }
}

// A program with many streams appends to each in turn. A small stage inside each Stream keeps those
// appends in the cache, and on few pages of memory.
const stage_size = 32

// A series that can be appended to and read.
//
// Its size matters to a list of them. It's 448 bytes, and at 512, which makes streams compete for
// the same few places in the cache, appending to 2,000 in turn took 8% longer.
pub type Stream {
  pub readonly options: Options,
  pub readonly size: Size = 0,

  // The newest readings are in the stage, each at its position modulo the stage's size. They move
  // to the window after there are `flush_at`, which is the end of the stage or of the block.
  flush_at: Int,
  stage: [u64; stage_size] = [0; stage_size],

  // The unfinished block: where it begins, how many readings it will have, and how many of those
  // are in the window. A window with too little reach has no history, and gets that from the
  // finished blocks when it's needed.
  block_start: Size = 0,
  block_length: u16,
  in_window: u16 = 0,
  window: Window? = none,

  finished: Store = Store.new(),

  // Every reading that has been added, for claims to refer to.
  pub readonly readings: ProofOnly<List<u64>> = proof_only([]),
}
  claim @in_window <= @block_length and 1 <= @block_length <= block_size
  claim @block_start + @in_window <= @size <= @flush_at
  claim @flush_at == next_flush(@block_start + @in_window, @block_start + @block_length)

pub fn Stream.new(take options: Options = Options {}) -> Stream {
  length = min(block_size, options.restart_interval)
  Stream { options, flush_at: min(stage_size, length), block_length: u16(length) }
}

// Loads what `to_bytes` returned, to append more. This checks that every segment can be decoded.
pub fn Stream.from_bytes(bytes: [u8]) -> Stream fails Damaged {
  reader = Reader.open(bytes)
  interval = reader.options.restart_interval
  last_restart = reader.size - reader.size % interval

  // Whole segments are kept as they are. The rest is appended again.
  (blocks, marks) = reader.segments().whole() catch e { fail :bad_segment(e.restart) }

  var stream = Stream.new(reader.options)
  stream.finished = Store.of(blocks, marks)
  stream.begin_block(last_restart)
  reader.scan(last_restart, reader.size, edit stream)
  stream.shrink()
  stream
}

Stream is Sink {
  spec fn taken(self) -> [u64] { @readings }
  Settings = Options
  spec fn settings(self) -> Options { @options }

  fn put(edit self, run: [u64]) { @extend_bits(run) }
}

pub inline fn Stream.append(edit self, reading: F64) { @append_bits(reading.bits()) }

pub inline fn Stream.append_bits(edit self, reading: u64) {
  if @size == @flush_at { @flush() }
  @stage[@size % stage_size] = reading
  @size += 1
}

pub fn Stream.extend(edit self, readings: [F64]) {
  if readings.size < stage_size {
    for reading in readings { @append(reading) }
  } else {
    @fill(readings.size, (at, edit room) => to_bits(readings[at..at + room.size], edit room))
  }
}

pub fn Stream.extend_bits(edit self, readings: [u64]) {
  claim @readings == old @readings + readings and @options == old @options

  @readings = proof_only(@readings + readings)
  if readings.size < stage_size {
    for reading in readings { @append_bits(reading) }
  } else {
    @fill(readings.size, (at, edit room) => room.copy_from(readings[at..at + room.size]))
  }
}

// Returns the readings at `from` and after it, up to but not including `to`.
pub fn Stream.read(self, from: Int, to: Int) -> List<F64> fails OutOfRange {
  claim succeeds == (0 <= from <= to <= @size)

  var doubles = Doubles.new(list_for<F64>(from, to, @size))
  @scan(from, to, edit doubles)
  doubles.finish()
}

pub fn Stream.read_bits(self, from: Int, to: Int) -> List<u64> fails OutOfRange {
  claim succeeds == (0 <= from <= to <= @size)

  var bits = Bits { list: list_for<u64>(from, to, @size) }
  @scan(from, to, edit bits)
  take bits.list
}

// Returns the whole stream as bytes, for a Reader or `from_bytes`.
pub fn Stream.to_bytes(self) -> List<u8> {
  var buffer = [u8(0); block.buffer_size], used: Size = 0
  if @block_start < @size {
    used = block.encode(@complete_window(), @size - @block_start, @options.distances, edit buffer)
  }

  last_block = buffer[..used]
  header = Header {
    size: @size,
    blocks_size: Size.of(@finished.byte_count() + used) else panic("there are at most 2^56 bytes"),
    restart_interval: @options.restart_interval,
    distances: @options.distances,
  }

  var bytes = header.to_bytes()
  bytes.reserve_exact(8 * @size.ceil_div(header.restart_interval) + header.blocks_size)
  @finished.write_index(header.restart_interval, edit bytes)
  if @block_start < @size and @is_restart(@block_start) { bytes.put_le_i64(@finished.byte_count()) }
  @finished.write_blocks(edit bytes)
  bytes.extend(last_block)
  bytes
}

fn Stream.is_restart(self, position: Size) -> Bool { position % @options.restart_interval == 0 }

fn Stream.reach(self) -> window.Reach { reach_of(@options.distances, @options.restart_interval) }

// Returns how many readings have left the stage.
inline fn Stream.flushed(self) -> Int { @block_start + @in_window }

inline fn Stream.staged(self) -> [u64] {
  first = @flushed() % stage_size
  @stage[first..first + @size - @flushed()]
}

// Moves the staged readings to the window. With many streams that has left the cache by now, so
// this also asks for the parts of it that will be used next.
simd fn Stream.flush(edit self) {
  claim @size < @flush_at and @block_start + @in_window == @size

  first = @flushed() % stage_size
  if @window is none { @window = Window.new(0) }
  edit window = @window else never
  filled = @size - @block_start
  edit room = window.block()[@in_window..filled]
  if room.size == stage_size {
    for at in 0..stage_size by 8 {
      for k in 0..8 { room[at + k] = @stage[at + k] }
    }
  } else {
    room.copy_from(@stage[first..first + room.size])
  }

  window.prefetch(filled, stage_size, 0)
  window.prefetch(@in_window, stage_size, window.reach)
  if filled == @block_length {
    window.prefetch(0, block_size, 0)
    for distance in @options.distances {
      if distance >= block_size { window.prefetch(0, block_size, distance) }
    }

    @finished.prefetch_room()
  }

  @flushed_to(@size)
}

// Adds `count` readings straight to the window. `write` fills each piece of it in turn, and is told
// how many readings came before.
inline fn Stream.fill(edit self, count: Size, write: fn(Size, edit [u64])) {
  was_empty = @size == 0
  @flush()

  var at: Size = 0
  while at < count {
    first = @in_window
    if first >= @block_length { panic("a flush leaves room in the block") }
    size = min(Int(@block_length - first), count - at)
    edit window = @window else panic("a flush leaves a window")
    write(at, edit window.block()[first..Int(first) + size])
    @flushed_to(Size.of(@size + size) else panic("a stream has at most 2^56 readings"))
    at += size
  }

  // A stream that's filled in one go is often only read.
  if was_empty and count >= @options.restart_interval { @shrink() }
}

// Notes that there are `size` readings, with none left in the stage, and finishes a full block.
inline fn Stream.flushed_to(edit self, size: Size) {
  require @block_start <= size <= @block_start + @block_length

  claim @size < @flush_at and @block_start + @in_window == @size

  @size = size
  @in_window = u16(size - @block_start)
  @flush_at = next_flush(size, @block_start + @block_length)
  if @in_window == @block_length { @finish_block() }
}

inline fn next_flush(flushed: Int, block_end: Int) -> Int {
  require 0 <= flushed <= 1 << 57

  min(flushed - flushed % stage_size + stage_size, block_end)
}

fn Stream.finish_block(edit self) {
  require @in_window == @block_length

  claim @block_start == @size and @in_window == 0

  if not @has_history() { @window = @complete_window() }
  is_last = @is_restart(@size)
  edit window = @window else panic("a flush leaves a window")
  var buffer = [u8(0); block.buffer_size]
  used = block.encode(window, @block_length, @options.distances, edit buffer)
  @finished.push(buffer[..used], window.tail())
  if is_last { window.restart() } else { window.advance() }
  @begin_block(@size)
}

// Begins an empty block, after this many readings.
fn Stream.begin_block(edit self, start: Size) {
  until_restart = @options.restart_interval - start % @options.restart_interval
  @size = start
  @block_start = start
  @block_length = u16(min(block_size, until_restart))
  @in_window = 0
  @flush_at = next_flush(start, start + @block_length)
}

fn Stream.has_history(self) -> Bool { @window is some(window) and window.reach == @reach() }

// Frees the memory that's only needed to append.
fn Stream.shrink(edit self) {
  @finished.shrink()
  window = @window.take() else return
  var brief = Window.new(0)
  brief.block().copy_from(window.block())
  @window = brief
}

// Returns a window with the whole of the unfinished block, and its history.
fn Stream.complete_window(self) -> Window {
  var window = if @window is some(own) and own.reach == @reach() { copy own } else { @history() }
  if @window is some(own) { window.block().copy_from(own.block()) }
  window.block()[@in_window..@size - @block_start].copy_from(@staged())
  window
}

// Returns a window that has been through the blocks that predict the unfinished one.
fn Stream.history(self) -> Window {
  var history = History.new(@reach())
  length = min(@block_start % @options.restart_interval, Int(@reach()).round_up(block_size))
  @scan(@block_start - length, @block_start, edit history)
  history.finish()
}

// Gives the sink the readings in a range.
fn Stream.scan(self, from: Size, to: Size, edit sink: any Sink) {
  require from <= to <= @size

  // The window has the unfinished block, and the history that predicts it.
  reach = if @window is some(window) { Int(window.reach) } else { 0 }
  first_held = @block_start - min(reach, @block_start % @options.restart_interval)
  if from < min(to, first_held) {
    @finished.scan(
      @options.distances,
      @options.restart_interval,
      from,
      min(to, first_held),
      edit sink,
    )
  }

  if @window is some(window) {
    var at = max(from, first_held)
    while at < min(to, @flushed()) {
      end = min(min(to, at + block_size), if at < @block_start { @block_start } else { @flushed() })
      sink.put(
        if at < @block_start {
          window.predictions(@block_start - at)[..end - at]
        } else {
          window.block()[at - @block_start..end - @block_start]
        }
      )
      at = end
    }
  }

  if max(from, @flushed()) < to {
    sink.put(@staged()[max(from - @flushed(), 0)..to - @flushed()])
  }
}

// Reads ranges from a saved stream, without copying its bytes.
pub type Reader {
  pub readonly options: Options,
  pub readonly size: Size,
  index: [u8],
  blocks: [u8],
}
  claim @index.size == 8 * @size.ceil_div(@options.restart_interval)

// This looks only at the header. Damage in a segment is found by the reads that reach it.
pub fn Reader.open(bytes: [u8]) -> Reader fails Damaged {
  claim never panics
  claim terminates
  claim succeeds == (meaning.parse(bytes) is not none)
  claim if succeeds { meaning.parse(bytes) == result.saved() }

  (header, index, blocks) = saved.split(bytes)
  options = Options { distances: header.distances, restart_interval: header.restart_interval }
  Reader { options, size: header.size, index, blocks }
}

// Returns the readings at `from` and after it, up to but not including `to`.
pub fn Reader.read(self, from: Int, to: Int) -> List<F64> fails OutOfRange | Damaged {
  claim never panics
  claim terminates
  claim (fails OutOfRange) == not (0 <= from <= to <= @size)
  claim succeeds == (0 <= from <= to <= @size and @saved().can_read(from, to))
  claim if succeeds { are_doubles(result, @saved().values()[from..to]) }

  var doubles = Doubles.new(list_for<F64>(from, to, @size))
  @scan(from, to, edit doubles)
  doubles.finish()
}

pub fn Reader.read_bits(self, from: Int, to: Int) -> List<u64> fails OutOfRange | Damaged {
  claim never panics
  claim terminates
  claim (fails OutOfRange) == not (0 <= from <= to <= @size)
  claim succeeds == (0 <= from <= to <= @size and @saved().can_read(from, to))
  claim if succeeds { result == @saved().values()[from..to] }

  var bits = Bits { list: list_for<u64>(from, to, @size) }
  @scan(from, to, edit bits)
  take bits.list
}

fn Reader.scan(self, from: Size, to: Size, edit sink: any Sink) fails Damaged {
  require from <= to <= @size

  claim succeeds == @saved().can_read(from, to)
  claim if succeeds { sink.has_taken(old sink, @saved().values()[from..to]) }

  @segments().scan(from, to, edit sink) catch e { fail :bad_segment(e.restart) }
}

// Returns the parts of the bytes, in the terms of codec/meaning.stet.
internal spec fn Reader.saved(self) -> Saved { @segments().saved() }

fn Reader.segments(self) -> Segments {
  Segments {
    distances: @options.distances,
    restart_interval: @options.restart_interval,
    size: @size,
    index: @index,
    blocks: @blocks,
  }
}

// Checks a range, and returns an empty list with room for it.
fn list_for<T: Owned>(from: Int, to: Int, size: Size) -> List<T> fails OutOfRange {
  claim succeeds == (0 <= from <= to <= size)
  claim if succeeds { result.is_empty() }

  if not (0 <= from <= to <= size) { fail OutOfRange { from, to, size } }
  var list = List<T>()
  list.reserve_exact(to - from)
  list
}

// This goes by rows, to get a version for AVX-512.
simd fn to_bits(readings: [F64], edit bits: [u64]) {
  require bits.size == readings.size

  whole = readings.size - readings.size % 8
  for at in 0..whole by 8 {
    var row = [u64(0); 8]
    for k in 0..8 { row[k] = readings[at + k].bits() }
    for k in 0..8 { bits[at + k] = row[k] }
  }

  for i in whole..readings.size { bits[i] = readings[i].bits() }
}
