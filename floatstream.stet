// Stores long series of slowly changing doubles, such as a monitoring program's readings.
//
// Each reading is XORed with an earlier one, and the zero bytes at both ends of the result are left
// out. Every block of 256 readings tries several distances back, and takes whichever is smallest.
//
// Stet's F64 has only one NaN. To keep each NaN's own pattern, use the calls that end in `_bits`.

pub module

must only panic explicitly

import ./codec/block { max_distances }
import ./codec/format
import ./codec/meaning { Saved }
import ./codec/pages { too_large }
import ./codec/reading { Reading, patterns }
import ./codec/replay
import ./codec/saved { Header }
import ./codec/segments { Sections, Segments }
import ./codec/series { Blocks, Series }
import ./codec/sinks { Bits, Doubles, History, Sink, Words, are_doubles }
import ./codec/store { Cursor, Store, has_index }
import ./codec/survey { block_size }
import ./codec/update as updates { Update, context_size }
import ./codec/window as windows { Window, reach_of }

part logs, rereading, proofs/floatstream

pub type Distance = windows.Distance
pub type RestartInterval = segments.RestartInterval
pub type Damaged = saved.Damaged
pub type Ending = updates.Ending

pub data Options {
  // How far back to look for a prediction. Each one takes some time to try. The defaults are the
  // last two readings, and a day ago for readings that come every hour, five minutes or minute.
  distances: List<Distance> = [1, 2, 24, 288, 1440],

  // How many readings lie between restart points. A Reader starts at the last one before its range.
  // No prediction reaches back past one, so make this several times the longest distance.
  restart_interval: RestartInterval = 16_384,
} where distances.size <= max_distances

// The range `from..to` is backwards, or isn't inside a stream of this size.
pub data OutOfRange { from: Int, to: Int, size: Size }

OutOfRange is Shown {
  fn text(self) -> Text {
    "{@from}..{@to} isn't a range in a stream of {@size} readings"
  }
}

// The stream already has as many distances as the format allows.
pub data TooManyDistances {}

TooManyDistances is Shown {
  fn text(self) -> Text { "a stream can't have more than {max_distances} distances" }
}

// A program with many streams appends to each in turn. A small stage inside each Stream keeps those
// appends in the cache, and on few pages of memory.
const stage_size = 32

// Reading a block that looks past its tail can mean decoding all the way from its restart point. If
// one is this far from there, the stream starts to keep enough readings for an update of a block.
const longest_walk = 1 << 16
const newest_size = context_size + block_size

// A series that can be appended to and read.
//
// Its size matters to a list of them. It's 448 bytes, and at 512, which makes streams compete for
// the same few places in the cache, appending to 2,000 in turn took 8% longer.
pub type Stream {
  pub readonly options: Options,
  pub readonly size: Size = 0,

  // The newest readings are in the stage, each at its position modulo the stage's size. They move
  // to the window after there are `flush_at`, which is the end of the stage or of the block.
  flush_at: Int,
  stage: [u64; stage_size] = [0; stage_size],

  // The unfinished block: where it begins, how many readings it will have, and how many of those
  // are in the window. A window with too little reach has no history, and gets that from the
  // finished blocks when it's needed.
  block_start: Size = 0,
  window: Window? = none,
  block_length: u16,
  in_window: u16 = 0,

  // Every reading that has been added, for claims to refer to. It fits in the padding here.
  pub readonly readings: ProofOnly<List<u64>>,

  finished: Store,

  // The last readings of the finished blocks. Most streams keep none, and a box is small.
  newest: Box<List<u64>>? = none,
}
  claim @in_window <= @block_length and 1 <= @block_length <= block_size
  claim @block_start + @in_window <= @size <= @flush_at
  claim @flush_at == next_flush(@block_start + @in_window, @block_start + @block_length)
  claim @readings.size == @size
    and @finished.has_options(@options.distances, @options.restart_interval)
  claim @block_length
    == min(block_size, @options.restart_interval - @block_start % @options.restart_interval)

  // Each reading is in the finished blocks, the window or the stage.
  claim @finished.blocks.series.readings == @readings[..@block_start]
  claim @in_window == 0
    or (@window is some(window)
      and window.block()[..@in_window] == @readings[@block_start..@block_start + @in_window])
  claim every at in @block_start + @in_window..@size { @stage[at % stage_size] == @readings[at] }
  claim if @window is some(window) and window.reach > 0 {
    has_history_for(window, @finished, @options)
  }

  claim if @newest is some(kept) {
    kept.size <= @block_start and kept.value == @readings[@block_start - kept.size..@block_start]
  }

  claim every method except [add_distance] {
    @options == old @options and @is_exact() == (old self).is_exact()
  }

spec fn has_history_for(window: Window, finished: Store, options: Options) -> Bool {
  windows.is_enough(window.reach, options.distances, options.restart_interval)
    and window.follows(finished.past())
}

// Whether its blocks are the very ones that the format gives its readings. That's so unless it was
// loaded from other bytes, such as damaged ones.
internal spec fn Stream.is_exact(self) -> Bool { @finished.blocks.is_exact() }

pub fn Stream.new(take options: Options = Options {}) -> Stream {
  claim never panics
  claim terminates
  claim result.readings.is_empty() and result.options == options and result.is_exact()

  spec empty = Blocks {
    series: Series {
      readings: [],
      distances: options.distances,
      interval: options.restart_interval,
    },
    bytes: [],
    offsets: [],
  }

  finished = Store.of([], [], proof_only(empty))
  Stream.after(finished, 0, options)
}

// Returns a stream that has the `size` readings of some whole segments.
fn Stream.after(take finished: Store, size: Size, take options: Options) -> Stream {
  proved require finished.has_options(options.distances, options.restart_interval)
  proved require size == finished.blocks.series.readings.size, size % options.restart_interval == 0

  claim result.options == options
    and result.finished.blocks == finished.blocks
    and result.size == size

  length = min(block_size, options.restart_interval)
  readings: ProofOnly<List<u64>> = proof_only(finished.blocks.series.readings)
  Stream {
    options,
    size,
    flush_at: next_flush(size, size + length),
    block_start: size,
    block_length: u16(length),
    finished,
    readings,
  }
}

// Loads what `to_bytes` returned, to append more. This checks every segment.
pub fn Stream.from_bytes(bytes: [u8]) -> Stream fails Damaged {
  claim never panics except [too_large]
  claim terminates
  claim succeeds == (meaning.parse(bytes) is some(parts) and parts.can_read(0, parts.size))
  claim if succeeds and meaning.parse(bytes) is some(parts) {
    result.series() == series.of(parts)
      and (result.is_exact() or not series.of(parts).is_saved_as(parts))
  }

  reader = Reader.open(bytes)
  interval = reader.options.restart_interval
  last_restart = reader.size - reader.size % interval

  // Whole segments are kept as they are. The rest is appended again.
  (blocks, marks) = reader.segments().whole() catch e { fail :bad_segment(e.restart) }

  spec whole = series.whole(reader.saved(), segments.offsets(marks))
  proof loads(reader.saved(), segments.offsets(marks))
  finished = Store.of(blocks, marks, proof_only(whole))
  var stream = Stream.after(finished, last_restart, reader.options)
  reader.scan(last_restart, reader.size, edit stream)
  stream.shrink()
  stream
}

Stream is Sink {
  Settings = (Options, Bool)
  spec fn settings(self) -> (Options, Bool) { (@options, @is_exact()) }
  spec fn taken(self) -> [u64] { @readings }

  fn put(edit self, run: [u64]) { @extend_bits(run) }
}

pub inline fn Stream.append(edit self, reading: F64) {
  claim never panics except [too_large]
  claim terminates
  claim @readings == old @readings + [reading.bits()]

  @append_bits(reading.bits())
}

pub inline fn Stream.append_bits(edit self, reading: u64) {
  claim never panics except [too_large]
  claim terminates
  claim @readings == old @readings + [reading]

  if @size == @flush_at { @flush() }
  @stage[@size % stage_size] = reading
  @size = Size.of(@size + 1) else too_large()
  @readings = proof_only(@readings + [reading])
}

pub fn Stream.extend(edit self, readings: [F64]) {
  claim never panics except [too_large]
  claim terminates
  claim @readings == old @readings + readings.map(reading => reading.bits())

  @add(readings)
}

pub fn Stream.extend_bits(edit self, readings: [u64]) {
  claim never panics except [too_large]
  claim terminates
  claim @readings == old @readings + readings

  @add(readings)
}

// Adds a distance at the end of the stream's list, unless it's there already. That encodes all its
// readings again.
//
// If the stream has a log, replace that with a whole save before the next update. The old log has
// other options, so recovery wouldn't trust any update that's added to it.
pub fn Stream.add_distance(edit self, distance: Distance) fails TooManyDistances {
  spec before = old @options
  spec is_new = not before.distances.has(distance)

  claim never panics except [too_large]
  claim terminates
  claim fails == (is_new and before.distances.size == 127)
  claim @readings == old @readings and @options.restart_interval == before.restart_interval
  claim if succeeds and is_new {
    @options.distances == before.distances + [distance] and @is_exact()
  } else {
    identical(self, old self)
  }

  if @options.distances.has(distance) { return }
  if @options.distances.size == max_distances { fail TooManyDistances {} }

  // The old blocks would still read the same. But some might no longer be the smallest, and loading
  // encodes the last segment again, so a stream would differ from one that's loaded from its save.
  var wider = Stream.new(Options { ..@options, distances: @options.distances + [distance] })
  @scan(0, @size, edit wider)
  wider.shrink()
  self = wider
}

// Returns the readings at `from` and after it, up to but not including `to`.
pub fn Stream.read(self, from: Int, to: Int) -> List<F64> fails OutOfRange {
  claim never panics
  claim terminates
  claim succeeds == (0 <= from <= to <= @size)
  claim if succeeds { are_doubles(result, @readings[from..to]) }

  var doubles = Doubles.new(list_for<F64>(from, to, @size))
  @scan(from, to, edit doubles)
  doubles.finish()
}

pub fn Stream.read_bits(self, from: Int, to: Int) -> List<u64> fails OutOfRange {
  claim never panics
  claim terminates
  claim succeeds == (0 <= from <= to <= @size)
  claim if succeeds { result == @readings[from..to] }

  var bits = Bits { list: list_for<u64>(from, to, @size) }
  @scan(from, to, edit bits)
  take bits.list
}

// Returns the whole stream as bytes with checksums, for a Reader or `from_bytes`.
pub fn Stream.to_bytes(self) -> List<u8> {
  claim never panics except [too_large]
  claim terminates
  claim meaning.parse(result) is some(parts)
    and parts.is_guarded()
    and parts.can_read(0, parts.size)
    and series.of(parts) == @series()
    and (@series().is_saved_as(parts) or not @is_exact())

  // Blocks that were loaded may be longer than the format's own, but they're never shorter.
  claim result.size >= replay.saved_size(@series())

  var buffer = [u8(0); block.buffer_size], used: Size = 0
  if @block_start < @size {
    window = @complete_window()
    used = block.encode(window, @size - @block_start, @options.distances, edit buffer)
    proof encodes(window, @finished, @options, @readings[@block_start..])
  }

  proof @has_blocks()

  last_block = buffer[..used]
  header = Header {
    size: @size,
    blocks_size: Size.of(@finished.byte_count() + used) else too_large(),
    restart_interval: @options.restart_interval,
    distances: @options.distances,
  }

  var bytes = header.to_bytes()
  spec head = bytes
  layout = header.layout()
  bytes.reserve_exact(layout.end - layout.index_at)
  @finished.write_index(header.restart_interval, edit bytes)
  spec finished_index = bytes
  if @block_start < @size and @is_restart(@block_start) { bytes.put_le_i64(@finished.byte_count()) }
  proof @completes_index(head, finished_index, bytes)
  spec indexed = bytes
  bytes.grow_by(layout.blocks_at - layout.checksums_at, 0)
  @finished.write_blocks(edit bytes)
  bytes.extend(last_block)
  proof @is_laid_out(header, head, indexed, bytes)
  header.write_checksums(edit bytes)
  proof @is_saved(header, bytes)
  bytes
}

fn Stream.is_restart(self, position: Size) -> Bool { position % @options.restart_interval == 0 }

fn Stream.reach(self) -> windows.Reach { reach_of(@options.distances, @options.restart_interval) }

// Returns how many readings have left the stage.
inline fn Stream.flushed(self) -> Int { @block_start + @in_window }

inline fn Stream.staged(self) -> [u64] {
  claim result == @readings[@flushed()..]

  first = @flushed() % stage_size
  @stage[first..first + @size - @flushed()]
}

// Moves the staged readings to the window. With many streams that has left the cache by now, so
// this also asks for the parts of it that will be used next.
simd fn Stream.flush(edit self) {
  claim @is_flushed() and @readings == old @readings

  first = @flushed() % stage_size
  if @window is none { @window = Window.new(0) }
  edit window = @window else never
  filled = @size - @block_start
  edit room = window.block()[@in_window..filled]
  if room.size == stage_size {
    for at in 0..stage_size by 8 {
      for k in 0..8 { room[at + k] = @stage[at + k] }
    }
  } else {
    room.copy_from(@stage[first..first + room.size])
  }

  window.prefetch(filled, stage_size, 0)
  window.prefetch(@in_window, stage_size, window.reach)
  if filled == @block_length {
    window.prefetch(0, block_size, 0)
    for distance in @options.distances {
      if distance >= block_size { window.prefetch(0, block_size, distance) }
    }

    @finished.prefetch_room()
  }

  @flushed_to(@size, @readings)
}

inline fn Stream.add<T: Reading>(edit self, readings: [T]) {
  claim @readings == old @readings + patterns(readings)

  if readings.size >= stage_size { return @fill(readings) }
  for reading in readings { @append_bits(reading.pattern()) }
}

// Adds readings straight to the window.
inline fn Stream.fill<T: Reading>(edit self, readings: [T]) {
  claim @readings == old @readings + patterns(readings)

  was_empty = @size == 0
  @flush()

  var at: Size = 0
  while at < readings.size {
    invariant @is_flushed()

    first = @in_window
    if first >= @block_length { panic("a flush leaves room in the block") }
    size = min(Int(@block_length - first), readings.size - at)
    edit window = @window else panic("a flush leaves a window")
    spec before = window
    T.write(readings[at..at + size], edit window.block()[first..Int(first) + size])
    proof windows.still_follows(before, window, @finished.past())
    @flushed_to(
      Size.of(@size + size) else too_large(),
      proof_only(@readings + patterns(readings)[at..at + size]),
    )
    at += size
  }

  // A stream that's filled in one go is often only read.
  if was_empty and readings.size >= @options.restart_interval { @shrink() }
}

// Whether the stage is empty, and there's a window with room in it.
spec fn Stream.is_flushed(self) -> Bool {
  @size < @flush_at and @block_start + @in_window == @size and @window is not none
}

// Notes that there are `size` readings, with none left in the stage, and finishes a full block.
inline fn Stream.flushed_to(edit self, size: Size, readings: ProofOnly<List<u64>>) {
  require @block_start <= size <= @block_start + @block_length
  proved require readings.size == size, @readings.is_prefix_of(readings)
  proved require @window is some(window)
    and window.block()[..size - @block_start] == readings[@block_start..]

  claim @is_flushed() and @readings == readings

  @size = size
  @readings = readings
  @in_window = u16(size - @block_start)
  @flush_at = next_flush(size, @block_start + @block_length)
  if @in_window == @block_length { @finish_block() }
}

inline fn next_flush(flushed: Int, block_end: Int) -> Int {
  require 0 <= flushed <= 1 << 57

  min(flushed - flushed % stage_size + stage_size, block_end)
}

fn Stream.finish_block(edit self) {
  require @in_window == @block_length

  claim @is_flushed() and @readings == old @readings

  if not @has_history() { @window = @complete_window() }
  is_last = @is_restart(@size)
  spec (past, block_readings) = (@finished.past(), @readings[@block_start..])
  proof @finished.takes_block(block_readings)
  edit window = @window else panic("a flush leaves a window")
  var buffer = [u8(0); block.buffer_size]
  used = block.encode(window, @block_length, @options.distances, edit buffer)
  proof encodes(window, @finished, @options, block_readings)
  @finished.push(buffer[..used], window.tail(), proof_only(block_readings))
  is_far = block.far_distance(buffer[0], @options.distances) is not none
  if is_far and @block_start % @options.restart_interval >= longest_walk and @newest is none {
    @newest = Box.of([])
  }

  if edit @newest is some(kept) {
    keep_newest(edit kept.value, window.block()[..@block_length])
  }

  spec full = window
  if is_last {
    window.restart()
    proof windows.starts_to_follow(window, [])
  } else {
    window.advance()
    proof windows.follows_on(full, window, past)
  }

  until_restart = @options.restart_interval - @size % @options.restart_interval
  @block_start = @size
  @block_length = u16(min(block_size, until_restart))
  @in_window = 0
  @flush_at = next_flush(@size, @size + @block_length)
}

fn keep_newest(edit newest: List<u64>, readings: [u64]) {
  require readings.size <= newest_size

  claim newest == (old newest + readings).last_items(newest_size)

  newest.remove_range(0, max(newest.size + readings.size - newest_size, 0))
  newest.reserve_exact(newest_size - newest.size)
  newest.extend(readings)
}

fn Stream.has_history(self) -> Bool { @window is some(window) and window.reach == @reach() }

// Frees the memory that's only needed to append.
fn Stream.shrink(edit self) {
  claim @readings == old @readings

  @finished.shrink()
  window = @window.take() else return
  var brief = Window.new(0)
  brief.block().copy_from(window.block())
  @window = brief
}

// Returns a window with the whole of the unfinished block, and its history.
fn Stream.complete_window(self) -> Window {
  claim has_history_for(result, @finished, @options)
  claim result.block()[..@size - @block_start] == @readings[@block_start..]

  var window = if @window is some(own) and own.reach == @reach() { copy own } else { @history() }
  spec before = window
  if @window is some(own) { window.block().copy_from(own.block()) }
  window.block()[@in_window..@size - @block_start].copy_from(@staged())
  proof windows.still_follows(before, window, @finished.past())
  window
}

// Returns a window that has been through the blocks that predict the unfinished one.
fn Stream.history(self) -> Window {
  claim has_history_for(result, @finished, @options)

  proof @finished.has_past()
  var history = History.new(@reach())
  length = min(@block_start % @options.restart_interval, Int(@reach()).round_up(block_size))
  @scan(@block_start - length, @block_start, edit history)
  window = history.finish()

  window
}

// Returns the first reading in the window, which has the unfinished block and the history that
// predicts it.
inline fn Stream.first_held(self) -> Int {
  reach = if @window is some(window) { Int(window.reach) } else { 0 }
  @block_start - min(reach, @block_start % @options.restart_interval)
}

// Gives the sink the readings in a range.
fn Stream.scan(self, from: Size, to: Size, edit sink: any Sink) {
  require from <= to <= @size

  claim sink.has_taken(old sink, @readings[from..to])

  spec was = sink

  first_held = @first_held()
  if @newest is some(kept) and @block_start - kept.size <= from < min(to, first_held) {
    first_kept = @block_start - kept.size
    sink.put(kept.value[from - first_kept..min(to, first_held) - first_kept])
  } else if from < min(to, first_held) {
    @finished.scan(
      @options.distances,
      @options.restart_interval,
      from,
      min(to, first_held),
      edit sink,
    )
  }

  if @window is some(window) {
    var at = max(from, first_held)
    while at < min(to, @flushed()) {
      invariant max(from, first_held) <= at <= max(max(from, first_held), min(to, @flushed()))
      invariant sink.has_taken(was, @readings[from..min(at, to)])

      end = min(min(to, at + block_size), if at < @block_start { @block_start } else { @flushed() })
      proof if at < @block_start {
        windows.has_history(window, @finished.past(), @block_start - at, end - at)
      }

      sink.put(
        if at < @block_start {
          window.predictions(@block_start - at)[..end - at]
        } else {
          window.block()[at - @block_start..end - @block_start]
        }
      )
      at = end
    }
  }

  if max(from, @flushed()) < to {
    sink.put(@staged()[max(from - @flushed(), 0)..to - @flushed()])
  }
}

// Reads ranges from a saved stream, without copying its bytes.
pub type Reader { pub readonly options: Options, pub readonly size: Size, sections: Sections }
  claim @sections.index.size == 8 * @size.ceil_div(@options.restart_interval)

// This looks only at the header. Damage in a segment is found by the reads that reach it.
pub fn Reader.open(bytes: [u8]) -> Reader fails Damaged {
  claim never panics
  claim terminates
  claim succeeds == (meaning.parse(bytes) is not none)
  claim if succeeds { meaning.parse(bytes) == result.saved() }

  (header, sections) = saved.split(bytes)
  options = Options { distances: header.distances, restart_interval: header.restart_interval }
  Reader { options, size: header.size, sections }
}

// Returns the readings at `from` and after it, up to but not including `to`.
pub fn Reader.read(self, from: Int, to: Int) -> List<F64> fails OutOfRange | Damaged {
  claim never panics
  claim terminates
  claim (fails OutOfRange) == not (0 <= from <= to <= @size)
  claim succeeds == (0 <= from <= to <= @size and @saved().can_read(from, to))
  claim if succeeds { are_doubles(result, @saved().values()[from..to]) }

  var doubles = Doubles.new(@room_for<F64>(from, to))
  @scan(from, to, edit doubles)
  doubles.finish()
}

pub fn Reader.read_bits(self, from: Int, to: Int) -> List<u64> fails OutOfRange | Damaged {
  claim never panics
  claim terminates
  claim (fails OutOfRange) == not (0 <= from <= to <= @size)
  claim succeeds == (0 <= from <= to <= @size and @saved().can_read(from, to))
  claim if succeeds { result == @saved().values()[from..to] }

  var bits = Bits { list: @room_for<u64>(from, to) }
  @scan(from, to, edit bits)
  take bits.list
}

// A Reader makes room for this many readings on the header's word, which takes 8 MB.
const longest_unchecked = 1 << 20

// Returns an empty list with room for a range. A damaged header can promise more readings than
// memory holds, so a long range is checked first, to see that they're there.
fn Reader.room_for<T: Owned>(self, from: Int, to: Int) -> List<T> fails OutOfRange | Damaged {
  claim (fails OutOfRange) == not (0 <= from <= to <= @size)
  claim if fails Damaged(_) { not @saved().can_read(from, to) }
  claim if succeeds { result.is_empty() }

  if 0 <= from <= to <= @size and to - from > longest_unchecked { @check(from, to) }
  list_for<T>(from, to, @size)
}

fn Reader.check(self, from: Size, to: Size) fails Damaged {
  require from <= to <= @size

  claim succeeds == @saved().can_read(from, to)

  @segments().check(from, to) catch e { fail :bad_segment(e.restart) }
}

fn Reader.scan(self, from: Size, to: Size, edit sink: any Sink) fails Damaged {
  require from <= to <= @size

  claim succeeds == @saved().can_read(from, to)
  claim if succeeds { sink.has_taken(old sink, @saved().values()[from..to]) }

  @segments().scan(from, to, edit sink) catch e { fail :bad_segment(e.restart) }
}

// Returns the parts of the bytes, in the terms of codec/meaning.stet.
internal spec fn Reader.saved(self) -> Saved { @segments().saved() }

fn Reader.segments(self) -> Segments {
  Segments {
    distances: @options.distances,
    restart_interval: @options.restart_interval,
    size: @size,
    sections: @sections,
  }
}

// Checks a range, and returns an empty list with room for it.
fn list_for<T: Owned>(from: Int, to: Int, size: Size) -> List<T> fails OutOfRange {
  claim succeeds == (0 <= from <= to <= size)
  claim if succeeds { result.is_empty() }

  if not (0 <= from <= to <= size) { fail OutOfRange { from, to, size } }
  var list = List<T>()
  list.reserve_exact(to - from)
  list
}
