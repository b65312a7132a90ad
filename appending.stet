// Moves new readings from a stream's stage to its window, and from there to its finished blocks.

part of floatstream

// A program with many streams appends to each in turn. A small stage inside each Stream keeps those
// appends in the cache, and on few pages of memory.
const stage_size = 32

// Reading a block that looks past its tail can mean decoding all the way from its restart point. If
// one is this far from there, the stream starts to keep enough readings for an update of a block.
const longest_walk = 1 << 16
const newest_size = context_size + block_size

fn Stream.is_restart(self, position: Size) -> Bool { position % @options.restart_interval == 0 }

fn Stream.reach(self) -> windows.Reach { reach_of(@options.distances, @options.restart_interval) }

// Returns how many readings have left the stage.
inline fn Stream.flushed(self) -> Int { @block_start + @in_window }

inline fn Stream.staged(self) -> [u64] {
  claim result == @readings[@flushed()..]

  first = @flushed() % stage_size
  @stage[first..first + @size - @flushed()]
}

// Moves the staged readings to the window. With many streams that has left the cache by now, so
// this also asks for the parts of it that will be used next.
simd fn Stream.flush(edit self) {
  claim @is_flushed() and @readings == old @readings

  first = @flushed() % stage_size
  if @window is none { @window = Window.block_only() }
  edit window = @window else never
  filled = @size - @block_start
  edit room = window.block()[@in_window..filled]
  if room.size == stage_size {
    for at in 0..stage_size by 8 {
      for k in 0..8 { room[at + k] = @stage[at + k] }
    }
  } else {
    room.copy_from(@stage[first..first + room.size])
  }

  window.prefetch(filled, stage_size, 0)
  window.prefetch(@in_window, stage_size, window.reach)
  if filled == @block_length {
    window.prefetch(0, block_size, 0)
    for distance in @options.distances {
      if distance >= block_size { window.prefetch(0, block_size, distance) }
    }

    @finished.prefetch_room()
  }

  @flushed_to(@size, @readings)
}

inline fn Stream.add<T: Reading>(edit self, readings: [T]) {
  claim @readings == old @readings + patterns(readings)

  if readings.size >= stage_size { return @fill(readings) }
  for reading in readings { @append_bits(reading.pattern()) }
}

// Adds readings straight to the window.
inline fn Stream.fill<T: Reading>(edit self, readings: [T]) {
  claim @readings == old @readings + patterns(readings)

  was_empty = @size == 0
  @flush()

  var at: Size = 0
  while at < readings.size {
    invariant @is_flushed()

    first = @in_window
    if first >= @block_length { panic("a flush leaves room in the block") }
    size = min(Int(@block_length - first), readings.size - at)
    edit window = @window else panic("a flush leaves a window")
    spec before = window
    T.write(readings[at..at + size], edit window.block()[first..Int(first) + size])
    proof windows.still_follows(before, window, @finished.past())
    @flushed_to(
      Size.of(@size + size) else too_large(),
      proof_only(@readings + patterns(readings)[at..at + size]),
    )
    at += size
  }

  // A stream that's filled in one go is often only read.
  if was_empty and readings.size >= @options.restart_interval { @shrink() }
}

// Whether the stage is empty, and there's a window with room in it.
spec fn Stream.is_flushed(self) -> Bool {
  @size < @flush_at and @block_start + @in_window == @size and @window is not none
}

// Notes that there are `size` readings, with none left in the stage, and finishes a full block.
inline fn Stream.flushed_to(edit self, size: Size, readings: ProofOnly<List<u64>>) {
  require @block_start <= size <= @block_start + @block_length
  proved require readings.size == size, @readings.is_prefix_of(readings)
  proved require @window is some(window)
    and window.block()[..size - @block_start] == readings[@block_start..]

  claim @is_flushed() and @readings == readings

  @size = size
  @readings = readings
  @in_window = u16(size - @block_start)
  @flush_at = next_flush(size, @block_start + @block_length)
  if @in_window == @block_length { @finish_block() }
}

inline fn next_flush(flushed: Int, block_end: Int) -> Int {
  require 0 <= flushed <= 1 << 57

  min(flushed - flushed % stage_size + stage_size, block_end)
}

// Stores the block that has just filled, and begins the next.
fn Stream.finish_block(edit self) {
  require @in_window == @block_length

  claim @is_flushed() and @readings == old @readings

  if not @has_history() { @window = @complete_window() }
  is_last = @is_restart(@size)
  spec past = @finished.past()
  edit window = @window else panic("a flush leaves a window")
  tag = store_block(window, @block_length, @options, edit @finished)
  if @newest is none and is_slow_to_read(tag, @block_start, @options) { @newest = Box.of([]) }
  if edit @newest is some(newest) {
    add_newest(edit newest.value, window.block()[..@block_length])
  }

  move_on(edit window, is_last, proof_only(past))

  @block_start = @size
  @block_length = next_block_length(@size, @options.restart_interval)
  @in_window = 0
  @flush_at = next_flush(@size, @size + @block_length)
}

// Encodes the window's block after the finished ones, and returns its first byte.
inline fn store_block(window: Window, length: Size, options: Options, edit finished: Store) -> u8 {
  require 1 <= length <= block_size

  spec past = (old finished).past()
  spec readings = window.block()[..length]
  proved require finished.has_options(options.distances, options.restart_interval)
  proved require has_history_for(window, finished, options)
  proved require length == min(block_size, options.restart_interval - past.size)

  claim finished.blocks == (old finished).blocks.pushed(readings)
    and finished.blocks.is_exact() == (old finished).blocks.is_exact()
  claim finished.past()
    == if past.size + length == options.restart_interval { [] } else { past + readings }

  var buffer = [u8(0); block.buffer_size]
  used = block.encode(window, length, options.distances, edit buffer)
  proof encodes(window, finished, options, readings)
  finished.push(buffer[..used], window.tail(), proof_only(readings))
  buffer[0]
}

// Whether reading the block that has this first byte could mean a long walk from its restart point.
inline fn is_slow_to_read(tag: u8, block_start: Size, options: Options) -> Bool {
  block.far_distance(tag, options.distances) is not none
    and block_start % options.restart_interval >= longest_walk
}

fn add_newest(edit newest: List<u64>, readings: [u64]) {
  require readings.size <= newest_size

  claim newest == (old newest + readings).last_items(newest_size)

  newest.remove_range(0, max(newest.size + readings.size - newest_size, 0))
  newest.reserve_exact(newest_size - newest.size)
  newest.extend(readings)
}

// Readies a window for the next block. `is_last` says whether its own block ended a segment.
inline fn move_on(edit window: Window, is_last: Bool, past: ProofOnly<List<u64>>) {
  proved require window.follows(past)

  claim window.reach == old window.reach
  claim window.follows(if is_last { [] } else { past + (old window).block() })

  if is_last { window.restart() } else { window.advance() }
}

// A block is full unless a restart point comes first.
inline fn next_block_length(start: Size, restart_interval: RestartInterval) -> u16 {
  u16(min(block_size, restart_interval - start % restart_interval))
}

fn Stream.has_history(self) -> Bool { @window is some(window) and window.reach == @reach() }

// Frees the memory that's only needed to append.
fn Stream.shrink(edit self) {
  claim @readings == old @readings

  @finished.shrink()
  window = @window.take() else return
  var brief = Window.block_only()
  brief.block().copy_from(window.block())
  @window = brief
}

// Returns a window with the whole of the unfinished block, and its history.
fn Stream.complete_window(self) -> Window {
  claim has_history_for(result, @finished, @options)
  claim result.block()[..@size - @block_start] == @readings[@block_start..]

  var window = if @window is some(own) and own.reach == @reach() { copy own } else { @history() }
  spec before = window
  if @window is some(own) { window.block().copy_from(own.block()) }
  window.block()[@in_window..@size - @block_start].copy_from(@staged())
  proof windows.still_follows(before, window, @finished.past())
  window
}

// Returns a window that has been through the blocks that predict the unfinished one.
fn Stream.history(self) -> Window {
  claim has_history_for(result, @finished, @options)

  proof @finished.has_past()
  var history = History.new(@reach())
  length = min(@block_start % @options.restart_interval, Int(@reach()).round_up(block_size))
  @scan(@block_start - length, @block_start, edit history)
  window = history.finish()

  window
}
