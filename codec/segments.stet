// Reads a range of values from encoded blocks.
//
// A segment is the values from one restart point to the next. All its blocks are full but the last.

import ./block
import ./survey { block_size }
import ./window { Distance, Window, reach_of }

pub type RestartInterval = Int where 1 <= it <= 0xffff_ffff

// The segment that begins with this value can't be decoded.
pub data BadSegment { restart: Size }

// `blocks` holds `size` values. For each segment, `index` has 8 bytes, lowest first, that say where
// in `blocks` it begins.
pub data Segments {
  distances: [Distance],
  restart_interval: RestartInterval,
  size: Size,
  index: [u8],
  blocks: [u8],
}

// Calls `visit` with the values in `from..to`, a block at a time.
pub fn Segments.scan(self, from: Size, to: Size, visit: fn([u64])) fails BadSegment {
  require from <= to <= @size

  if from == to { return }

  var segment = from / @restart_interval, restart = from - from % @restart_interval
  var window = Window.new(reach_of(@distances, @restart_interval))
  while restart < to {
    count = min(@restart_interval, @size - restart)
    bytes = @bytes_of(segment) else fail BadSegment { restart }
    first = max(from - restart, 0)
    if not decode(bytes, count, first, min(count, to - restart), @distances, edit window, visit) {
      fail BadSegment { restart }
    }

    segment += 1
    restart += @restart_interval
  }
}

// Returns a segment's blocks, or none if the index is damaged. Decoding is given nothing else.
fn Segments.bytes_of(self, segment: Size) -> [u8]? {
  @blocks.slice(try @offset_of(segment), try @offset_of(segment + 1))
}

// Returns the index and the blocks of the first `count` segments, or none if the index is damaged.
pub fn Segments.first(self, count: Size) -> ([u8], [u8])? {
  (try @index.slice(0, 8 * count), try @blocks.slice(0, try @offset_of(count)))
}

// Returns where a segment begins. For the one after the last, that's the end of the blocks.
fn Segments.offset_of(self, segment: Int) -> Int? {
  require 0 <= segment <= 1 << 57

  if 8 * segment == @index.size { @blocks.size } else { @index.le_i64(8 * segment) }
}

// Visits the values `from..to` of a segment that has `count`, or returns false if it can't.
fn decode(
  bytes: [u8],
  count: Size,
  from: Size,
  to: Size,
  distances: [Distance],
  edit window: Window,
  visit: fn([u64]),
) -> Bool {
  require from <= to <= count

  window.restart([0, 0])
  var at: Size = 0, start: Size = 0
  while start < to {
    block_count = min(block_size, count - start)
    at += block.decode(bytes[at..], block_count, distances, edit window) else return false
    if start + block_count > from {
      visit(window.block()[max(from - start, 0)..min(to - start, block_count)])
    }

    start += block_count
    window.advance()
  }

  start < count or at == bytes.size
}
